import keys
import server/access_test { Customer }
import server/scenarios
import server/test_db
import ./scenes { add_member, admin, start_paper, with_server }

with scenarios
with Keys, keys.KeyChecks = scenes.test_keys()

fn set_up_authors(name: Str) -> Customer {
  (lead, co_author) = (add_member("Lead", name), add_member("Co", name))
  institution = scenes.add_institution(name)
  lead.set_affiliations([institution])
  lead.set_grants([(institution, name)])

  (draft, submitted) = (start_paper([lead, co_author]), start_paper([lead, co_author]))
  expect lead.confirm(draft) == 204 and lead.confirm(submitted) == 204
  expect co_author.confirm(submitted) == 204 and lead.submit(submitted) == 204
  expect lead.client.put("{submitted}/own-name", scenes.name_json("Lead", name)).status() == 204

  others: List<scenarios.TestClient> = [co_author.client]
  Customer {
    people: [lead.client, co_author.client],
    staff: [admin()],
    staff_only: [
      "POST /people",
      "POST /people/:id/token",
      "POST /people/:duplicate/merge",
      "PUT /institutions/:id",
      "POST /institutions/:duplicate/merge",
      "PUT /papers/:id/lead",
    ],
    never_changes: [
      (others, "select person::text from person where id = {lead.id}"),
      (others, "select * from affiliation where person_id = {lead.id}"),
      (others, "select * from held_grant where person_id = {lead.id}"),
      (others, "select * from institution where id = {institution}"),
      (others, "select * from paper join authorship on paper_id = id where lead_id = {lead.id}"),
      (others, "select * from confirmation where person_id = {lead.id}"),
      (
        others,
        "select credits -> 'authors' -> 0 from submission join paper on paper_id = id where lead_id = {lead.id}",
      ),
    ],
  }
}

// This finds each route by itself, including any that's added later.
test "no route lets a co-author change what's the lead's or the administrator's" {
  set_time_limit(5m)
  access_test.run(with_server, set_up_authors, [:shared("/*")], read_rows: test_db.rows)
}
