import keys
import tasks
import server/access_test { Customer }
import server/request_search
import server/scenarios
import server/test_db
import server/two_worlds
import ./scenes { add_member, admin, id_of, start_paper, with_server }

with scenarios
with Keys, keys.KeyChecks = scenes.test_keys()

const staff_only: List<Text> = [
  "POST /people",
  "POST /people/:id/token",
  "POST /people/:duplicate/merge",
  "PUT /institutions/:id",
  "POST /institutions/:duplicate/merge",
  "PUT /papers/:id/lead",
]

fn set_up_authors(name: Str) -> Customer {
  (lead, co_author) = (add_member("Lead", name), add_member("Co", name))
  institution = scenes.add_institution(name)
  lead.set_affiliations([institution])
  lead.set_grants([(institution, name)])

  (draft, submitted) = (start_paper([lead, co_author]), scenes.submitted_paper([lead, co_author]))
  expect lead.confirm(draft) == 204
  expect lead.correct(submitted, "Lead", name).status() == 204

  // Only the caller's role keeps this one from being submitted.
  ready = scenes.confirmed_paper([lead, co_author])

  others: List<scenarios.TestClient> = [co_author.client]
  only_lead: List<scenarios.TestClient> = [lead.client]
  only_admin: List<scenarios.TestClient> = [admin()]
  Customer {
    people: [lead.client, co_author.client],
    staff: [admin()],
    staff_only,
    never_changes: [
      (others, "select person::text from person where id = {lead.id}"),
      (others, "select * from affiliation where person_id = {lead.id}"),
      (others, "select * from held_grant where person_id = {lead.id}"),
      (others, "select * from institution where id = {institution}"),
      (others, "select * from paper join authorship on paper_id = id where lead_id = {lead.id}"),
      (others, "select * from confirmation where person_id = {lead.id}"),
      (
        others,
        "select credits -> 'authors' -> 0 from submission join paper on paper_id = id where lead_id = {lead.id}",
      ),
      (others, "select id from submission join paper on paper_id = id where lead_id = {lead.id}"),
      (only_lead, "select person::text from person where id = {co_author.id}"),
      (only_lead, "select * from affiliation where person_id = {co_author.id}"),
      (only_lead, "select * from held_grant where person_id = {co_author.id}"),
      (
        only_lead,
        "select * from confirmation where person_id = {co_author.id} and paper_id in ({id_of(draft)}, {id_of(ready)})",
      ),
      (only_lead, "select authors -> 1 from submission where paper_id = {id_of(submitted)}"),
      (only_admin, "select id, title from paper"),
      (only_admin, "select * from authorship"),
      (only_admin, "select * from confirmation"),
      (only_admin, "select * from submission"),
    ],
  }
}

// This finds each route by itself, including any that's added later.
test "no route lets a co-author, a lead or the administrator change what's another's" {
  set_time_limit(5m)
  access_test.run(with_server, set_up_authors, [:shared("/*")], read_rows: test_db.rows)
}

// Each takes several seconds.
type FewSeeds = request_search.Seed where it < 12

test "no request panics, or gets as far as breaking one of the database's rules" (seed: FewSeeds) {
  set_time_limit(5m)
  request_search.run(with_server, seed, set_up_authors)
}

test "no reply to anyone else depends on a member's token" {
  set_time_limit(120s)
  two_worlds.run(with_server, worlds => {
    (ann, bo) = (add_member("Ann", "Lee"), add_member("Bo", "Kim"))
    ann.set_affiliations([scenes.add_institution("JPL")])
    expect ann.confirm(start_paper([bo, ann])) == 204
    _ = worlds.secretly(
      owner: ann.client,
      outsiders: [bo.client, scenarios.anonymous()],
      () => admin().post("/people/{ann.id}/token", ""),
    )
  })
}

type TokenEnd = replaced | merged

// The member owns the profile or the paper in the path, and is signed in before their token ends.
fn status_as_token_ends(method: Str, pattern: Str, end: TokenEnd) -> Int {
  (ann, kept) = (add_member("Ann", "Lee"), add_member("Ann", "Li"))
  path = pattern.replace("/papers/:id", start_paper([ann])).replace(":id", "{ann.id}")
  statuses = tasks.map_index(2, at => {
    if at == 0 {
      return ann.client.with_slow_body(1s).call(method, path, `{}`).status()
    }

    scenarios.wait(500ms)
    match end {
      :replaced => admin().post("/people/{ann.id}/token", "").status()
      :merged => scenes.merge("people", ann.id, kept.id).status()
    }
  })

  statuses[0]
}

test "no route accepts a token that ended while its request was arriving" {
  set_time_limit(120s)
  end = each(TokenEnd.all)
  with_server(() => {
    routes = scenarios.served_routes().filter(((method, pattern)) => {
      pattern != "/healthz" and not staff_only.has("{method} {pattern}")
    })

    expect not routes.is_empty()
    expect routes.filter(((method, pattern)) => status_as_token_ends(method, pattern, end) != 401)
      == []
  })
}

test "a token that's replaced while its request is arriving confirms nothing" {
  with_server(() => {
    ann = add_member("Ann", "Lee")
    paper = start_paper([ann])
    statuses = tasks.map_index(2, at => {
      if at == 0 {
        return ann.client.with_slow_body(1s).put("{paper}/confirmation", `{}`).status()
      }

      scenarios.wait(500ms)
      admin().post("/people/{ann.id}/token", "").status()
    })

    expect statuses == [401, 201] and scenes.unconfirmed(paper) == [ann.id]
  })
}

test "the health check needs no token" {
  with_server(() => { expect scenarios.anonymous().get("/healthz").status() == 200 })
}
