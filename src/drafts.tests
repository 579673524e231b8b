import json
import keys
import server/scenarios
import ./scenes { add_member, admin, authors_json, byline, lead_json, start_paper, with_server }

with scenarios
with Keys, keys.KeyChecks = scenes.test_keys()

test "only the lead chooses the order, and needn't go first" {
  with_server(() => {
    (ann, bo) = (add_member("Ann", "Lee"), add_member("Bo", "Kim"))
    paper = start_paper([ann, bo])
    for other in [bo.client, admin()] {
      expect other.put("{paper}/authors", authors_json([bo.id, ann.id])).status() == 403
      expect other.put("{paper}/title", `{"title":"Mine"}`).status() == 403
    }

    expect byline(paper) == "A. Lee and B. Kim"

    ann.set_authors(paper, [bo, ann, bo])
    expect byline(paper) == "B. Kim and A. Lee"
    expect ann.client.put("{paper}/title", `{"title":"Ice"}`).status() == 204
    expect bo.client.get("/papers").text_at("items.0.title") == "Ice"
  })
}

test "an author list needs its lead, and people who exist" {
  with_server(() => {
    (ann, bo) = (add_member("Ann", "Lee"), add_member("Bo", "Kim"))
    paper = start_paper([ann])
    refusals: List<(List<Int>, Str)> = [
      ([], "lead_not_listed"),
      ([bo.id], "lead_not_listed"),
      ([ann.id, 99], "unknown_person"),
      (List.filled_by(501, at => at + 1), "too_many"),
    ]
    for (ids, code) in refusals {
      expect ann.client.put("{paper}/authors", authors_json(ids)).text_at("code") == code
    }

    expect byline(paper) == "A. Lee"
    expect ann.client.put("/papers/99/authors", authors_json([ann.id])).status() == 404
    expect ann.client.get("/papers/99").status() == 404
    expect admin().post("/papers", `{"title":"Ice"}`).status() == 403
  })
}

test "an author list has to give its placed authors, even if there are none" {
  with_server(() => {
    (ann, bo) = (add_member("Ann", "Lee"), add_member("Bo", "Kim"))
    paper = start_paper([ann])
    before = admin().get(paper).body
    body = json.object().put("alphabetical_ids", [ann.id, bo.id]).finish()
    refusal = ann.client.put("{paper}/authors", body)
    expect refusal.status() == 400 and refusal.text_at("field") == "person_ids"
    expect admin().get(paper).body == before
  })
}

test "a title may have 1,000 characters, and no more" {
  with_server(() => {
    ann = add_member("Ann", "Lee")
    paper = start_paper([ann])
    expect ann.set_title(paper, "é".repeat(1000)) == 204
    body = json.object().put("title", "é".repeat(1001)).finish()
    refusal = ann.client.put("{paper}/title", body)
    expect refusal.status() == 400 and refusal.text_at("field") == "title"
  })
}

test "a new paper that's sent twice with one idempotency key is started once" {
  with_server(() => {
    ann = add_member("Ann", "Lee")
    client = ann.client.with_header("idempotency-key", "k")
    for _ in 0..2 {
      reply = client.post("/papers", `{"title":"Ice"}`)
      expect reply.status() == 201 and reply.int_at("id") == 1
    }

    expect scenes.listed_papers("author={ann.id}") == ["/papers/1"]
  })
}

test "the administrator passes the lead to another author" {
  with_server(() => {
    (ann, bo, cy) = (add_member("Ann", "Lee"), add_member("Bo", "Kim"), add_member("Cy", "Fry"))
    paper = start_paper([ann, bo])
    expect bo.client.put("{paper}/lead", lead_json(bo.id)).status() == 403
    expect admin().put("{paper}/lead", lead_json(cy.id)).status() == 400
    expect admin().put("/papers/99/lead", lead_json(bo.id)).status() == 404
    expect admin().put("{paper}/lead", lead_json(bo.id)).status() == 204

    expect ann.client.put("{paper}/authors", authors_json([ann.id])).status() == 403
    bo.set_authors(paper, [bo])
  })
}

test "a duplicate's id names the kept person as the lead, if they're an author" {
  with_server(() => {
    (ann, bo, twin) = (add_member("Ann", "Lee"), add_member("Bo", "Kim"), add_member("B.", "Kim"))
    paper = start_paper([ann])
    expect scenes.merge("people", twin.id, bo.id).status() == 204
    for id in [twin.id, 99] {
      refusal = admin().put("{paper}/lead", lead_json(id))
      expect refusal.status() == 400 and refusal.text_at("code") == "lead_not_listed"
    }

    ann.set_authors(paper, [ann, bo])
    expect admin().put("{paper}/lead", lead_json(twin.id)).status() == 204
    expect admin().get(paper).int_at("lead_id") == bo.id
  })
}

test "a merged person counts once toward the limit, even if both of their ids are sent" {
  set_time_limit(120s)
  with_server(() => {
    ann = add_member("Ann", "Lee")
    ids = [ann.id] + List.filled_by(
      500,
      at => admin().post("/people", scenes.name_json("", "N{at}")).int_at("id"),
    )
    paper = start_paper([ann])
    expect ann.client.put("{paper}/authors", authors_json(ids)).text_at("code") == "too_many"
    expect scenes.merge("people", ids[500], ann.id).status() == 204
    expect ann.client.put("{paper}/authors", authors_json(ids)).status() == 204
    expect scenes.unconfirmed(paper) == ids[..500]
  })
}
