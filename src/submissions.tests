import keys
import server/scenarios { kill, start }
import ./scenes {
  add_institution, add_member, admin, byline, confirmed_paper, merge, start_paper, submitted_paper,
  unconfirmed, with_server,
}

with scenarios
with Keys, keys.KeyChecks = scenes.test_keys()

test "only the lead submits, once everyone has confirmed" {
  with_server(() => {
    (ann, bo) = (add_member("Ann", "Lee"), add_member("Bo", "Kim"))
    paper = start_paper([ann, bo])
    expect ann.confirm(paper) == 204 and ann.submit(paper) == 409
    expect admin().get(paper).text_at("status") == "draft"
    expect bo.confirm(paper) == 204 and bo.submit(paper) == 403
    expect ann.submit(paper) == 204
    expect admin().get(paper).text_at("status") == "submitted"
  })
}

test "a submitted paper keeps its credits through edits, merges and a restart" {
  with_server(() => {
    (ann, twin) = (add_member("Ann", "Lee"), add_member("Ann", "Li"))
    (typo, jpl) = (add_institution("JLP"), add_institution("JPL"))
    ann.set_affiliations([typo, jpl])
    twin.set_grants([(typo, "J1")])
    paper = submitted_paper([ann, twin])
    before = admin().get(paper).body

    ann.rename("Anne", "Fry")
    twin.set_grants([])
    expect merge("institutions", typo, jpl).status() == 204
    expect merge("people", twin.id, ann.id).status() == 204
    expect admin().put("/institutions/{jpl}", `{"name":"Caltech"}`).status() == 204

    expect ann.client.put("{paper}/authors", scenes.authors_json([ann.id])).status() == 409
    expect ann.client.put("{paper}/title", `{"title":"Ice"}`).status() == 409
    expect admin().put("{paper}/lead", `{"person_id":1}`).text_at("code") == "submitted"
    expect ann.withdraw(paper) == 409 and ann.confirm(paper) == 409 and ann.submit(paper) == 409

    kill()
    start([])
    expect admin().get(paper).body == before
    expect byline(paper) == "A. Lee [1,2] and A. Li" and unconfirmed(paper) == []
  })
}

test "a submission whose reply was lost can be sent again" {
  with_server(() => {
    ann = add_member("Ann", "Lee")
    (paper, client) = (confirmed_paper([ann]), ann.client.with_header("idempotency-key", "k"))
    _ = simulate(only: [:lost_reply], () => client.post("{paper}/submission", ""))
    expect client.post("{paper}/submission", "").status() == 204
    expect admin().get(paper).text_at("status") == "submitted"
  })
}
