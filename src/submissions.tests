import keys
import tasks
import server/scenarios { kill, start }
import ./plain_sql { expect_refused, send }
import ./scenes {
  Colleague, add_institution, add_member, admin, byline, confirmed_paper, merge, start_paper,
  submitted_paper, unconfirmed, with_server,
}

with scenarios
with Keys, keys.KeyChecks = scenes.test_keys()

test "only the lead submits, once everyone has confirmed" {
  with_server(() => {
    (ann, bo) = (add_member("Ann", "Lee"), add_member("Bo", "Kim"))
    paper = start_paper([ann, bo])
    expect ann.confirm(paper) == 204 and ann.submit(paper) == 409
    expect admin().get(paper).text_at("status") == "draft"
    expect bo.confirm(paper) == 204 and bo.submit(paper) == 403
    expect ann.submit(paper) == 204
    expect admin().get(paper).text_at("status") == "submitted"
  })
}

test "a submitted paper keeps its credits through edits, merges and a restart" {
  with_server(() => {
    (ann, twin) = (add_member("Ann", "Lee"), add_member("Ann", "Li"))
    (typo, jpl) = (add_institution("JLP"), add_institution("JPL"))
    ann.set_affiliations([typo, jpl])
    twin.set_grants([(typo, "J1")])
    paper = submitted_paper([ann, twin])
    before = admin().get(paper).body

    ann.rename("Anne", "Fry")
    twin.set_grants([])
    expect merge("institutions", typo, jpl).status() == 204
    expect merge("people", twin.id, ann.id).status() == 204
    expect admin().put("/institutions/{jpl}", `{"name":"Caltech"}`).status() == 204

    expect ann.client.put("{paper}/authors", scenes.authors_json([ann.id])).status() == 409
    expect ann.client.put("{paper}/title", `{"title":"Ice"}`).status() == 409
    expect admin().put("{paper}/lead", `{"person_id":1}`).text_at("code") == "submitted"
    expect ann.withdraw(paper) == 409 and ann.confirm(paper) == 409 and ann.submit(paper) == 409

    kill()
    start([])
    expect admin().get(paper).body == before
    expect byline(paper) == "A. Lee [1,2] and A. Li" and unconfirmed(paper) == []
  })
}

test "a withdrawal that races a submission either stops it or is refused" {
  with_server(() => {
    (ann, bo) = (add_member("Ann", "Lee"), add_member("Bo", "Kim"))
    paper = confirmed_paper([ann, bo])
    statuses =
      tasks.map_index(2, at => if at == 0 { ann.submit(paper) } else { bo.withdraw(paper) })
    expect statuses.sorted() == [204, 409]
  })
}

test "an author who is added during a submission isn't submitted unconfirmed" {
  with_server(() => {
    (ann, bo) = (add_member("Ann", "Lee"), add_member("Bo", "Kim"))
    (paper, both) = (confirmed_paper([ann]), scenes.authors_json([ann.id, bo.id]))
    statuses = tasks.map_index(2, at => {
      if at == 0 { ann.submit(paper) } else { ann.client.put("{paper}/authors", both).status() }
    })

    expect statuses.sorted() == [204, 409]
  })
}

test "a submission whose reply was lost can be sent again" {
  with_server(() => {
    ann = add_member("Ann", "Lee")
    (paper, client) = (confirmed_paper([ann]), ann.client.with_header("idempotency-key", "k"))
    _ = simulate(only: [:lost_reply], () => client.post("{paper}/submission", ""))
    expect client.post("{paper}/submission", "").status() == 204
    expect admin().get(paper).text_at("status") == "submitted"
  })
}

test "the database itself refuses to change or delete a submission" {
  with_server(() => {
    paper = submitted_paper([add_member("Ann", "Lee")])
    before = admin().get(paper).body
    expect send("update submission set credits = credits") == 1
    expect_refused("submission_stays", "delete from submission")
    expect_refused(
      "only_authors_are_corrected",
      "update submission set credits = credits - 'funding'",
    )
    expect admin().get(paper).body == before
  })
}

test "a correction changes the author's own name, on one submitted paper" {
  with_server(() => {
    (john, jane) = (add_member("John", "Smith"), add_member("Jane", "Fry"))
    nasa = add_institution("NASA")
    jane.set_affiliations([nasa])
    jane.set_grants([(nasa, "N1")])
    (paper, other) = (submitted_paper([john, jane]), submitted_paper([jane]))
    jane.set_affiliations([])

    expect jane.correct(paper, "Jane", "Smith").status() == 204
    expect byline(paper) == "J. Smith and Jane Smith [1]"
    expect scenes.wording_of(paper).funding == "This work was supported by NASA (N1 to Jane Smith)."

    for outsider in [john, Colleague { id: jane.id, client: admin() }] {
      expect outsider.correct(other, "Not", "Jane").status() == 403
    }

    expect jane.correct(start_paper([jane]), "Jane", "Smith").status() == 409
    expect byline(other) == "J. Fry [1]" and jane.profile().name.family == "Fry"
  })
}

test "a merged person corrects the entries that were submitted under any of their ids" {
  with_server(() => {
    (ann, twin) = (add_member("Ann", "Lee"), add_member("Ann", "Li"))
    (alone, both) = (submitted_paper([twin]), submitted_paper([twin, ann]))
    expect merge("people", twin.id, ann.id).status() == 204

    for paper in [alone, both] { expect ann.correct(paper, "Ann", "Fry").status() == 204 }
    expect byline(alone) == "A. Fry" and byline(both) == "A. Fry and A. Fry"
  })
}

test "corrections that are made at once are all kept" {
  with_server(() => {
    authors = ["A", "B", "C"].map(given => add_member(given, "Old"))
    paper = submitted_paper(authors)
    statuses = tasks.map_index(3, at => authors[at].correct(paper, "", "New{at}").status())
    expect statuses == [204, 204, 204] and byline(paper) == "New0, New1 and New2"
  })
}

test "a name can't add an author or a mark to a paper, or print as a blank" {
  with_server(() => {
    (john, jane) = (add_member("John", "Smith"), add_member("Jane", "Fry"))
    john.set_affiliations([add_institution("JPL")])
    (paper, draft) = (submitted_paper([john, jane]), start_paper([john, jane]))
    before = (admin().get(paper).body, admin().get("/people").body)

    forgeries: List<(Str, Str, Str)> = [
      ("Jane", "Fry [1] and A. Ghost", "family"),
      ("Jane", "Fry, A. Ghost", "family"),
      ("Jane", "Fry and Ghost", "family"),
      ("Jane", "Fry［1］", "family"),
      ("Jane", "\u{3164}", "family"),
      ("Ann and", "Fry", "given"),
    ]
    for (given, family, field) in forgeries {
      body = scenes.name_json(given, family)
      replies = [
        jane.correct(paper, given, family),
        jane.client.put("/people/{jane.id}/name", body),
        admin().put("/people/{jane.id}/name", body),
        admin().post("/people", body),
      ]
      for path in [paper, draft] { expect byline(path) == "J. Smith [1] and J. Fry" }
      for reply in replies {
        expect reply.status() == 400 and reply.text_at("field") == field
      }
    }

    expect (admin().get(paper).body, admin().get("/people").body) == before
  })
}
