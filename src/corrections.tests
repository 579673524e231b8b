import keys
import server/scenarios
import ./printed_names { expect_text, funded }
import ./scenes {
  Colleague, add_institution, add_member, admin, byline, merge, start_paper, submitted_paper,
  with_server,
}

with scenarios
with Keys, keys.KeyChecks = scenes.test_keys()

test "a correction changes the author's own name, on one submitted paper" {
  with_server(() => {
    (john, jane) = (add_member("John", "Smith"), add_member("Jane", "Fry"))
    nasa = add_institution("NASA")
    jane.set_affiliations([nasa])
    jane.set_grants([(nasa, "N1")])
    (paper, other) = (submitted_paper([john, jane]), submitted_paper([jane]))
    jane.set_affiliations([])

    expect jane.correct(paper, "Jane", "Smith").status() == 204
    expect byline(paper) == "J. Smith and Jane Smith [1]"
    expect scenes.wording_of(paper).funding == "This work was supported by NASA (N1 to Jane Smith)."

    for outsider in [john, Colleague { id: jane.id, client: admin() }] {
      expect outsider.correct(other, "Not", "Jane").status() == 403
    }

    expect jane.correct(start_paper([jane]), "Jane", "Smith").status() == 409
    expect byline(other) == "J. Fry [1]" and jane.profile().name.family == "Fry"
  })
}

test "a merged person corrects the entries that were submitted under any of their ids" {
  with_server(() => {
    (ann, twin) = (add_member("Ann", "Lee"), add_member("Ann", "Li"))
    (alone, both) = (submitted_paper([twin]), submitted_paper([twin, ann]))
    expect merge("people", twin.id, ann.id).status() == 204

    for paper in [alone, both] { expect ann.correct(paper, "Ann", "Fry").status() == 204 }
    expect byline(alone) == "A. Fry" and byline(both) == "A. Fry and A. Fry"
  })
}

test "a merged person isn't her own namesake" {
  with_server(() => {
    authors = funded([("Jane", "Roe"), ("J.", "Row"), ("Ann", "Young")])
    (jane, paper) = (authors[0], submitted_paper(authors))
    expect merge("people", authors[1].id, jane.id).status() == 204

    expect jane.correct(paper, "Jane", "Roe").status() == 204
    expect_text(paper, "J. Roe, J. Roe and A. Young", ["J.R.", "J.R.", "A.Y."])

    expect jane.correct(paper, "Amy", "Young").status() == 204
    expect_text(paper, "Amy Young, Amy Young and A. Young", ["Amy Young", "Amy Young", "A.Y."])

    expect jane.correct(paper, "Ann", "Young").status() == 204
    expect_text(paper, "Ann Young, Ann Young and A. Young", [
      "Ann Young (author 1)",
      "Ann Young (author 2)",
      "A.Y.",
    ])
  })
}

test "a merged person's two entries are credited separately, even for a grant that both held" {
  with_server(() => {
    (jane, twin) = (add_member("Jane", "Roe"), add_member("J.", "Row"))
    (ann, nasa) = (add_member("Ann", "Young"), add_institution("NASA"))
    for holder in [jane, twin] { holder.set_grants([(nasa, "G0")]) }
    ann.set_grants([(nasa, "G2")])
    paper = submitted_paper([jane, twin, ann])
    expect scenes.wording_of(paper).funding
      == "This work was supported by NASA (G0 to J. Roe and J. Row; G2 to A.Y.)."

    expect merge("people", twin.id, jane.id).status() == 204
    expect jane.correct(paper, "Jane", "Roe").status() == 204
    expect scenes.wording_of(paper).funding
      == "This work was supported by NASA (G0 to J.R. and J.R.; G2 to A.Y.)."
  })
}
