// What earlier releases stored: submissions, and names that would now be refused.
import json
import keys
import server/scenarios
import ./credits { Credits }
import ./printed_names { expect_text, funded }
import ./names { Printed }
import ./plain_sql { expect_refused, send, submit_as_earlier_release }
import ./scenes {
  Colleague, add_institution, add_member, admin, byline, confirmed_paper, submitted_paper,
  with_server,
}
import ./wording { MarkStyle, Wording }

with scenarios
with Keys, keys.KeyChecks = scenes.test_keys()

// A submitted paper's text is worded on each read. So don't update this test for a new wording or a
// new layout, which have to leave the papers that are already submitted as they were.
test "a submission that an earlier release stored reads as it did then" {
  with_server(() => {
    authors = [add_member("Ann", "Lee"), add_member("Bo", "Kim"), add_member("Cy", "Fry")]
    authors[0].set_affiliations([add_institution("JPL"), add_institution("GFZ")])
    paper = confirmed_paper(authors)
    parts: List<Str> = [
      `{"authors":[{"person_id":1,"name":{"given":"Ann","family":"Lee"},`,
      `"printed":{"byline":"A. Lee","in_funding":"A.L."},"marks":[1,2]},`,
      `{"person_id":2,"name":{"given":"Bo","family":"Kim"},`,
      `"printed":{"byline":"B. Kim","in_funding":"B.K."},"marks":[]},`,
      `{"person_id":3,"name":{"given":"Cy","family":"Fry"},`,
      `"printed":{"byline":"C. Fry","in_funding":"C.F."},"marks":[2]}],`,
      `"affiliations":[{"number":1,"institution":FIRST},{"number":2,"institution":SECOND}],`,
      `"funding":[{"grant":{"funder":FIRST,"award":"J1"},"holders":[1,3]},`,
      `{"grant":{"funder":SECOND,"award":"G1"},"holders":[1]},`,
      `{"grant":{"funder":FIRST,"award":"J2"},"holders":[2]}]}`,
    ]
    stored = parts.join("")
      .replace("FIRST", `{"id":1,"name":"JPL","address":"Pasadena"}`)
      .replace("SECOND", `{"id":2,"name":"GFZ","address":""}`)
    submit_as_earlier_release(paper, stored)

    expect scenes.wording_of(paper) == Wording {
      authors: "A. Lee [1,2], B. Kim and C. Fry [2]",
      affiliations: ["[1] JPL, Pasadena", "[2] GFZ"],
      funding: "This work was supported by JPL (J1 to A.L. and C.F.; J2 to B.K.)"
        + " and GFZ (G1 to A.L.).",
    }
  })
}

test "a paper that was submitted before marks were sorted keeps them as they were printed" {
  with_server(() => {
    (ann, bo) = (add_member("Ann", "Lee"), add_member("Bo", "Kim"))
    (jpl, gfz, cnes) = (add_institution("JPL"), add_institution("GFZ"), add_institution("CNES"))
    ann.set_affiliations([jpl, gfz, cnes])
    bo.set_affiliations([cnes, jpl])
    (earlier, later) = (confirmed_paper([ann, bo]), confirmed_paper([ann, bo]))
    submit_as_earlier_release(earlier, admin().get(earlier).json_at("credits"))
    expect ann.submit(later) == 204
    expect byline(earlier) == "A. Lee [1,2,3] and B. Kim [3,1]"
    expect byline(later) == "A. Lee [1-3] and B. Kim [1,3]"

    for paper in [earlier, later] { expect bo.correct(paper, "Bo", "Gim").status() == 204 }

    expect byline(earlier) == "A. Lee [1,2,3] and B. Gim [3,1]"
    expect byline(later) == "A. Lee [1-3] and B. Gim [1,3]"
    for style in MarkStyle.all {
      expect_refused("mark_style_is_fixed", "update submission set mark_style = {style}")
    }
  })
}

// Submits a paper as an earlier release did, with each author's byline and funding credit.
fn submitted_earlier(authors: [Colleague], as_printed: [(Str, Str)]) -> Text {
  paper = confirmed_paper(authors)
  var stored = json.decode<Credits>(admin().get(paper).json_at("credits"))
  for at, (byline, in_funding) in as_printed {
    stored.authors[at].printed = Printed { byline, in_funding }
  }

  submit_as_earlier_release(paper, json.encode(stored))
  paper
}

test "an earlier submission keeps its faults, except in a name that its author corrects" {
  with_server(() => {
    authors = funded([("Wei (伟)", "Wang"), ("राम कुमार", "शर्मा")])
    paper =
      submitted_earlier(authors, [("W. 伟) Wang", "W.伟)W."), ("राम कुमार शर्मा", "रामकुमारशर्मा")])
    expect_text(paper, "W. 伟) Wang and राम कुमार शर्मा", ["W.伟)W.", "रामकुमारशर्मा"])

    expect authors[0].correct(paper, "Wei (伟)", "Wang").status() == 204
    expect_text(paper, "W. Wang and राम कुमार शर्मा", ["W.W.", "रामकुमारशर्मा"])
  })
}

test "a correction doesn't take what an earlier submission prints for someone else" {
  with_server(() => {
    authors = funded([("Robert (Bob)", "Fry"), ("John", "Smith Jr."), ("Ann", "Young")])
    paper = submitted_earlier(authors, [("R. B. Fry", "R.B.F."), ("J. Smith Jr.", "J.S.J.")])

    expect authors[2].correct(paper, "Rita Beth", "Fry").status() == 204
    expect_text(paper, "R. B. Fry, J. Smith Jr. and Rita Beth Fry", [
      "R.B.F.", "J.S.J.", "Rita Beth Fry",
    ])

    expect authors[2].correct(paper, "Jo Sue", "Jones").status() == 204
    expect_text(paper, "R. B. Fry, J. Smith Jr. and J. S. Jones", [
      "R.B.F.", "J.S.J.", "J. S. Jones",
    ])
  })
}

test "a stored name that would now be refused stays, and its person and papers go on working" {
  with_server(() => {
    (john, ann) = (add_member("John", "Smith"), add_member("Ann", "Lee"))
    expect send("update person set family = 'Smith, III' where id = 1") == 1
    (submitted, draft) = (submitted_paper([john]), scenes.start_paper([john]))

    name = scenes.name_json("John", "Smith, III")
    for paper in [submitted, draft] { expect byline(paper) == "J. Smith, III" }
    expect admin().get("/people").json_at("items.0.name") == name

    john.set_affiliations([add_institution("JPL")])
    expect john.confirm(draft) == 204 and john.submit(draft) == 204
    expect john.client.put("/people/1/name", name).status() == 400
    expect john.correct(submitted, "John", "Smith, III").status() == 400

    joint = scenes.start_paper([john, ann])
    expect scenes.merge("people", add_member("J.", "Smith").id, john.id).status() == 204
    scenes.confirm_all(joint, [john, ann])
    expect john.submit(joint) == 204
    expect ann.correct(joint, "Ann", "Li").status() == 204
    expect byline(joint) == "J. Smith, III [1] and A. Li"
  })
}
