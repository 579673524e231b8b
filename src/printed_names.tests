// How the server lists and credits whole teams, each of whose authors holds one grant.
import json
import keys
import server/scenarios
import ./credits { Credits }
import ./names { Printed }
import ./plain_sql
import ./scenes { Colleague, add_institution, add_member, admin, byline, start_paper, with_server }

with scenarios
with Keys, keys.KeyChecks = scenes.test_keys()

// The first has NASA's grant G0, the next G1, and so on.
fn funded(names: [(Str, Str)]) -> List<Colleague> {
  nasa = add_institution("NASA")
  authors = names.map(((given, family)) => add_member(given, family))
  for at, author in authors { author.set_grants([(nasa, "G{at}")]) }
  authors
}

fn expect_text(paper: Str, listed: Str, credited: [Str]) {
  expect byline(paper) == listed

  awards = List.filled_by(credited.size, at => "G{at} to {credited[at]}").join("; ")
  expect scenes.wording_of(paper).funding == "This work was supported by NASA ({awards})."
  for at, author in json.decode<Credits>(admin().get(paper).json_at("credits")).authors {
    expect author.printed.in_funding == credited[at]
  }
}

fn expect_draft(names: [(Str, Str)], listed: Str, credited: [Str]) {
  expect_text(start_paper(funded(names)), listed, credited)
}

test "an abbreviation leaves out what's in parentheses or quotes" {
  with_server(() => {
    for given in ["Wei (伟)", `Wei "伟"`, "Wei “伟”", "Wei（伟）"] {
      expect_draft([(given, "Wang"), ("Ann", "Young")], "W. Wang and A. Young", ["W.W.", "A.Y."])
    }

    expect_draft([("Wei", "Wang (王伟)"), ("Ann", "Young")], "W. Wang (王伟) and A. Young", [
      "W.W.", "A.Y.",
    ])
    expect_draft([("Robert (Bob)", "Fry")], "R. Fry", ["R.F."])
    expect_draft([("(伟)", "Wang")], "(伟) Wang", ["(伟) W."])
  })
}

test "a part that's spelled out keeps its parentheses" {
  with_server(() => {
    expect_draft([("Wei (伟)", "Wang"), ("Wen", "Wang")], "Wei (伟) Wang and Wen Wang", [
      "Wei (伟) Wang", "Wen Wang",
    ])
    expect_draft([("Wei", "Wang (王伟)"), ("Wen", "Wang")], "W. Wang (王伟) and W. Wang", [
      "W. Wang (王伟)", "W. Wang",
    ])
  })
}

test "a name in a script without capitals is listed and credited as it was sent" {
  with_server(() => {
    names: List<(Str, Str)> = [
      ("राम कुमार", "शर्मा"),
      ("ए. पी. जे.", "कलाम"),
      ("عبد الله", "بن سعيد"),
      ("א.ב.", "יהושע"),
      ("דוד", `כ"ץ`),
      ("小明", "王"),
    ]
    for (given, family) in names {
      expect_draft([(given, family)], "{given} {family}", ["{given} {family}"])
    }

    expect_draft([("Wei", "王")], "W. 王", ["W. 王"])
    expect_draft([("Wei 伟", "Wang")], "W. 伟 Wang", ["W. 伟 W."])
  })
}

test "initials that look the same are expanded" {
  with_server(() => {
    twins: List<(Str, Str, Str)> = [
      ("\u{110}ức", "\u{d0}ạt", "Nguyen"),
      ("\u{218}tefan", "\u{15e}erban", "Popa"),
      ("\u{21a}icu", "\u{162}ugui", "Popa"),
    ]
    for (one, other, family) in twins {
      in_full = ["{one} {family}", "{other} {family}"]
      expect_draft([(one, family), (other, family)], in_full.join(" and "), [
        in_full[0],
        in_full[1],
      ])
    }

    expect_draft([("Үміт", "Ахметова"), ("Yuki", "Abe")], "Ү. Ахметова and Y. Abe", [
      "Ү. Ахметова", "Y. Abe",
    ])
    expect_draft([("Әлия", "Ахметова"), ("Əli", "Abbasov")], "Ә. Ахметова and Ə. Abbasov", [
      "Ә. Ахметова", "Ə. Abbasov",
    ])
    expect_draft([("Émile", "Roy"), ("Eva", "Roy")], "É. Roy and E. Roy", ["É.R.", "E.R."])
  })
}

test "the Greek Ϲ matches Σ, and not the C that it looks like" {
  with_server(() => {
    sophia = add_member("\u{3f9}οφία", "Pappas")
    expect byline(start_paper([sophia, add_member("Σταύρος", "Pappas")]))
      == "\u{3f9}οφία Pappas and Σταύρος Pappas"
    expect byline(start_paper([sophia, add_member("Carl", "Pappas")]))
      == "\u{3f9}. Pappas and C. Pappas"
  })
}

test "a suffix stays whole in a funding credit" {
  with_server(() => {
    expect_draft(
      [("John", "Smith Jr."), ("John", "Smith"), ("Al", "Gray III"), ("Naoko", "Ii")],
      "J. Smith Jr., J. Smith, A. Gray III and N. Ii",
      ["J.S. Jr.", "J.S.", "A.G. III", "N.I."],
    )
    expect_draft([("John", "Smith Jr."), ("Jack", "Stone Jr.")], "J. Smith Jr. and J. Stone Jr.", [
      "J. Smith Jr.", "J. Stone Jr.",
    ])
  })
}

test "a merged person isn't her own namesake" {
  with_server(() => {
    authors = funded([("Jane", "Roe"), ("J.", "Row"), ("Ann", "Young")])
    (jane, paper) = (authors[0], scenes.submitted_paper(authors))
    expect scenes.merge("people", authors[1].id, jane.id).status() == 204

    expect jane.correct(paper, "Jane", "Roe").status() == 204
    expect_text(paper, "J. Roe, J. Roe and A. Young", ["J.R.", "J.R.", "A.Y."])

    expect jane.correct(paper, "Amy", "Young").status() == 204
    expect_text(paper, "Amy Young, Amy Young and A. Young", ["Amy Young", "Amy Young", "A.Y."])

    expect jane.correct(paper, "Ann", "Young").status() == 204
    expect_text(paper, "Ann Young, Ann Young and A. Young", [
      "Ann Young (author 1)",
      "Ann Young (author 2)",
      "A.Y.",
    ])
  })
}

test "a merged person's two entries are credited separately, even for a grant that both held" {
  with_server(() => {
    (jane, twin) = (add_member("Jane", "Roe"), add_member("J.", "Row"))
    (ann, nasa) = (add_member("Ann", "Young"), add_institution("NASA"))
    for holder in [jane, twin] { holder.set_grants([(nasa, "G0")]) }
    ann.set_grants([(nasa, "G2")])
    paper = scenes.submitted_paper([jane, twin, ann])
    expect scenes.wording_of(paper).funding
      == "This work was supported by NASA (G0 to J. Roe and J. Row; G2 to A.Y.)."

    expect scenes.merge("people", twin.id, jane.id).status() == 204
    expect jane.correct(paper, "Jane", "Roe").status() == 204
    expect scenes.wording_of(paper).funding
      == "This work was supported by NASA (G0 to J.R. and J.R.; G2 to A.Y.)."
  })
}

// Submits a paper as an earlier release did, with each author's byline and funding credit.
fn submitted_earlier(authors: [Colleague], as_printed: [(Str, Str)]) -> Text {
  paper = scenes.confirmed_paper(authors)
  var stored = json.decode<Credits>(admin().get(paper).json_at("credits"))
  for at, (byline, in_funding) in as_printed {
    stored.authors[at].printed = Printed { byline, in_funding }
  }

  plain_sql.submit_as_earlier_release(paper, json.encode(stored))
  paper
}

test "an earlier submission keeps its faults, except in a name that its author corrects" {
  with_server(() => {
    authors = funded([("Wei (伟)", "Wang"), ("राम कुमार", "शर्मा")])
    paper =
      submitted_earlier(authors, [("W. 伟) Wang", "W.伟)W."), ("राम कुमार शर्मा", "रामकुमारशर्मा")])
    expect_text(paper, "W. 伟) Wang and राम कुमार शर्मा", ["W.伟)W.", "रामकुमारशर्मा"])

    expect authors[0].correct(paper, "Wei (伟)", "Wang").status() == 204
    expect_text(paper, "W. Wang and राम कुमार शर्मा", ["W.W.", "रामकुमारशर्मा"])
  })
}

test "a correction doesn't take what an earlier submission prints for someone else" {
  with_server(() => {
    authors = funded([("Robert (Bob)", "Fry"), ("John", "Smith Jr."), ("Ann", "Young")])
    paper = submitted_earlier(authors, [("R. B. Fry", "R.B.F."), ("J. Smith Jr.", "J.S.J.")])

    expect authors[2].correct(paper, "Rita Beth", "Fry").status() == 204
    expect_text(paper, "R. B. Fry, J. Smith Jr. and Rita Beth Fry", [
      "R.B.F.", "J.S.J.", "Rita Beth Fry",
    ])

    expect authors[2].correct(paper, "Jo Sue", "Jones").status() == 204
    expect_text(paper, "R. B. Fry, J. Smith Jr. and J. S. Jones", [
      "R.B.F.", "J.S.J.", "J. S. Jones",
    ])
  })
}
