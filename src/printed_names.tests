// How the server lists and credits whole teams, each of whose authors holds one grant.
import json
import keys
import server/scenarios
import ./credits { Credits }
import ./scenes { Colleague, add_institution, add_member, admin, byline, start_paper, with_server }

with scenarios
with Keys, keys.KeyChecks = scenes.test_keys()

// The first has NASA's grant G0, the next G1, and so on.
pub fn funded(names: [(Str, Str)]) -> List<Colleague> {
  nasa = add_institution("NASA")
  authors = names.map(((given, family)) => add_member(given, family))
  for at, author in authors { author.set_grants([(nasa, "G{at}")]) }
  authors
}

pub fn expect_text(paper: Str, listed: Str, credited: [Str]) {
  expect byline(paper) == listed

  awards = List.filled_by(credited.size, at => "G{at} to {credited[at]}").join("; ")
  expect scenes.wording_of(paper).funding == "This work was supported by NASA ({awards})."
  for at, author in json.decode<Credits>(admin().get(paper).json_at("credits")).authors {
    expect author.printed.in_funding == credited[at]
  }
}

fn expect_draft(names: [(Str, Str)], listed: Str, credited: [Str]) {
  expect_text(start_paper(funded(names)), listed, credited)
}

test "an abbreviation leaves out what's in parentheses or quotes" {
  with_server(() => {
    for given in ["Wei (伟)", `Wei "伟"`, "Wei “伟”", "Wei（伟）"] {
      expect_draft([(given, "Wang"), ("Ann", "Young")], "W. Wang and A. Young", ["W.W.", "A.Y."])
    }

    expect_draft([("Wei", "Wang (王伟)"), ("Ann", "Young")], "W. Wang (王伟) and A. Young", [
      "W.W.", "A.Y.",
    ])
    expect_draft([("Robert (Bob)", "Fry")], "R. Fry", ["R.F."])
    expect_draft([("(伟)", "Wang")], "(伟) Wang", ["(伟) W."])
  })
}

test "a part that's spelled out keeps its parentheses" {
  with_server(() => {
    expect_draft([("Wei (伟)", "Wang"), ("Wen", "Wang")], "Wei (伟) Wang and Wen Wang", [
      "Wei (伟) Wang", "Wen Wang",
    ])
    expect_draft([("Wei", "Wang (王伟)"), ("Wen", "Wang")], "W. Wang (王伟) and W. Wang", [
      "W. Wang (王伟)", "W. Wang",
    ])
  })
}

test "a name in a script without capitals is listed and credited as it was sent" {
  with_server(() => {
    names: List<(Str, Str)> = [
      ("राम कुमार", "शर्मा"),
      ("ए. पी. जे.", "कलाम"),
      ("عبد الله", "بن سعيد"),
      ("א.ב.", "יהושע"),
      ("דוד", `כ"ץ`),
      ("小明", "王"),
    ]
    for (given, family) in names {
      expect_draft([(given, family)], "{given} {family}", ["{given} {family}"])
    }

    expect_draft([("Wei", "王")], "W. 王", ["W. 王"])
    expect_draft([("Wei 伟", "Wang")], "W. 伟 Wang", ["W. 伟 W."])
  })
}

test "initials that look the same are expanded" {
  with_server(() => {
    twins: List<(Str, Str, Str)> = [
      ("\u{110}ức", "\u{d0}ạt", "Nguyen"),
      ("\u{218}tefan", "\u{15e}erban", "Popa"),
      ("\u{21a}icu", "\u{162}ugui", "Popa"),
    ]
    for (one, other, family) in twins {
      in_full = ["{one} {family}", "{other} {family}"]
      expect_draft([(one, family), (other, family)], in_full.join(" and "), [
        in_full[0],
        in_full[1],
      ])
    }

    expect_draft([("Үміт", "Ахметова"), ("Yuki", "Abe")], "Ү. Ахметова and Y. Abe", [
      "Ү. Ахметова", "Y. Abe",
    ])
    expect_draft([("Әлия", "Ахметова"), ("Əli", "Abbasov")], "Ә. Ахметова and Ə. Abbasov", [
      "Ә. Ахметова", "Ə. Abbasov",
    ])
    expect_draft([("Émile", "Roy"), ("Eva", "Roy")], "É. Roy and E. Roy", ["É.R.", "E.R."])
  })
}

test "the Greek Ϲ matches Σ, and not the C that it looks like" {
  with_server(() => {
    sophia = add_member("\u{3f9}οφία", "Pappas")
    expect byline(start_paper([sophia, add_member("Σταύρος", "Pappas")]))
      == "\u{3f9}οφία Pappas and Σταύρος Pappas"
    expect byline(start_paper([sophia, add_member("Carl", "Pappas")]))
      == "\u{3f9}. Pappas and C. Pappas"
  })
}

test "a suffix stays whole in a funding credit" {
  with_server(() => {
    expect_draft(
      [("John", "Smith Jr."), ("John", "Smith"), ("Al", "Gray III"), ("Naoko", "Ii")],
      "J. Smith Jr., J. Smith, A. Gray III and N. Ii",
      ["J.S. Jr.", "J.S.", "A.G. III", "N.I."],
    )
    expect_draft([("John", "Smith Jr."), ("Jack", "Stone Jr.")], "J. Smith Jr. and J. Stone Jr.", [
      "J. Smith Jr.", "J. Stone Jr.",
    ])
  })
}
