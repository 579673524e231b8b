import json
import keys
import server/scenarios
import ./scenes { Colleague, admin, byline, four_members, merge, start_paper, with_server }

with scenarios
with Keys, keys.KeyChecks = scenes.test_keys()

// Each institution is named by a letter, and its id is that letter's place in the alphabet.
fn with_institutions(scene: fn()) {
  with_server(() => {
    for letter in "ABCDEFGHIJKLMNOPQRST".chars {
      expect scenes.add_institution("{letter}") == id_of(letter)
    }

    scene()
  })
}

fn id_of(letter: Char) -> Int { Int(letter) - Int('A') + 1 }

fn affiliate(member: Colleague, letters: Str) {
  member.set_affiliations(letters.char_list().map(id_of))
}

fn marks_of(paper: Str) -> List<List<Int>> {
  json.decode<Credits>(admin().get(paper).json_at("credits")).authors.map(author => author.marks)
}

test "printed marks rise, and those in the credits keep the author's own order" {
  with_institutions(() => {
    (ann, bo, _, _) = four_members()
    affiliate(ann, "AB")
    affiliate(bo, "CA")
    paper = start_paper([ann, bo])
    expect byline(paper) == "A. Young [1,2] and B. Zhang [1,3]"
    expect marks_of(paper) == [[1, 2], [3, 1]]
  })
}

test "runs are shortened on a draft, which reads the same once it's submitted" {
  with_institutions(() => {
    (ann, bo, cy, di) = four_members()
    affiliate(ann, "ABCD")
    affiliate(bo, "DBC")
    affiliate(cy, "DAB")
    paper = scenes.confirmed_paper([ann, bo, cy, di])
    draft = (scenes.wording_of(paper), marks_of(paper))
    expect byline(paper) == "A. Young [1-4], B. Zhang [2-4], C. Abel [1,2,4] and D. Moss"
    expect marks_of(paper) == [[1, 2, 3, 4], [4, 2, 3], [4, 1, 2], []]

    expect ann.submit(paper) == 204
    expect (scenes.wording_of(paper), marks_of(paper)) == draft
  })
}

test "an author's marks can mix runs, pairs and single numbers" {
  with_institutions(() => {
    (ann, bo, cy, _) = four_members()
    affiliate(ann, "ABCDEFGHIJKLMNOPQRST")
    affiliate(bo, "LBJIKTACEF")
    affiliate(cy, "JB")
    expect byline(start_paper([ann, bo, cy]))
      == "A. Young [1-20], B. Zhang [1-3,5,6,9-12,20] and C. Abel [2,10]"
  })
}

test "runs form and end as institutions are merged" {
  with_institutions(() => {
    (ann, bo, _, _) = four_members()
    affiliate(ann, "ABCD")
    affiliate(bo, "DBA")
    paper = start_paper([ann, bo])
    expect byline(paper) == "A. Young [1-4] and B. Zhang [1,2,4]"

    expect merge("institutions", id_of('C'), id_of('A')).status() == 204
    expect byline(paper) == "A. Young [1-3] and B. Zhang [1-3]"
    expect marks_of(paper) == [[1, 2, 3], [3, 2, 1]]

    expect merge("institutions", id_of('B'), id_of('A')).status() == 204
    expect byline(paper) == "A. Young [1,2] and B. Zhang [1,2]"
  })
}

test "runs follow the new numbers when an alphabetical author moves" {
  with_institutions(() => {
    (ann, bo, cy, _) = four_members()
    affiliate(ann, "A")
    affiliate(bo, "DCA")
    affiliate(cy, "B")
    paper = start_paper([ann])
    ann.set_groups(paper, [ann], [bo, cy])
    expect byline(paper) == "A. Young [1], C. Abel [2] and B. Zhang [1,3,4]"

    cy.rename("Cy", "Zorn")
    expect byline(paper) == "A. Young [1], B. Zhang [1-3] and C. Zorn [4]"
    expect scenes.wording_of(paper).affiliations == ["[1] A", "[2] D", "[3] C", "[4] B"]
  })
}
