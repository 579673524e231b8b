import json
import keys
import random
import server/scenarios
import ./scenes {
  Colleague, add_institution, add_member, admin, byline, confirm_all, four_members, groups_json,
  merge, start_paper, unconfirmed, with_server,
}

with scenarios
with Keys, keys.KeyChecks = scenes.test_keys()

// The first of the placed authors leads it.
fn start_in_groups(placed: [Colleague], alphabetical: [Colleague]) -> Text {
  paper = start_paper(placed)
  placed[0].set_groups(paper, placed, alphabetical)
  paper
}

data ShownLineup { credits: Credits, alphabetical_from: Int? }
ShownLineup is json.Json { null_is_none = false }

fn expect_order(paper: Str, authors: [Colleague], alphabetical_from: Int?) {
  shown = json.decode<ShownLineup>(admin().get(paper).body)
  expect shown.credits.authors.map(author => Int(author.person_id))
    == authors.map(author => author.id)
  expect shown.alphabetical_from == alphabetical_from
}

test "a draft's marks and credits follow a new name, until submitting fixes its order" {
  with_server(() => {
    (ann, bo, cy, di) = four_members()
    (jpl, gfz, cnes) = (add_institution("JPL"), add_institution("GFZ"), add_institution("CNES"))
    ann.set_affiliations([jpl])
    bo.set_affiliations([gfz])
    cy.set_affiliations([cnes])
    bo.set_grants([(gfz, "G1")])
    paper = start_in_groups([ann], [bo, di, cy])
    expect byline(paper) == "A. Young [1], C. Abel [2], D. Moss and B. Zhang [3]"
    expect admin().get(paper).int_at("alphabetical_from") == 2
    expect admin().get(paper).json_at("credits.funding.0.holders") == "[4]"

    cy.rename("Cy", "Zorn")
    expect byline(paper) == "A. Young [1], D. Moss, B. Zhang [2] and C. Zorn [3]"
    expect scenes.wording_of(paper).affiliations == ["[1] JPL", "[2] GFZ", "[3] CNES"]
    expect admin().get(paper).json_at("credits.funding.0.holders") == "[3]"
    expect unconfirmed(paper) == [ann.id, di.id, bo.id, cy.id]

    confirm_all(paper, [ann, bo, cy, di])
    expect ann.submit(paper) == 204
    expect bo.correct(paper, "Bo", "Aalto").status() == 204
    expect byline(paper) == "A. Young [1], D. Moss, B. Aalto [2] and C. Zorn [3]"

    before = admin().get(paper).body
    cy.set_sort_name("Abel")
    for duplicate in [di, bo, cy] {
      expect merge("people", duplicate.id, ann.id).status() == 204
      expect admin().get(paper).body == before
      expect_order(paper, [ann, di, bo, cy], alphabetical_from: 2)
    }
  })
}

test "with nobody placed, everyone is in alphabetical order, however their ids were sent" {
  with_server(() => {
    in_order: List<(Str, Str)> = [
      ("Al", "Dean"),
      ("Ana", "de la Cruz"),
      ("Ed", "Dell"),
      ("Wei", "Li"),
      ("Xin", "LI"),
      ("Al", "Lind"),
      ("Jo", "Łukasz"),
      ("Eva", "Müller"),
      ("Max", "Muller"),
      ("Tom", "Munk"),
      ("Ida", "Olsen"),
      ("Sam", "O'Neil"),
      ("Liv", "Østby"),
      ("Pat", "Owen"),
      ("John", "Smith"),
      ("John", "Smith"),
      ("伟", "王"),
    ]

    // Their ids run against the alphabet, apart from the two Smiths'.
    var authors = in_order.reversed().map(((given, family)) => add_member(given, family)).reversed()
    authors.swap(14, 15)

    paper = start_paper([authors[5]])
    var rng = random.new(1), sent = copy authors
    for _ in 0..8 {
      rng.shuffle(edit sent)
      authors[5].set_groups(paper, [], sent)
      expect_order(paper, authors, alphabetical_from: 1)
    }
  })
}

test "a sort name moves its author, and isn't printed" {
  with_server(() => {
    (ann, bo, _, di) = four_members()
    (tess, wang) = (add_member("Tess", "van Dijk"), add_member("伟", "王"))
    paper = start_in_groups([ann], [wang, bo, tess, di])
    expect_order(paper, [ann, di, tess, bo, wang], alphabetical_from: 2)

    tess.set_sort_name("Dijk")
    Colleague { id: wang.id, client: admin() }.set_sort_name("Wang")
    expect byline(paper) == "A. Young, T. van Dijk, D. Moss, 伟 王 and B. Zhang"
    expect not admin().get(paper).contains("Wang")

    tess.rename("Tess", "Smit")
    expect_order(paper, [ann, di, tess, wang, bo], alphabetical_from: 2)
  })
}

test "an alphabetical newcomer or a new name ends no confirmation, but someone newly placed does" {
  with_server(() => {
    (ann, bo, cy, di) = four_members()
    (eve, paper) = (add_member("Eve", "Baker"), start_in_groups([ann, bo], [cy, di]))
    confirm_all(paper, [ann, bo, cy, di])
    ann.set_groups(paper, [ann, bo], [cy, di, eve])
    expect unconfirmed(paper) == [eve.id] and eve.confirm(paper) == 204

    di.rename("Di", "Aalto")
    expect_order(paper, [ann, bo, di, cy, eve], alphabetical_from: 3)
    expect unconfirmed(paper) == []

    ann.set_groups(paper, [ann, bo, di], [cy, eve])
    expect_order(paper, [ann, bo, di, cy, eve], alphabetical_from: 4)
    expect unconfirmed(paper) == [cy.id, eve.id] and ann.submit(paper) == 409

    confirm_all(paper, [cy, eve])
    ann.set_groups(paper, [bo, ann, di], [cy, eve])
    expect unconfirmed(paper) == [ann.id]
  })
}

test "losing a place ends a confirmation, even at the same position" {
  with_server(() => {
    (ann, _, cy, di) = four_members()
    paper = scenes.confirmed_paper([ann, cy, di])
    before = scenes.wording_of(paper)
    ann.set_groups(paper, [ann], [cy, di])
    expect scenes.wording_of(paper) == before
    expect unconfirmed(paper) == [cy.id, di.id] and ann.submit(paper) == 409

    confirm_all(paper, [cy, di])
    ann.set_authors(paper, [ann, cy, di])
    expect_order(paper, [ann, cy, di], alphabetical_from: none)
    expect unconfirmed(paper) == [di.id]
  })
}

test "a merged person has either half's place, or else sorts as the kept person" {
  with_server(() => {
    (ann, bo, cy, di) = four_members()
    (x, baker, smith) = (add_member("", "X"), add_member("Jo", "Baker"), add_member("Jo", "Smith"))
    paper = start_in_groups([ann, x], [cy, baker, di, smith, bo])
    confirm_all(paper, [ann, x, cy, baker, di, smith, bo])
    expect merge("people", x.id, bo.id).status() == 204
    expect_order(paper, [ann, bo, cy, baker, di, smith], alphabetical_from: 3)

    baker.set_sort_name("Aaron")
    expect merge("people", baker.id, smith.id).status() == 204
    expect_order(paper, [ann, bo, cy, di, smith], alphabetical_from: 3)
    expect unconfirmed(paper) == []

    before = admin().get(paper).body
    ann.set_groups(paper, [ann, x], [cy, baker, di, smith, bo])
    expect admin().get(paper).body == before
  })
}

test "either half's confirmation counts after a merge, even if the other had just lost its place" {
  with_server(() => {
    (ann, bo, cy, _) = four_members()
    paper = start_in_groups([ann, bo], [cy])
    confirm_all(paper, [ann, bo, cy])
    ann.set_groups(paper, [ann], [bo, cy])
    expect unconfirmed(paper) == [bo.id]

    (duplicate, kept) = each((bo.id, cy.id), (cy.id, bo.id))
    expect merge("people", duplicate, kept).status() == 204
    expect unconfirmed(paper) == [] and ann.submit(paper) == 204
  })
}

test "the rules for an author list cover both groups together" {
  set_time_limit(120s)
  with_server(() => {
    (ann, bo, _, _) = four_members()
    others =
      List.filled_by(500, at => admin().post("/people", scenes.name_json("", "N{at}")).int_at("id"))
    paper = start_paper([ann])
    for alphabetical in [copy others[..499], others[..499] + [ann.id]] {
      expect ann.client.put("{paper}/authors", groups_json([ann.id], alphabetical)).status() == 204
      expect admin().get(paper).int_at("credits.authors.size") == 500
    }

    before = admin().get(paper).body
    refusals: List<(Text, Str)> = [
      (groups_json([ann.id], others), "too_many"),
      (groups_json([ann.id], [bo.id, 999]), "unknown_person"),
      (groups_json([bo.id], others[..3]), "lead_not_listed"),
      (groups_json([], []), "lead_not_listed"),
    ]
    for (body, code) in refusals {
      reply = ann.client.put("{paper}/authors", body)
      expect reply.status() == 400 and reply.text_at("code") == code
    }

    expect admin().get(paper).body == before
    ann.set_groups(paper, [ann, bo], [bo, ann])
    expect_order(paper, [ann, bo], alphabetical_from: none)
  })
}
