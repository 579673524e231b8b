import json
import keys
import server/scenarios
import ./scenes {
  add_institution, add_member, admin, byline, listed_papers, merge, start_paper, with_server,
  wording_of,
}

with scenarios
with Keys, keys.KeyChecks = scenes.test_keys()

test "a draft is renumbered as members and institutions are edited or merged" {
  with_server(() => {
    (ann, bo) = (add_member("Ann", "Lee"), add_member("Bo", "Kim"))
    (typo, jpl, gfz) = (add_institution("JLP"), add_institution("JPL"), add_institution("GFZ"))
    paper = start_paper([ann, bo])
    ann.set_affiliations([typo])
    ann.set_grants([(typo, "J1")])
    bo.set_affiliations([jpl, gfz])
    bo.set_grants([(jpl, "J1")])
    expect byline(paper) == "A. Lee [1] and B. Kim [2,3]"

    expect merge("institutions", typo, jpl).status() == 204
    expect admin().put("/institutions/{gfz}", `{"name":"GFZ","address":"Potsdam"}`).status() == 204
    expect wording_of(paper) == Wording {
      authors: "A. Lee [1] and B. Kim [1,2]",
      affiliations: ["[1] JPL", "[2] GFZ, Potsdam"],
      funding: "This work was supported by JPL (J1 to A.L. and B.K.).",
    }

    ann.set_affiliations([gfz])
    bo.rename("Al", "Lee")
    expect byline(paper) == "Ann Lee [1] and Al Lee [1,2]"
  })
}

test "a merged person takes the earlier position on each draft, and initials expand" {
  with_server(() => {
    (jane, twin) = (add_member("Jane", "Smith"), add_member("Jane", "Smyth"))
    john = add_member("John", "Smith")
    (twin_first, jane_first) = (start_paper([twin, john, jane]), start_paper([jane, john, twin]))
    twin_alone = start_paper([john, twin])
    expect byline(twin_alone) == "J. Smith and J. Smyth"

    expect merge("people", twin.id, jane.id).status() == 204
    expect byline(twin_first) == "Jane Smith and John Smith"
    expect byline(jane_first) == "Jane Smith and John Smith"
    expect byline(twin_alone) == "John Smith and Jane Smith"

    // She now leads her duplicate's paper, and its id stands for her.
    expect admin().get(twin_first).int_at("lead_id") == jane.id
    jane.set_authors(twin_first, [twin])
    expect byline(twin_first) == "J. Smith"
  })
}

test "an author who had both halves of a merged institution gets one mark and one credit" {
  with_server(() => {
    (ann, typo, jpl) = (add_member("Ann", "Lee"), add_institution("JLP"), add_institution("JPL"))
    ann.set_affiliations([typo, jpl])
    ann.set_grants([(typo, "J1"), (jpl, "J1")])
    expect merge("institutions", typo, jpl).status() == 204
    expect wording_of(start_paper([ann])) == Wording {
      authors: "A. Lee [1]",
      affiliations: ["[1] JPL"],
      funding: "This work was supported by JPL (J1 to A.L.).",
    }
  })
}

// The other tests read replies into the server's own records, so they'd miss a renamed field.
test "a paper's JSON has the fields that clients read" {
  with_server(() => {
    (ann, jpl) = (add_member("Ann", "Lee"), add_institution("JPL"))
    ann.set_affiliations([jpl])
    ann.set_grants([(jpl, "J1")])
    name = `{"given":"Ann","family":"Lee"}`
    institution = `{"id":1,"name":"JPL","address":""}`
    parts: List<Str> = [
      `{"id":1,"title":"Gravity","lead_id":1,"status":"draft","credits":{"authors":[`,
      `{"person_id":1,"name":NAME,"printed":{"byline":"A. Lee","in_funding":"A.L."},"marks":[1]}],`,
      `"affiliations":[{"number":1,"institution":INSTITUTION}],`,
      `"funding":[{"grant":{"funder":INSTITUTION,"award":"J1"},"holders":[1]}]},`,
      `"text":{"authors":"A. Lee [1]","affiliations":["[1] JPL"],`,
      `"funding":"This work was supported by JPL (J1 to A.L.)."},`,
      `"missing_confirmations":[{"id":1,"name":NAME}]}`,
    ]
    expect admin().get(start_paper([ann])).body
      == parts.join("").replace("NAME", name).replace("INSTITUTION", institution)
  })
}

fn next_after(query: Str) -> Text? {
  json.parse(admin().get("/papers?{query}").body).at("next").opt_text()
}

test "a page has up to 100 papers by rising id, and a `next` only if there are more" {
  set_time_limit(120s)
  with_server(() => {
    ann = add_member("Ann", "Lee")
    (hers, query) = (List.filled_by(100, _ => start_paper([ann])), "author={ann.id}")
    expect listed_papers(query) == hers and next_after(query) is none

    newest = start_paper([ann])
    expect listed_papers(query) == hers
    rest = "{query}&after={next_after(query) else panic("there's another page")}"
    expect listed_papers(rest) == [newest] and next_after(rest) is none
    expect admin().get("/papers?{query}&after=zz").status() == 400
  })
}

test "a paper has to match both filters, and an id that's nobody's matches none" {
  with_server(() => {
    (ann, bo, cy, _) = scenes.four_members()
    (confirmed, waiting) = (start_paper([ann, bo]), start_paper([ann, bo]))
    _ = (start_paper([ann, cy]), start_paper([cy, bo]))
    expect bo.confirm(confirmed) == 204

    expect listed_papers("author={ann.id}&awaiting={bo.id}") == [waiting]
    expect listed_papers("author=99") == [] and listed_papers("awaiting=99") == []
  })
}
