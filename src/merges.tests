import keys
import server/scenarios
import ./scenes { add_institution, add_member, admin, merge, with_server }

with scenarios
with Keys, keys.KeyChecks = scenes.test_keys()

test "a merged institution takes the earlier place in a profile, through any number of merges" {
  with_server(() => {
    ann = add_member("Ann", "Lee")
    (typo, long) = (add_institution("JLP"), add_institution("Jet Propulsion Lab"))
    (gfz, jpl) = (add_institution("GFZ"), add_institution("JPL"))
    ann.set_affiliations([typo, gfz, jpl])
    ann.set_grants([(typo, "A"), (jpl, "B"), (long, "A")])

    expect merge("institutions", typo, long).status() == 204
    expect merge("institutions", long, jpl).status() == 204
    expect ann.profile().affiliations.map(institution => institution.name) == ["JPL", "GFZ"]
    expect ann.profile().grants.map(grant => "{grant.funder.name} {grant.award}")
      == ["JPL A", "JPL B"]
    expect admin().get("/institutions").int_at("items.size") == 2
  })
}

test "a merged person keeps both profiles' lists, and only the kept name and token" {
  with_server(() => {
    (ann, twin) = (add_member("Ann", "Lee"), add_member("A.", "Li"))
    (jpl, gfz) = (add_institution("JPL"), add_institution("GFZ"))
    ann.set_affiliations([gfz])
    twin.set_affiliations([jpl, gfz])
    ann.set_grants([(gfz, "B")])
    twin.set_grants([(jpl, "A"), (gfz, "B")])

    expect merge("people", twin.id, ann.id).status() == 204
    expect ann.profile().name.family == "Lee" and twin.profile() == ann.profile()
    expect ann.profile().affiliations.map(institution => institution.name) == ["GFZ", "JPL"]
    expect ann.profile().grants.map(grant => grant.award) == ["B", "A"]
    expect ann.client.get("/people").int_at("items.size") == 1
    expect twin.client.get("/people").status() == 401

    expect ann.client.put("/people/{twin.id}/grants", scenes.grants_json([])).status() == 204
    expect ann.profile().grants == []
  })
}

test "a merge needs the administrator, and two different rows that are both current" {
  kind = each("people", "institutions")
  with_server(() => {
    members = ["A", "B", "C"].map(name => add_member("", name))
    for name in ["A", "B", "C"] { _ = add_institution(name) }

    expect members[0].client.post("/{kind}/2/merge", `{"into":1}`).status() == 403
    expect merge(kind, 1, 1).status() == 400
    expect merge(kind, 1, 99).status() == 404 and merge(kind, 99, 1).status() == 404
    expect merge(kind, 1, 2).status() == 204
    expect merge(kind, 1, 3).status() == 409 and merge(kind, 3, 1).status() == 409
  })
}

test "a duplicate's id doesn't stand for the kept one in a new token or an institution's edit" {
  with_server(() => {
    (ann, twin) = (add_member("Ann", "Lee"), add_member("A.", "Li"))
    expect merge("people", twin.id, ann.id).status() == 204
    expect admin().post("/people/{twin.id}/token", "").status() == 404
    expect ann.client.get("/people").status() == 200

    (jpl, typo) = (add_institution("JPL"), add_institution("JLP"))
    expect merge("institutions", typo, jpl).status() == 204
    expect admin().put("/institutions/{typo}", `{"name":"Caltech"}`).status() == 404
  })
}

test "a merge that would overfill a profile is refused, and drops nothing" {
  with_server(() => {
    (ann, twin, nasa) = (add_member("Ann", "Lee"), add_member("A.", "Li"), add_institution("NASA"))
    awards = List.filled_by(20, at => "N{at}")
    ann.set_grants(awards.map(award => (nasa, award[..])))
    twin.set_affiliations([nasa])
    twin.set_grants([(nasa, "one more")])
    before = (ann.profile(), twin.profile())

    expect merge("people", twin.id, ann.id).text_at("code") == "too_many"
    expect (ann.profile(), twin.profile()) == before
  })
}

test "a merge that would give too many affiliations goes through once the extra one is merged" {
  with_server(() => {
    (ann, twin) = (add_member("Ann", "Lee"), add_member("A.", "Li"))
    ids = List.filled_by(21, at => add_institution("Institute {at}"))
    ann.set_affiliations(ids[..20])
    twin.set_affiliations(ids[20..])

    refusal = merge("people", twin.id, ann.id)
    expect refusal.status() == 400 and refusal.text_at("code") == "too_many"
    expect twin.client.get("/people").status() == 200

    expect merge("institutions", ids[20], ids[0]).status() == 204
    expect merge("people", twin.id, ann.id).status() == 204
    expect ann.profile().affiliations.map(institution => Int(institution.id)) == ids[..20]
  })
}
