import keys
import server/scenarios
import ./scenes { add_institution, add_member, admin, with_server }

with scenarios
with Keys, keys.KeyChecks = scenes.test_keys()

test "a member's lists keep their order, lose their repeats, and leave other members' alone" {
  with_server(() => {
    (ann, bo) = (add_member("Ann", "Lee"), add_member("Bo", "Kim"))
    (jpl, gfz) = (add_institution("JPL"), add_institution("GFZ"))
    ann.set_affiliations([jpl])
    ann.set_affiliations([gfz, jpl, gfz])
    ann.set_grants([(gfz, "B"), (jpl, "A"), (gfz, "B")])
    bo.set_affiliations([])
    bo.set_grants([])

    expect ann.profile().affiliations.map(institution => institution.name) == ["GFZ", "JPL"]
    expect ann.profile().grants.map(grant => "{grant.funder.name} {grant.award}")
      == ["GFZ B", "JPL A"]
    expect admin().get("/people/99").status() == 404
  })
}

test "a list that's refused changes nothing" {
  with_server(() => {
    (ann, bo) = (add_member("Ann", "Lee"), add_member("Bo", "Kim"))
    ids = List.filled_by(21, at => add_institution("Institute {at}"))
    grants = ids.map(id => (id, "A"))
    ann.set_affiliations(ids[..20])
    ann.set_grants(grants[..20])
    before = ann.profile()

    path = "/people/{ann.id}"
    expect bo.client.put("{path}/affiliations", scenes.affiliations_json([])).status() == 403
    expect bo.client.put("{path}/grants", scenes.grants_json([])).status() == 403
    expect ann.client.put("{path}/affiliations", scenes.affiliations_json(ids)).text_at("code")
      == "too_many"
    expect ann.client.put("{path}/grants", scenes.grants_json(grants)).text_at("code") == "too_many"
    expect ann.client.put("{path}/affiliations", scenes.affiliations_json([99])).status() == 400
    expect ann.client.put("{path}/grants", scenes.grants_json([(99, "A")])).status() == 400

    // Unlike in an author list, an unknown id is refused before the list's length is.
    refusal = ann.client.put("{path}/affiliations", scenes.affiliations_json(ids + [99]))
    expect refusal.text_at("code") == "unknown_institution"
    expect ann.profile() == before
  })
}

test "a merged institution counts once toward a limit, even if both of its ids are sent" {
  with_server(() => {
    ann = add_member("Ann", "Lee")
    ids = List.filled_by(21, at => add_institution("Institute {at}"))
    expect scenes.merge("institutions", ids[20], ids[0]).status() == 204
    ann.set_affiliations(ids)
    ann.set_grants(ids.map(id => (id, "A")))
    expect ann.profile().affiliations.map(institution => Int(institution.id)) == ids[..20]
    expect ann.profile().grants.map(grant => Int(grant.funder.id)) == ids[..20]
  })
}
