// Each member's affiliations and grants.
import error
import json { Json }
import sql { Row }
import server/db { Tx }
import server/http
import server/verbs { Verbs }
import ./access { Insider, ProfileEditor }
import ./appearances { first_appearances }
import ./current_ids { CurrentIds }
import ./lines { FilledLine }
import ./profile_rows { AffiliationRow, GrantRow, PersonRow }
import ./team { Institution, InstitutionId, PersonId, Profile }

const max_affiliations = 20
const max_grants = 20

pub fn add_routes(edit router: http.Router<access.Bearer>) {
  router.query("GET /people/:id", show)
  router.change("PUT /people/:id/affiliations", set_affiliations)
  router.change("PUT /people/:id/grants", set_grants)
}

// ## Reading

fn show(_: Insider, edit tx: Tx, id: PersonId) -> Profile { load(edit tx, [id])[0] }

// Returns a profile for each id, in the same order, with every merge followed. It fails with 404 if
// an id is nobody's.
pub fn load(edit tx: Tx, ids: [PersonId]) -> List<Profile> {
  claim if succeeds { team.are_consistent(result) }
  claim if succeeds {
    last read_rows(_, ids) returned rows and result == rows.profiles(ids)
  }

  read_rows(edit tx, ids).profiles(ids)
}

fn read_rows(edit tx: Tx, ids: [PersonId]) -> profile_rows.Rows {
  people = tx.all<PersonRow>("""
    select asked.id as asked_id, kept.id, kept.given, kept.family, kept.sort_as
    from {access.people()} asked
    join {access.people()} kept on kept.id = asked.current_id
    where asked.id = any({ids})
    """)
  kept_ids = people.map(person => person.id)
  affiliations = tx.all<AffiliationRow>("""
    select person_id, institution.current_id as institution_id
    from {access.affiliations()} join {access.institutions()} on institution.id = institution_id
    where person_id = any({kept_ids}) order by position
    """)
  grants = tx.all<GrantRow>("""
    select person_id, institution.current_id as funder_id, award
    from {access.grants()} join {access.institutions()} on institution.id = funder_id
    where person_id = any({kept_ids}) order by position
    """)
  named = affiliations.map(row => row.institution_id) + grants.map(row => row.funder_id)
  institutions = tx.all<Institution>(
    "select id, name, address from {access.institutions()} where id = any({named})"
  )

  profile_rows.Rows { people, affiliations, grants, institutions }
}

// ## Writing

data NewAffiliations is Json { institution_ids: List<InstitutionId> }

fn set_affiliations(editor: ProfileEditor, edit tx: Tx, new: NewAffiliations) {
  current = known_institutions(edit tx, new.institution_ids)
  store_affiliations(editor, edit tx, new.institution_ids.map(id => current.of(id)))
}

data NewGrant is Json { funder_id: InstitutionId, award: FilledLine }
data NewGrants is Json { grants: List<NewGrant> }

fn set_grants(editor: ProfileEditor, edit tx: Tx, new: NewGrants) {
  current = known_institutions(edit tx, new.grants.map(grant => grant.funder_id))
  store_grants(editor, edit tx, new.grants.map(grant => (current.of(grant.funder_id), grant.award)))
}

fn known_institutions(edit tx: Tx, sent: [InstitutionId]) -> CurrentIds<InstitutionId> {
  current = current_ids.of_institutions(edit tx, sent)
  error.check(current.are_all_known, "There's no such institution.", code: "unknown_institution")
  current
}

// Adds a duplicate's affiliations and grants after the person's own.
pub fn absorb(editor: ProfileEditor, edit tx: Tx, duplicate: PersonId) {
  both = load(edit tx, [editor.person, duplicate])
  affiliations = both.flat_map(profile => profile.affiliations)
  grants = both.flat_map(profile => profile.grants)
  store_affiliations(editor, edit tx, affiliations.map(institution => institution.id))
  store_grants(editor, edit tx, grants.map(grant => (grant.funder.id, grant.award)))
}

data StoredAffiliation is Row { person_id: PersonId, position: Int, institution_id: InstitutionId }

// The ids have to be current ones, so that a repeat counts once toward the limit.
fn store_affiliations(editor: ProfileEditor, edit tx: Tx, listed: [InstitutionId]) {
  ids = first_appearances(listed)
  error.check(
    ids.size <= max_affiliations,
    "A person may have up to {max_affiliations} affiliations.",
    code: "too_many",
  )

  rows = access.affiliations_to_edit(editor)
  tx.execute("delete from {rows}")
  for position, institution_id in ids {
    tx.insert(rows, StoredAffiliation { person_id: editor.person, position, institution_id })
  }
}

data StoredGrant is Row {
  person_id: PersonId,
  position: Int,
  funder_id: InstitutionId,
  award: FilledLine,
}

// Each is a funder's current id and an award number.
fn store_grants(editor: ProfileEditor, edit tx: Tx, listed: [(InstitutionId, FilledLine)]) {
  grants = first_appearances(listed)
  error.check(
    grants.size <= max_grants,
    "A person may have up to {max_grants} grants.",
    code: "too_many",
  )

  rows = access.grants_to_edit(editor)
  tx.execute("delete from {rows}")
  for position, (funder_id, award) in grants {
    tx.insert(rows, StoredGrant { person_id: editor.person, position, funder_id, award })
  }
}
