// Puts profiles together from the rows that profiles.stet reads. Each person and institution is
// looked up by id, so one id gives one value whatever those rows are.
import error
import sql { Row }
import ./appearances { are_first_appearances, first_appearances }
import ./lines { FilledLine, Line }
import ./team { Grant, Institution, InstitutionId, Name, PersonId, Profile }

// Merges have been followed, so every id but `asked_id` is a current one.
pub data PersonRow is Row { asked_id: PersonId, id: PersonId, name: Name, sort_as: Line }
pub data AffiliationRow is Row { person_id: PersonId, institution_id: InstitutionId }
pub data GrantRow is Row { person_id: PersonId, funder_id: InstitutionId, award: FilledLine }

// Each person's affiliations and grants are in their own order, and a merge may have made repeats.
pub data Rows {
  people: List<PersonRow>,
  affiliations: List<AffiliationRow>,
  grants: List<GrantRow>,
  institutions: List<Institution>,
}

pub fn Rows.profiles(self, ids: [PersonId]) -> List<Profile> {
  claim succeeds == every id in ids { @people.any(person => person.asked_id == id) }
  claim if succeeds { result.size == ids.size and team.are_consistent(result) }
  claim if succeeds {
    every at, profile in result {
      @people.any(person => person.asked_id == ids[at] and person.id == profile.id)
        and @describe(profile)
    }
  }

  profiles = @profiles_by_id()
  current_ids = Map.of(@people, person => (person.asked_id, person.id))
  ids.map(id => profiles[error.found(current_ids.get(id))])
}

fn Rows.profiles_by_id(self) -> Map<PersonId, Profile> {
  claim every person in @people { result.has(person.id) }
  claim every id, profile in result { profile.id == id and @describe(profile) }
  claim every _, one in result {
    one.affiliations.all_distinct(institution => institution.id)
      and every _, other in result { team.agree(one, other) }
  }

  institutions = Map.of(@institutions, institution => (institution.id, institution))
  affiliations = @affiliations.group_by(row => row.person_id)
  grants = @grants.group_by(row => row.person_id)

  var profiles = Map<PersonId, Profile>()
  for person in @people {
    invariant every id, profile in profiles {
      profile.id == id and @describe(profile) and draws_on(profile, institutions)
    }

    profiles[person.id] = Profile {
      id: person.id,
      name: person.name,
      sort_as: person.sort_as,
      affiliations: affiliations_of(affiliations.get(person.id) else [], institutions),
      grants: grants_of(grants.get(person.id) else [], institutions),
    }
  }

  profiles
}

type Directory = Map<InstitutionId, Institution>

fn affiliations_of(rows: [AffiliationRow], institutions: Directory) -> List<Institution> {
  proved require every id, institution in institutions { institution.id == id }
  claim are_affiliations(result, rows)
  claim every own in result { institutions.get(own.id) == own }

  first_appearances(rows.map(row => row.institution_id)).map(id => institutions[id])
}

fn grants_of(rows: [GrantRow], institutions: Directory) -> List<Grant> {
  proved require every id, institution in institutions { institution.id == id }
  claim are_grants(result, rows)
  claim every grant in result { institutions.get(grant.funder.id) == grant.funder }

  first_appearances(rows.map(row => (row.funder_id, row.award)))
    .map(((funder_id, award)) => Grant { funder: institutions[funder_id], award })
}

// Whether the profile has what the rows say of its person, and nothing of anyone else's.
pub spec fn Rows.describe(self, profile: Profile) -> Bool {
  opaque
  @people.any(person => {
    person.id == profile.id and person.name == profile.name and person.sort_as == profile.sort_as
  })
    and are_affiliations(
      profile.affiliations,
      @affiliations.filter(row => row.person_id == profile.id),
    )
    and are_grants(profile.grants, @grants.filter(row => row.person_id == profile.id))
    and (every own in profile.affiliations { @institutions.has(own) })
    and (every grant in profile.grants { @institutions.has(grant.funder) })
}

spec fn are_affiliations(own: [Institution], rows: [AffiliationRow]) -> Bool {
  are_first_appearances(own.map(institution => institution.id), rows.map(row => row.institution_id))
}

spec fn are_grants(own: [Grant], rows: [GrantRow]) -> Bool {
  are_first_appearances(
    own.map(grant => (grant.funder.id, grant.award)),
    rows.map(row => (row.funder_id, row.award)),
  )
}

spec fn draws_on(profile: Profile, institutions: Directory) -> Bool {
  (every own in profile.affiliations { institutions.get(own.id) == own })
    and every grant in profile.grants { institutions.get(grant.funder.id) == grant.funder }
}
