// What the service knows about the team, as plain values.
import json { Json }
import sql { Row }
import ./lines { FilledLine, Line }

pub type PersonId = distinct Int
pub PersonId is Json
pub PersonId is Row

// Someone who has a single name leaves `given` empty. A request gives a SentName, which is
// stricter.
pub data Name is Json, Row { given: Line, family: FilledLine }

pub data Person is Json, Row { id: PersonId, name: Name }

pub type InstitutionId = distinct Int
pub InstitutionId is Json
pub InstitutionId is Row

// An institution may employ people, fund them, or both.
pub data Institution is Json, Row { id: InstitutionId, name: Text, address: Text }

// Two people hold the same grant if they give the same funder and award number.
pub data Grant is Json { funder: Institution, award: FilledLine }

// Both lists are in the order that the member chose. Unless it's empty, `sort_as` replaces the
// family name in sorting.
pub data Profile is Json {
  id: PersonId,
  name: Name,
  sort_as: Line = "",
  affiliations: List<Institution> = [],
  grants: List<Grant> = [],
}

// Whether one id gives one value in all of these, and nobody has an institution twice.
pub spec fn are_consistent(profiles: [Profile]) -> Bool {
  every one in profiles {
    one.affiliations.all_distinct(institution => institution.id)
      and every other in profiles { agree(one, other) }
  }
}

pub spec fn agree(one: Profile, other: Profile) -> Bool {
  (one.id != other.id or one == other)
    and (every a in one.affiliations {
      every b in other.affiliations { a.id != b.id or a == b }
    })
    and every a in one.grants {
      every b in other.grants { a.funder.id != b.funder.id or a.funder == b.funder }
    }
}

pub type PaperId = distinct Int
pub PaperId is Json
pub PaperId is Row
