// What the service knows about the team, as plain values.
import json { Json }
import sql { Row }
import ./lines { FilledLine, Line }

pub type PersonId = distinct Int
pub PersonId is Json
pub PersonId is Row

// Someone who has a single name leaves `given` empty.
pub data Name is Json, Row { given: Line, family: FilledLine }

pub data Person is Json, Row { id: PersonId, name: Name }

pub type InstitutionId = distinct Int
pub InstitutionId is Json
pub InstitutionId is Row

// An institution may employ people, fund them, or both.
pub data Institution is Json, Row { id: InstitutionId, name: Text, address: Text }

// Two people hold the same grant if they give the same funder and award number.
pub data Grant is Json { funder: Institution, award: FilledLine }

// Both lists are in the order that the member chose.
pub data Profile is Json {
  id: PersonId,
  name: Name,
  affiliations: List<Institution> = [],
  grants: List<Grant> = [],
}

pub type PaperId = distinct Int
pub PaperId is Json
pub PaperId is Row
