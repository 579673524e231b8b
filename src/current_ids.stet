// Traces the ids that a request sends, any of which may be a merged duplicate's, to the kept ones.
import sql { Row }
import server/db { Tx }
import ./access
import ./team { InstitutionId, PersonId }

pub type CurrentIds<Id: Key + Plain> { known: Map<Id, Id>, pub readonly are_all_known: Bool }

// An unknown id stands for itself, so each route chooses when and how to refuse it.
pub fn CurrentIds.of(self, sent: Id) -> Id { @known.get(sent) else sent }

pub fn of_people(edit tx: Tx, sent: [PersonId]) -> CurrentIds<PersonId> {
  rows =
    tx.all<access.PersonKey>("select id, current_id from {access.people()} where id = any({sent})")
  CurrentIds(sent, Map.of(rows, key => (key.id, key.current_id)))
}

data InstitutionKey is Row { id: InstitutionId, current_id: InstitutionId }

pub fn of_institutions(edit tx: Tx, sent: [InstitutionId]) -> CurrentIds<InstitutionId> {
  rows = tx.all<InstitutionKey>(
    "select id, current_id from {access.institutions()} where id = any({sent})"
  )
  CurrentIds(sent, Map.of(rows, key => (key.id, key.current_id)))
}

fn CurrentIds.new(sent: [Id], take known: Map<Id, Id>) -> CurrentIds<Id> {
  CurrentIds { are_all_known: sent.all(id => known.has(id)), known }
}
