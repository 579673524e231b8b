// The routes that read papers. A draft's credits are rebuilt for each request and never stored, so
// no edit or merge can leave them stale.
import error
import format
import json { Json }
import sql { Row }
import server/db { Page, Tx }
import server/http { SignedIn }
import server/owned
import server/verbs { Verbs }
import ./access
import ./credits { Credits }
import ./profiles
import ./team { PaperId, PersonId }
import ./wording { Wording }

pub fn add_routes(edit router: http.Router<Text>) {
  router.read("GET /papers", list)
  router.query("GET /papers/:id", show)
}

data Summary is Json, Row { id: PaperId, title: Text, lead_id: PersonId }

fn summaries() -> sql.Rows<Summary> {
  """
    select paper.id, title, person.current_id as lead_id
    from {access.papers()} join {access.people()} on person.id = paper.lead_id
    """
}

fn list(_: SignedIn<Text>, paging: owned.Wanted<100>) -> Page<Summary> {
  db.page<Summary>(summaries(), "id", paging.page())
}

data Paper is Json { summary: format.Flat<Summary>, credits: Credits, text: Wording }

fn show(_: SignedIn<Text>, edit tx: Tx, id: PaperId) -> Paper {
  summary = error.found(tx.find<Summary>(summaries(), id))
  shown = rebuild_credits(edit tx, id)
  Paper { summary: format.Flat(summary), text: wording.of(shown), credits: shown }
}

fn rebuild_credits(edit tx: Tx, id: PaperId) -> Credits {
  listed = tx.all<PersonId>(
    "select person_id from {access.authorships()} where paper_id = {id} order by position"
  )
  credits.build(profiles.load(edit tx, listed))
}
