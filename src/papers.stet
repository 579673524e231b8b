// The routes that read papers.
import error
import format
import json { Json }
import sql { Row }
import server/db { Page, Tx }
import server/http
import server/owned
import server/row
import server/verbs { Verbs }
import ./access { Insider }
import ./confirmations
import ./credits { Credits }
import ./drafts
import ./request_limits
import ./submissions
import ./team { PaperId, Person, PersonId }
import ./wording { Wording }

pub fn add_routes(edit router: http.Router<access.Bearer>) {
  router.read("GET /papers", list)
  router.with(request_limits.whole_credits, group => group.query("GET /papers/:id", show))
}

type Status = draft | submitted
Status is Json
Status is Row

data Summary is Json, Row {
  id: PaperId,
  title: Text,
  lead_id: PersonId,
  status: Status,
  submitted_at: Moment?,
}

fn summaries() -> sql.Rows<Summary> {
  """
    select paper.id, title, person.current_id as lead_id, submitted_at,
      case when submitted_at is null then 'draft' else 'submitted' end as status
    from {access.papers()}
    join {access.people()} on person.id = paper.lead_id
    left join {access.submissions()} on submission.paper_id = paper.id
    """
}

// `awaiting` picks the papers that still need that person's confirmation.
data Filter is http.Query { author: PersonId? = none, awaiting: PersonId? = none }

fn list(_: Insider, filter: Filter, paging: owned.Wanted<100>) -> Page<Summary> {
  var rows = summaries()
  if filter.author is some(person) {
    rows = rows.where("id in (select paper_id from {listing(person)})")
  }

  if filter.awaiting is some(person) {
    rows = rows
      .where("id in (select paper_id from {listing(person)})")
      .where("id not in (select paper_id from {confirmed_by(person)})")
  }

  db.page<Summary>(rows, "id", paging.page())
}

fn listing(person: PersonId) -> sql.Rows<access.Authorships> {
  access.authorships().where("person_id in (select id from {with_duplicates(person)})")
}

fn confirmed_by(person: PersonId) -> sql.Rows<access.Confirmations> {
  access.confirmations().where("person_id in (select id from {with_duplicates(person)})")
}

fn with_duplicates(person: PersonId) -> sql.Rows<access.People> {
  access.people().where(
    "current_id = (select asked.current_id from {access.people()} asked where asked.id = {person})"
  )
}

data Paper is Json {
  summary: format.Flat<Summary>,
  credits: Credits,
  alphabetical_from: Int?,
  text: Wording,
  missing_confirmations: List<Person>,
}

fn show(_: Insider, edit tx: Tx, id: PaperId) -> Paper {
  claim if succeeds {
    last find_summary(_, id) returned summary
      and result.summary == format.Flat(summary)
      and match summary.status {
        :submitted => last submissions.submitted_lineup(_, id) returned some(stored)
          and result.credits == stored.credits
          and result.alphabetical_from == stored.alphabetical_from
          and result.text == wording.of(result.credits, stored.mark_style)
          and result.missing_confirmations.is_empty()
        :draft => last drafts.rebuild_lineup(_, id) returned rebuilt
          and result.credits == rebuilt.credits
          and result.alphabetical_from == rebuilt.alphabetical_from
          and result.text == wording.of(result.credits, rebuilt.mark_style)
          and last confirmations.load(_, id) returned confirmed
          and result.missing_confirmations == confirmations.missing(rebuilt.credits, confirmed)
      }
  }

  summary = find_summary(edit tx, id)
  (shown, missing_confirmations) = match summary.status {
    :submitted => (row.required(submissions.submitted_lineup(edit tx, id)), List<Person>())
    :draft => {
      rebuilt = drafts.rebuild_lineup(edit tx, id)
      missing = confirmations.missing(rebuilt.credits, confirmations.load(edit tx, id))
      (rebuilt, missing)
    }
  }

  Paper {
    summary: format.Flat(summary),
    text: wording.of(shown.credits, shown.mark_style),
    credits: shown.credits,
    alphabetical_from: shown.alphabetical_from,
    missing_confirmations,
  }
}

fn find_summary(edit tx: Tx, id: PaperId) -> Summary {
  error.found(tx.find<Summary>(summaries(), id))
}
