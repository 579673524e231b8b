// The routes that read papers. A draft's credits are rebuilt for each request and never stored, so
// no edit or merge can leave them stale.
import error
import format
import json { Json }
import sql { Row }
import server/db { Page, Tx }
import server/http
import server/owned
import server/row
import server/verbs { Verbs }
import ./access { Insider }
import ./author_lists { AuthorList }
import ./confirmations
import ./credits { Credits }
import ./lineups { Lineup }
import ./profiles
import ./team { PaperId, Person, PersonId }
import ./wording { MarkStyle, Wording }

pub const max_build_time = 10s

// For the routes that handle a paper's whole credits, which can be tens of megabytes.
pub const whole_credits = http.Options { cpu: max_build_time, memory: 1 << 30 }

pub fn add_routes(edit router: http.Router<access.Bearer>) {
  router.read("GET /papers", list)
  router.with(whole_credits, group => group.query("GET /papers/:id", show))
}

type Status = draft | submitted
Status is Json
Status is Row

data Summary is Json, Row {
  id: PaperId,
  title: Text,
  lead_id: PersonId,
  status: Status,
  submitted_at: Moment?,
}

fn summaries() -> sql.Rows<Summary> {
  """
    select paper.id, title, person.current_id as lead_id, submitted_at,
      case when submitted_at is null then 'draft' else 'submitted' end as status
    from {access.papers()}
    join {access.people()} on person.id = paper.lead_id
    left join {access.submissions()} on submission.paper_id = paper.id
    """
}

// `awaiting` picks the papers that still need that person's confirmation.
data Filter is http.Query { author: PersonId? = none, awaiting: PersonId? = none }

fn list(_: Insider, filter: Filter, paging: owned.Wanted<100>) -> Page<Summary> {
  var rows = summaries()
  if filter.author is some(person) {
    rows = rows.where("id in (select paper_id from {listing(person)})")
  }

  if filter.awaiting is some(person) {
    rows = rows
      .where("id in (select paper_id from {listing(person)})")
      .where("id not in (select paper_id from {confirmed_by(person)})")
  }

  db.page<Summary>(rows, "id", paging.page())
}

fn listing(person: PersonId) -> sql.Rows<access.Authorships> {
  access.authorships().where("person_id in (select id from {with_duplicates(person)})")
}

fn confirmed_by(person: PersonId) -> sql.Rows<access.Confirmations> {
  access.confirmations().where("person_id in (select id from {with_duplicates(person)})")
}

fn with_duplicates(person: PersonId) -> sql.Rows<access.People> {
  access.people().where(
    "current_id = (select asked.current_id from {access.people()} asked where asked.id = {person})"
  )
}

data Paper is Json {
  summary: format.Flat<Summary>,
  credits: Credits,
  alphabetical_from: Int?,
  text: Wording,
  missing_confirmations: List<Person>,
}

fn show(_: Insider, edit tx: Tx, id: PaperId) -> Paper {
  claim if succeeds {
    last find_summary(_, id) returned summary
      and result.summary == format.Flat(summary)
      and match summary.status {
        :submitted => last submitted_lineup(_, id) returned some(stored)
          and result.credits == stored.credits
          and result.alphabetical_from == stored.alphabetical_from
          and result.text == wording.of(result.credits, stored.mark_style)
          and result.missing_confirmations.is_empty()
        :draft => last rebuild_lineup(_, id) returned rebuilt
          and result.credits == rebuilt.credits
          and result.alphabetical_from == rebuilt.alphabetical_from
          and result.text == wording.of(result.credits, rebuilt.mark_style)
          and last confirmations.load(_, id) returned confirmed
          and result.missing_confirmations == confirmations.missing(rebuilt.credits, confirmed)
      }
  }

  summary = find_summary(edit tx, id)
  (shown, missing_confirmations) = match summary.status {
    :submitted => (row.required(submitted_lineup(edit tx, id)), List<Person>())
    :draft => {
      rebuilt = rebuild_lineup(edit tx, id)
      missing = confirmations.missing(rebuilt.credits, confirmations.load(edit tx, id))
      (rebuilt, missing)
    }
  }

  Paper {
    summary: format.Flat(summary),
    text: wording.of(shown.credits, shown.mark_style),
    credits: shown.credits,
    alphabetical_from: shown.alphabetical_from,
    missing_confirmations,
  }
}

fn find_summary(edit tx: Tx, id: PaperId) -> Summary {
  error.found(tx.find<Summary>(summaries(), id))
}

data Submission is Row {
  credits: json.AsText<Credits>,
  alphabetical_from: Int?,
  mark_style: MarkStyle,
}

pub fn submitted_lineup(edit tx: Tx, id: PaperId) -> Lineup? {
  stored = try tx.one<Submission>("""
    select credits, alphabetical_from, mark_style from {access.submissions()} where paper_id = {id}
    """)
  Lineup {
    credits: stored.credits.value,
    alphabetical_from: stored.alphabetical_from,
    mark_style: stored.mark_style,
  }
}

pub fn rebuild_lineup(edit tx: Tx, id: PaperId) -> Lineup {
  claim if succeeds {
    last listed_authors(_, id) returned listed
      and last profiles.load(_, listed.everyone()) returned people
      and result == lineups.build(people[..listed.placed.size], people[listed.placed.size..])
  }

  listed = listed_authors(edit tx, id)
  people = profiles.load(edit tx, listed.everyone())
  lineups.build(people[..listed.placed.size], people[listed.placed.size..])
}

data Listed is Row { id: PersonId, is_alphabetical: Bool }

// Follows merges, so every id is a current one.
pub fn listed_authors(edit tx: Tx, id: PaperId) -> AuthorList {
  rows = tx.all<Listed>("""
    select person.current_id as id, is_alphabetical from {access.authorships()}
    join {access.people()} on person.id = person_id where paper_id = {id} order by position
    """)
  AuthorList(
    placed: rows.filter(author => not author.is_alphabetical).map(author => author.id),
    alphabetical: rows.filter(author => author.is_alphabetical).map(author => author.id),
  )
}
