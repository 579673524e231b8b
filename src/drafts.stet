// A paper until it's submitted: its title, its lead and its author list. Its credits are rebuilt
// for each request and never stored, so no edit or merge can leave them stale.
import error
import json { Json }
import sql { Row }
import server/db { Tx }
import server/http { Created }
import server/row
import server/verbs { Verbs }
import ./access { Administrator, Lead, Member }
import ./author_lists { AuthorList }
import ./confirmations
import ./current_ids
import ./lines { Title }
import ./lineups { Lineup }
import ./profiles
import ./team { PaperId, PersonId }

const max_authors = 500

pub fn add_routes(edit router: http.Router<access.Bearer>) {
  router.change("POST /papers", start)
  router.change("PUT /papers/:id/title", set_title)
  router.change("PUT /papers/:id/authors", set_authors)
  router.change("PUT /papers/:id/lead", set_lead)
}

data NewTitle is Json { title: Title }
data Added is Json { id: PaperId }

fn start(member: Member, edit tx: Tx, new: NewTitle) -> Created<Added> {
  lead = access.add_paper(member, edit tx, new.title)
  replace_authors(lead, edit tx, AuthorList(placed: [member.id], alphabetical: []))
  Created(Added { id: lead.paper })
}

fn set_title(lead: Lead, edit tx: Tx, new: NewTitle) {
  draft = access.paper_to_edit(lead, edit tx)
  if row.required(tx.one<Text>("select title from {draft}")) == new.title { return }

  access.end_confirmations(lead, edit tx, keeping: [])
  tx.must_change("update {draft} set title = {new.title}")
}

data NewLead is Json { person_id: PersonId }

fn set_lead(admin: Administrator, edit tx: Tx, id: PaperId, new: NewLead) {
  draft = access.draft_to_manage(admin, edit tx, id)

  // An unknown id isn't an author's, and is refused as that.
  person = current_ids.of_people(edit tx, [new.person_id]).of(new.person_id)
  check_lead_is_listed(access.is_author(edit tx, id, person))
  tx.must_change("update {draft} set lead_id = {person}")
}

fn check_lead_is_listed(is_listed: Bool) {
  error.check(is_listed, "The lead has to be an author.", code: "lead_not_listed")
}

// ## The author list

data NewAuthors is Json { person_ids: List<PersonId>, alphabetical_ids: List<PersonId> = [] }

fn set_authors(lead: Lead, edit tx: Tx, new: NewAuthors) {
  current = current_ids.of_people(edit tx, new.person_ids + new.alphabetical_ids)
  authors = AuthorList(
    placed: new.person_ids.map(id => current.of(id)),
    alphabetical: new.alphabetical_ids.map(id => current.of(id)),
  )

  // Unknown ids count toward the limit, so a list that's too long is refused as that first.
  error.check(
    authors.everyone().size <= max_authors,
    "A paper may have up to {max_authors} authors.",
    code: "too_many",
  )
  error.check(current.are_all_known, "There's no such person.", code: "unknown_person")
  check_lead_is_listed(authors.has(lead.id))

  replace_authors(lead, edit tx, authors)
}

fn replace_authors(lead: Lead, edit tx: Tx, authors: AuthorList) {
  // The new list is compared with the one that it replaces.
  claim before listed_authors(_, _) { store_authors never called }
  claim before access.end_confirmations(by, _, keeping) {
    by.paper == lead.paper
      and last listed_authors(_, lead.paper) returned listed
      and keeping == confirmations.not_overtaken(listed, authors)
  }

  claim if succeeds {
    store_authors(authors: authors) returned _ and access.end_confirmations returned _
  }

  previous = listed_authors(edit tx, lead.paper)
  store_authors(lead, edit tx, authors)
  access.end_confirmations(lead, edit tx, keeping: confirmations.not_overtaken(previous, authors))
}

data Authorship is Row {
  paper_id: PaperId,
  position: Int,
  person_id: PersonId,
  is_alphabetical: Bool,
}

fn store_authors(lead: Lead, edit tx: Tx, authors: AuthorList) {
  ids = authors.everyone()
  rows = access.authorships_to_edit(lead, edit tx)
  tx.execute("delete from {rows}")
  _ = tx.insert_all(rows, List.filled_by(ids.size, position => {
    is_alphabetical = position >= authors.placed.size
    Authorship { paper_id: lead.paper, position, person_id: ids[position], is_alphabetical }
  }))
}

data Listed is Row { id: PersonId, is_alphabetical: Bool }

// Follows merges, so every id is a current one.
fn listed_authors(edit tx: Tx, id: PaperId) -> AuthorList {
  rows = tx.all<Listed>("""
    select person.current_id as id, is_alphabetical from {access.authorships()}
    join {access.people()} on person.id = person_id where paper_id = {id} order by position
    """)
  AuthorList(
    placed: rows.filter(author => not author.is_alphabetical).map(author => author.id),
    alphabetical: rows.filter(author => author.is_alphabetical).map(author => author.id),
  )
}

pub fn rebuild_lineup(edit tx: Tx, id: PaperId) -> Lineup {
  claim if succeeds {
    last listed_authors(_, id) returned listed
      and last profiles.load(_, listed.everyone()) returned people
      and result == lineups.build(people[..listed.placed.size], people[listed.placed.size..])
  }

  listed = listed_authors(edit tx, id)
  people = profiles.load(edit tx, listed.everyone())
  lineups.build(people[..listed.placed.size], people[listed.placed.size..])
}
