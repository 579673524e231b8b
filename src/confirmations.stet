// Each author confirms that a paper may carry their name, under its title and in their place.
import server/db { Tx }
import server/http
import server/verbs { Verbs }
import ./access { Author }
import ./appearances { position_in }
import ./author_lists { AuthorList }
import ./credits { Credits }
import ./team { PaperId, Person, PersonId }

pub fn add_routes(edit router: http.Router<access.Bearer>) {
  router.change("PUT /papers/:id/confirmation", confirm)
  router.change("DELETE /papers/:id/confirmation", withdraw)
}

fn confirm(author: Author, edit tx: Tx) {
  rows = access.own_confirmations(author, edit tx)
  tx.execute("""
    insert into {rows} (paper_id, person_id)
    values ({author.paper}, {author.id}) on conflict (paper_id, person_id) do nothing
    """)
}

fn withdraw(author: Author, edit tx: Tx) {
  rows = access.own_confirmations(author, edit tx)
  tx.execute("delete from {rows}")
}

// A merged person has confirmed if they did so under any of their ids.
pub fn load(edit tx: Tx, paper: PaperId) -> List<PersonId> {
  tx.all<PersonId>("""
    select person.current_id from {access.confirmations()}
    join {access.people()} on person.id = person_id where paper_id = {paper}
    """)
}

pub fn missing(paper: Credits, confirmed: [PersonId]) -> List<Person> {
  claim result.is_empty() == every author in paper.authors { confirmed.has(author.person_id) }
  claim every id: PersonId {
    result.any(person => person.id == id)
      == (paper.authors.any(author => author.person_id == id) and not confirmed.has(id))
  }

  // They have the author list's order and names, and nobody is asked twice.
  claim result == yet_to_confirm(paper.authors, confirmed)
  claim if paper.authors.all_distinct(author => author.person_id) {
    result.all_distinct(person => person.id)
  }

  var people = List<Person>()
  for at, author in paper.authors {
    invariant people == yet_to_confirm(paper.authors[..at], confirmed)

    if not confirmed.has(author.person_id) {
      people.push(Person { id: author.person_id, name: author.name })
    }
  }

  people
}

spec fn yet_to_confirm(authors: [credits.Author], confirmed: [PersonId]) -> [Person] {
  authors
    .map(author => Person { id: author.person_id, name: author.name })
    .filter(person => not confirmed.has(person.id))
}

// Returns the authors whose confirmations outlast a new author list.
pub fn not_overtaken(previous: AuthorList, next: AuthorList) -> List<PersonId> {
  claim every id: PersonId { result.has(id) == keeps_place(previous, next, id) }

  // Nobody is held to a place further down the list than the one they had.
  claim every id in result { rank(next, id) <= rank(previous, id) } by {
    is_no_further_down(previous, next, id)
  }

  // Adding or removing alphabetical authors ends nobody else's confirmation.
  claim if next.placed == previous.placed {
    every id: PersonId { result.has(id) == (previous.has(id) and next.has(id)) }
  }

  // `furthest` is the furthest down that anyone so far used to be.
  var kept = List<PersonId>(), furthest = -1
  for at, id in next.placed {
    invariant every ahead in next.placed[..at] { rank(previous, ahead) <= furthest }
    invariant furthest == -1 or any ahead in next.placed[..at] { rank(previous, ahead) == furthest }
    invariant every other: PersonId {
      kept.has(other) == (rank(next, other) < at and keeps_place(previous, next, other))
    }

    was_at = previous.placed.find(id) else previous.placed.size
    if was_at > furthest {
      if previous.has(id) { kept.push(id) }
      furthest = was_at
    }
  }

  // Someone who is newly placed overtakes the whole alphabetical group.
  if furthest == previous.placed.size { return kept }
  kept + next.alphabetical.filter(id => previous.alphabetical.has(id))
}

// Whether they're on both lists, are still placed if they were, and everyone who's now ahead of
// them already was.
spec fn keeps_place(previous: AuthorList, next: AuthorList, id: PersonId) -> Bool {
  previous.has(id)
    and next.has(id)
    and (next.placed.has(id) or not previous.placed.has(id))
    and every ahead in next.placed[..rank(next, id)] { rank(previous, ahead) < rank(previous, id) }
}

// Everyone who isn't placed ties for last.
spec fn rank(list: AuthorList, id: PersonId) -> Int { position_in(list.placed, id) }

proof fn is_no_further_down(previous: AuthorList, next: AuthorList, id: PersonId) {
  require keeps_place(previous, next, id)
  claim rank(next, id) <= rank(previous, id)

  ahead = next.placed[..rank(next, id)]
  pigeonhole_in_range(ahead, other => rank(previous, other), 0, rank(previous, id))
}
