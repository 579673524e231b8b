// Each author confirms that a paper may carry their name, under its title and in their place.
import server/db { Tx }
import server/http
import server/verbs { Verbs }
import ./access { Author }
import ./appearances { position_in }
import ./credits { Credits }
import ./team { PaperId, Person, PersonId }

pub fn add_routes(edit router: http.Router<access.Bearer>) {
  router.change("PUT /papers/:id/confirmation", confirm)
  router.change("DELETE /papers/:id/confirmation", withdraw)
}

fn confirm(author: Author, edit tx: Tx) {
  rows = access.own_confirmations(author, edit tx)
  tx.execute("""
    insert into {rows} (paper_id, person_id)
    values ({author.paper}, {author.id}) on conflict (paper_id, person_id) do nothing
    """)
}

fn withdraw(author: Author, edit tx: Tx) {
  rows = access.own_confirmations(author, edit tx)
  tx.execute("delete from {rows}")
}

// A merged person has confirmed if they did so under any of their ids.
pub fn load(edit tx: Tx, paper: PaperId) -> List<PersonId> {
  tx.all<PersonId>("""
    select person.current_id from {access.confirmations()}
    join {access.people()} on person.id = person_id where paper_id = {paper}
    """)
}

pub fn missing(paper: Credits, confirmed: [PersonId]) -> List<Person> {
  claim result.is_empty() == every author in paper.authors { confirmed.has(author.person_id) }
  claim every id: PersonId {
    result.any(person => person.id == id)
      == (paper.authors.any(author => author.person_id == id) and not confirmed.has(id))
  }

  // They have the author list's order and names, and nobody is asked twice.
  claim result == yet_to_confirm(paper.authors, confirmed)
  claim if paper.authors.all_distinct(author => author.person_id) {
    result.all_distinct(person => person.id)
  }

  var people = List<Person>()
  for at, author in paper.authors {
    invariant people == yet_to_confirm(paper.authors[..at], confirmed)

    if not confirmed.has(author.person_id) {
      people.push(Person { id: author.person_id, name: author.name })
    }
  }

  people
}

spec fn yet_to_confirm(authors: [credits.Author], confirmed: [PersonId]) -> [Person] {
  authors
    .map(author => Person { id: author.person_id, name: author.name })
    .filter(person => not confirmed.has(person.id))
}

// Returns the authors whose confirmations outlast a new author list.
pub fn not_overtaken(previous: [PersonId], next: [PersonId]) -> List<PersonId> {
  claim every id: PersonId { result.has(id) == keeps_place(previous, next, id) }

  // Nobody is held to a place further down the list than the one they had.
  claim if next.all_distinct(id => id) {
    every id in result { position_in(next, id) <= position_in(previous, id) }
  } by {
    prove every id in result { position_in(next, id) <= position_in(previous, id) } by {
      is_no_further_down(previous, next, id)
    }
  }

  // `furthest` is the furthest down that anyone so far used to be.
  var kept = List<PersonId>(), furthest = -1
  for at, id in next {
    invariant every ahead in next[..at] {
      previous.has(ahead) and position_in(previous, ahead) <= furthest
    }

    invariant furthest == -1 or any ahead in next[..at] { position_in(previous, ahead) == furthest }
    invariant every other: PersonId {
      kept.has(other) == (position_in(next, other) < at and keeps_place(previous, next, other))
    }

    was_at = previous.find(id) else break  // A newcomer overtakes everyone after them.
    if was_at > furthest {
      kept.push(id)
      furthest = was_at
    }
  }

  kept
}

// Whether they're on both lists, and everyone who's now ahead of them already was.
spec fn keeps_place(previous: [PersonId], next: [PersonId], id: PersonId) -> Bool {
  previous.has(id) and next.has(id) and every ahead in next[..position_in(next, id)] {
    position_in(previous, ahead) < position_in(previous, id)
  }
}

proof fn is_no_further_down(previous: [PersonId], next: [PersonId], id: PersonId) {
  require keeps_place(previous, next, id), next.all_distinct(other => other)
  claim position_in(next, id) <= position_in(previous, id)

  ahead = next[..position_in(next, id)]
  pigeonhole_in_range(ahead, other => position_in(previous, other), 0, position_in(previous, id))
}
