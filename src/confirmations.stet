// Each author confirms that a paper may carry their name.
import server/db { Tx }
import server/http
import server/verbs { Verbs }
import ./access { Author }
import ./credits { Credits }
import ./team { PaperId, Person, PersonId }

pub fn add_routes(edit router: http.Router<access.Bearer>) {
  router.change("PUT /papers/:id/confirmation", confirm)
  router.change("DELETE /papers/:id/confirmation", withdraw)
}

fn confirm(author: Author, edit tx: Tx) {
  rows = access.own_confirmations(author, edit tx)
  tx.execute("""
    insert into {rows} (paper_id, person_id)
    values ({author.paper}, {author.id}) on conflict (paper_id, person_id) do nothing
    """)
}

fn withdraw(author: Author, edit tx: Tx) {
  rows = access.own_confirmations(author, edit tx)
  tx.execute("delete from {rows}")
}

// A merged person has confirmed if they did so under any of their ids.
pub fn load(edit tx: Tx, paper: PaperId) -> List<PersonId> {
  tx.all<PersonId>("""
    select person.current_id from {access.confirmations()}
    join {access.people()} on person.id = person_id where paper_id = {paper}
    """)
}

pub fn missing(paper: Credits, confirmed: [PersonId]) -> List<Person> {
  claim result.is_empty() == every author in paper.authors { confirmed.has(author.person_id) }
  claim every id: PersonId {
    result.any(person => person.id == id)
      == (paper.authors.any(author => author.person_id == id) and not confirmed.has(id))
  }

  // They have the author list's order and names, and nobody is asked twice.
  claim result == yet_to_confirm(paper.authors, confirmed)
  claim if paper.authors.all_distinct(author => author.person_id) {
    result.all_distinct(person => person.id)
  }

  var people = List<Person>()
  for at, author in paper.authors {
    invariant people == yet_to_confirm(paper.authors[..at], confirmed)

    if not confirmed.has(author.person_id) {
      people.push(Person { id: author.person_id, name: author.name })
    }
  }

  people
}

spec fn yet_to_confirm(authors: [credits.Author], confirmed: [PersonId]) -> [Person] {
  authors
    .map(author => Person { id: author.person_id, name: author.name })
    .filter(person => not confirmed.has(person.id))
}
