// Each author confirms that a paper may carry their name.
import server/db { Tx }
import server/http
import server/verbs { Verbs }
import ./access { Author }
import ./credits { Credits }
import ./team { PaperId, Person, PersonId }

pub fn add_routes(edit router: http.Router<Text>) {
  router.change("PUT /papers/:id/confirmation", confirm)
  router.change("DELETE /papers/:id/confirmation", withdraw)
}

fn confirm(author: Author, edit tx: Tx) {
  rows = access.own_confirmations(author, edit tx)
  tx.execute("""
    insert into {rows} (paper_id, person_id)
    values ({author.paper}, {author.id}) on conflict (paper_id, person_id) do nothing
    """)
}

fn withdraw(author: Author, edit tx: Tx) {
  rows = access.own_confirmations(author, edit tx)
  tx.execute("delete from {rows}")
}

// A merged person has confirmed if they did so under any of their ids.
pub fn load(edit tx: Tx, paper: PaperId) -> List<PersonId> {
  tx.all<PersonId>("""
    select person.current_id from {access.confirmations()}
    join {access.people()} on person.id = person_id where paper_id = {paper}
    """)
}

pub fn missing(paper: Credits, confirmed: [PersonId]) -> List<Person> {
  claim result.is_empty() == every author in paper.authors { confirmed.has(author.person_id) }
  claim every id: PersonId {
    result.any(person => person.id == id)
      == (paper.authors.any(author => author.person_id == id) and not confirmed.has(id))
  }

  paper.authors
    .filter(author => not confirmed.has(author.person_id))
    .map(author => Person { id: author.person_id, name: author.name })
}
