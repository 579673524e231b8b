// The routes for the team's members.
import json { Json }
import sql { Row }
import server/auth
import server/db { Page, Tx }
import server/http { Created }
import server/owned
import server/row
import server/verbs { Verbs }
import ./access { Administrator, Insider, ProfileEditor }
import ./sent_names { SentName, SortName }
import ./team { Person, PersonId }

pub fn add_routes(edit router: http.Router<access.Bearer>) {
  router.read("GET /people", list)
  router.change("POST /people", add)
  router.change("PUT /people/:id/name", rename)
  router.change("PUT /people/:id/sort-name", set_sort_name)

  // A token is never stored, so a retry can't be sent the same one. It gets a new one.
  router.change("POST /people/:id/token", replace_token, key: :ignored)
}

fn list(_: Insider, paging: owned.Wanted<100>) -> Page<Person> {
  db.page<Person>(access.people().where("merged_into is null"), "id", paging.page())
}

data Added is Json, Row { id: PersonId }

fn add(admin: Administrator, edit tx: Tx, name: SentName) -> Created<Added> {
  Created(row.required(tx.execute_one<Added>("""
    insert into {access.people_to_manage(admin)} (given, family)
    values ({name.given}, {name.family}) returning *
    """)))
}

fn rename(editor: ProfileEditor, edit tx: Tx, name: SentName) {
  tx.must_change("""
    update {access.person_to_edit(editor)}
    set given = {name.given}, family = {name.family},
      sort_as = case when family = {name.family} then sort_as else '' end
    """)
}

data NewSortName is Json { sort_as: SortName }

fn set_sort_name(editor: ProfileEditor, edit tx: Tx, new: NewSortName) {
  tx.must_change("update {access.person_to_edit(editor)} set sort_as = {new.sort_as}")
}

// The member's last token stops working.
fn replace_token(admin: Administrator, edit tx: Tx, id: PersonId) -> http.Response {
  token = auth.new_token()
  tx.must_change("""
    update {access.people_to_manage(admin)} set token_hash = {token.hash}
    where id = {id} and merged_into is null
    """)
  http.json_with_token(201, "token", token)
}
