// The routes for the directory of institutions, which the whole team shares.
import json { Json }
import server/db { Page, Tx }
import server/http { Created }
import server/owned
import server/verbs { Verbs }
import ./access { Administrator, Insider }
import ./lines { FilledLine, Line }
import ./team { Institution, InstitutionId }

pub fn add_routes(edit router: http.Router<access.Bearer>) {
  router.read("GET /institutions", list)
  router.change("POST /institutions", add)
  router.change("PUT /institutions/:id", replace_details)
}

fn list(_: Insider, paging: owned.Wanted<100>) -> Page<Institution> {
  db.page<Institution>(access.institutions().where("merged_into is null"), "id", paging.page())
}

data Details is Json { name: FilledLine, address: Line = "" }
data Added is Json { id: InstitutionId }

fn add(_: Insider, edit tx: Tx, details: Details) -> Created<Added> {
  Created(Added { id: access.add_institution(edit tx, details.name, details.address) })
}

fn replace_details(admin: Administrator, edit tx: Tx, id: InstitutionId, details: Details) {
  tx.must_change("""
    update {access.institutions_to_manage(admin)}
    set name = {details.name}, address = {details.address} where id = {id} and merged_into is null
    """)
}
