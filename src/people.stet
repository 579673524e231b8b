// The routes for the team's members.
import json { Json }
import sql { Row }
import server/db { Tx }
import server/http { Created }
import server/row
import server/verbs { Verbs }
import ./access { Administrator }
import ./team { Name, PersonId }

pub fn add_routes(edit router: http.Router<Text>) { router.change("POST /people", add) }

data Added is Json, Row { id: PersonId }

fn add(admin: Administrator, edit tx: Tx, name: Name) -> Created<Added> {
  Created(row.required(tx.execute_one<Added>("""
    insert into {access.people_to_manage(admin)} (given, family)
    values ({name.given}, {name.family}) returning *
    """)))
}
