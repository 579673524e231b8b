// Who is calling, and which rows they may reach. A statement takes each table from one of these
// functions, and those that allow a write ask for a caller who has passed the check for it.

import keys
import sql
import server/auth
import server/http { Staff }
import server/tables

// ## Signing in

// In order of rank, since the library knows a role by its number.
pub type Role = member | administrator

pub type Administrator = Staff<Text>

const administrator_id: Str = "administrator"

// The administrator's token is a setting.
pub fn sign_in(request: http.SignInRequest, admin_token: keys.Key) -> auth.SignIn<Text> {
  proof = auth.verify_key("ADMIN_TOKEN", request.bearer(), admin_token) catch e {
    return auth.key_unavailable(e)
  }

  auth.by_proof_lookup(proof, _ => :found(copy administrator_id, Int(Role.administrator)))
}

// ## People

pub type People {}
People is tables.Shared { name = "person" }

pub fn people_to_manage(_: Administrator) -> sql.Writable<People, sql.Everyone> { People.rows() }
