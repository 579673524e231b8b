// Who is calling, and which rows they may reach. A statement takes each table from one of these
// functions, and those that allow a write ask for a caller who has passed the check for it.

import error
import keys
import sql { Row }
import server/auth
import server/db { Tx }
import server/http { MaybeStaff, Staff }
import server/row
import server/tables
import server/verbs
import ./team { InstitutionId, PersonId }

// ## Signing in

// In order of rank, since the library knows a role by its number.
pub type Role = member | administrator

pub type Administrator = Staff<Text>

const administrator_id: Str = "administrator"

data PersonKey is Row { id: PersonId, current_id: PersonId }

// The administrator's token is a setting. A member's is stored, as its hash.
pub fn sign_in(request: http.SignInRequest, admin_token: keys.Key) -> auth.SignIn<Text> {
  proof = auth.verify_key("ADMIN_TOKEN", request.bearer(), admin_token) catch e {
    return auth.key_unavailable(e)
  }

  if proof is not none {
    return auth.by_proof_lookup(proof, _ => :found(copy administrator_id, Int(Role.administrator)))
  }

  auth.by_hash(request.bearer(), hash => {
    owner = People.whole().find_by_token<PersonKey>("token_hash", hash) else return :unknown
    :found("{owner.id}", Int(Role.member))
  })
}

// ## People

pub type People {}
People is tables.Shared { name = "person" }

pub fn people() -> sql.Rows<People> { People.rows().read_only() }

pub fn people_to_manage(_: Administrator) -> sql.Writable<People, sql.Everyone> { People.rows() }

// The administrator, or the member whom the path names.
pub check ProfileEditor { pub person: PersonId }

data PersonPath { id: PersonId }

pub ProfileEditor is verbs.Caller<Text> {
  checks = ["self or administrator"]
  fn admit(take by: MaybeStaff<Text>, given: PersonPath, edit tx: Tx) -> ProfileEditor {
    person = error.found(tx.find<PersonKey>(people(), given.id)).current_id
    if by.staff is none and by.caller.id != "{person}" {
      fail error.forbidden("That profile is someone else's.")
    }

    ProfileEditor { person }
  }
}

pub fn as_editor(_: Administrator, person: PersonId) -> ProfileEditor { ProfileEditor { person } }

pub fn person_to_edit(editor: ProfileEditor) -> sql.Writable<People, sql.Everyone> {
  People.rows().where("id = {editor.person}")
}

// ## Institutions

pub type Institutions {}
Institutions is tables.Shared { name = "institution" }

pub fn institutions() -> sql.Rows<Institutions> { Institutions.rows().read_only() }

pub fn institutions_to_manage(_: Administrator) -> sql.Writable<Institutions, sql.Everyone> {
  Institutions.rows()
}

// Anyone may add one. They aren't given the rows, since an edit would change other people's
// credits.
pub fn add_institution(edit tx: Tx, name: Str, address: Str) -> InstitutionId {
  row.required(
    tx.execute_one<InstitutionId>(
      "insert into {Institutions.rows()} (name, address) values ({name}, {address}) returning id"
    )
  )
}

// ## Affiliations and grants

pub type Affiliations {}
Affiliations is tables.Shared { name = "affiliation" }

pub fn affiliations() -> sql.Rows<Affiliations> { Affiliations.rows().read_only() }

pub fn affiliations_to_edit(editor: ProfileEditor) -> sql.Writable<Affiliations, sql.Everyone> {
  Affiliations.rows().restrict_to("person_id = {editor.person}")
}

pub type Grants {}
Grants is tables.Shared { name = "held_grant" }

pub fn grants() -> sql.Rows<Grants> { Grants.rows().read_only() }

pub fn grants_to_edit(editor: ProfileEditor) -> sql.Writable<Grants, sql.Everyone> {
  Grants.rows().restrict_to("person_id = {editor.person}")
}
