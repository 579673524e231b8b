// Who is calling, and which rows they may reach. A statement takes each table from one of these
// functions, and those that allow a write ask for a caller who has passed the check for it.

import error
import keys
import sql { Row }
import server/auth
import server/db { Tx }
import server/http { MaybeStaff, SignedIn, Staff }
import server/row
import server/tables
import server/verbs
import ./team { InstitutionId, PaperId, PersonId }

// ## Signing in

// In order of rank, since the library knows a role by its number.
pub type Role = member | administrator

pub type Administrator = Staff<Bearer>

// Whose token a request had when it arrived.
pub type Bearer = administrator | member(id: PersonId, token_hash: [u8; 32])

fn Bearer.account_id(self) -> Text {
  match self {
    :administrator => "administrator"
    :member(id, _) => "{id}"
  }
}

pub data PersonKey is Row { id: PersonId, current_id: PersonId }

// The administrator's token is a setting. A member's is stored, as its hash.
pub fn sign_in(request: http.SignInRequest, admin_token: keys.Key) -> auth.SignIn<Bearer> {
  proof = auth.verify_key("ADMIN_TOKEN", request.bearer(), admin_token) catch e {
    return auth.key_unavailable(e)
  }

  if proof is not none {
    return auth.by_proof_lookup_with_id(
      proof,
      _ => :found(Bearer.administrator, Int(Role.administrator)),
      Bearer.account_id,
    )
  }

  auth.by_hash_with_id(request.bearer(), hash => {
    owner = People.whole().find_by_token<PersonKey>("token_hash", hash) else return :unknown
    :found(Bearer.member(owner.id, hash), Int(Role.member))
  }, Bearer.account_id)
}

// Returns none for the administrator. Each `admit` begins with this, since a new token or a merge
// may have ended the caller's token while their request was waiting.
fn current_member(by: SignedIn<Bearer>, edit tx: Tx) -> PersonId? {
  :member(id, token_hash) = by.id else return none
  holder = people().where("token_hash = {token_hash}")
  if tx.find<PersonKey>(holder, id) is none { fail error.new(401, code: "token_ended") }
  id
}

// Any member, or the administrator.
pub check Insider {}

pub Insider is verbs.Caller<Bearer> {
  checks = ["member or administrator"]
  fn admit(take by: SignedIn<Bearer>, _: (), edit tx: Tx) -> Insider {
    _ = current_member(by, edit tx)
    Insider {}
  }
}

// ## People

pub type People {}
People is tables.Shared { name = "person" }

pub fn people() -> sql.Rows<People> { People.rows().read_only() }

pub fn people_to_manage(_: Administrator) -> sql.Writable<People, sql.Everyone> { People.rows() }

// Someone who can be an author, which the administrator can't.
pub check Member { pub id: PersonId }

pub Member is verbs.Caller<Bearer> {
  checks = ["member"]
  fn admit(take by: SignedIn<Bearer>, _: (), edit tx: Tx) -> Member { as_member(by, edit tx) }
}

fn as_member(by: SignedIn<Bearer>, edit tx: Tx) -> Member {
  id = current_member(by, edit tx)
    else fail error.forbidden("The administrator can't act as an author.")
  Member { id }
}

// The administrator, or the member whom the path names.
pub check ProfileEditor { pub person: PersonId }

data PersonPath { id: PersonId }

pub ProfileEditor is verbs.Caller<Bearer> {
  checks = ["self or administrator"]
  fn admit(take by: MaybeStaff<Bearer>, given: PersonPath, edit tx: Tx) -> ProfileEditor {
    member = current_member(by.caller, edit tx)
    person = error.found(tx.find<PersonKey>(people(), given.id)).current_id
    if by.staff is none and member != person {
      fail error.forbidden("That profile is someone else's.")
    }

    ProfileEditor { person }
  }
}

pub fn as_editor(_: Administrator, person: PersonId) -> ProfileEditor { ProfileEditor { person } }

pub fn person_to_edit(editor: ProfileEditor) -> sql.Writable<People, sql.Everyone> {
  People.rows().where("id = {editor.person}")
}

// ## Institutions

pub type Institutions {}
Institutions is tables.Shared { name = "institution" }

pub fn institutions() -> sql.Rows<Institutions> { Institutions.rows().read_only() }

pub fn institutions_to_manage(_: Administrator) -> sql.Writable<Institutions, sql.Everyone> {
  Institutions.rows()
}

// Anyone may add one. They aren't given the rows, since an edit would change other people's
// credits.
pub fn add_institution(edit tx: Tx, name: Str, address: Str) -> InstitutionId {
  row.required(
    tx.execute_one<InstitutionId>(
      "insert into {Institutions.rows()} (name, address) values ({name}, {address}) returning id"
    )
  )
}

// ## Affiliations and grants

pub type Affiliations {}
Affiliations is tables.Shared { name = "affiliation" }

pub fn affiliations() -> sql.Rows<Affiliations> { Affiliations.rows().read_only() }

pub fn affiliations_to_edit(editor: ProfileEditor) -> sql.Writable<Affiliations, sql.Everyone> {
  Affiliations.rows().restrict_to("person_id = {editor.person}")
}

pub type Grants {}
Grants is tables.Shared { name = "held_grant" }

pub fn grants() -> sql.Rows<Grants> { Grants.rows().read_only() }

pub fn grants_to_edit(editor: ProfileEditor) -> sql.Writable<Grants, sql.Everyone> {
  Grants.rows().restrict_to("person_id = {editor.person}")
}

// ## Papers

pub type Papers {}
Papers is tables.Shared { name = "paper" }

pub type Authorships {}
Authorships is tables.Shared { name = "authorship" }

pub fn papers() -> sql.Rows<Papers> { Papers.rows().read_only() }

pub fn authorships() -> sql.Rows<Authorships> { Authorships.rows().read_only() }

pub fn draft_to_manage(
  _: Administrator,
  edit tx: Tx,
  paper: PaperId,
) -> sql.Writable<Papers, sql.Everyone> {
  check_draft(edit tx, paper)
  Papers.rows().where("id = {paper}")
}

// It fails with 404 if there's no such paper.
pub fn is_author(edit tx: Tx, paper: PaperId, person: PersonId) -> Bool {
  error.found(tx.one<Bool>("""
    select exists (
      select 1 from {authorships()} join {people()} on person.id = authorship.person_id
      where authorship.paper_id = paper.id and person.current_id = {person})
    from {papers()} where id = {paper}
    """))
}

// The lead author of the paper that the path names.
pub check Lead { pub id: PersonId, pub paper: PaperId }

data PaperPath { id: PaperId }

pub Lead is verbs.Caller<Bearer> {
  checks = ["member", "lead"]
  fn admit(take by: SignedIn<Bearer>, given: PaperPath, edit tx: Tx) -> Lead {
    member = as_member(by, edit tx)
    lead = error.found(tx.one<PersonId>("""
      select person.current_id from {papers()} join {people()} on person.id = paper.lead_id
      where paper.id = {given.id}
      """))
    if lead != member.id {
      fail error.forbidden("Only the paper's lead author may do that.")
    }

    Lead { id: member.id, paper: given.id }
  }
}

pub fn add_paper(member: Member, edit tx: Tx, title: Str) -> Lead {
  paper = row.required(
    tx.execute_one<PaperId>(
      "insert into {Papers.rows()} (title, lead_id) values ({title}, {member.id}) returning id"
    )
  )
  Lead { id: member.id, paper }
}

pub fn paper_to_edit(lead: Lead, edit tx: Tx) -> sql.Writable<Papers, sql.Everyone> {
  check_draft(edit tx, lead.paper)
  Papers.rows().where("id = {lead.paper}")
}

pub fn authorships_to_edit(lead: Lead, edit tx: Tx) -> sql.Writable<Authorships, sql.Everyone> {
  check_draft(edit tx, lead.paper)
  Authorships.rows().restrict_to("paper_id = {lead.paper}")
}

// An author of the paper that the path names. `ids` has their own, and their merged duplicates'.
pub check Author { pub id: PersonId, pub ids: List<PersonId>, pub paper: PaperId }

pub Author is verbs.Caller<Bearer> {
  checks = ["member", "author"]
  fn admit(take by: SignedIn<Bearer>, given: PaperPath, edit tx: Tx) -> Author {
    member = as_member(by, edit tx)
    if not is_author(edit tx, given.id, member.id) {
      fail error.forbidden("Only the paper's authors may do that.")
    }

    ids = tx.all<PersonId>("select id from {people()} where current_id = {member.id}")
    Author { id: member.id, ids, paper: given.id }
  }
}

// ## Confirmations

pub type Confirmations {}
Confirmations is tables.Shared { name = "confirmation" }

pub fn confirmations() -> sql.Rows<Confirmations> { Confirmations.rows().read_only() }

pub fn own_confirmations(author: Author, edit tx: Tx) -> sql.Writable<Confirmations, sql.Everyone> {
  check_draft(edit tx, author.paper)
  Confirmations.rows().restrict_to("paper_id = {author.paper} and person_id = any({author.ids})")
}

// A lead isn't given these rows, since they could then confirm for others.
pub fn end_confirmations(lead: Lead, edit tx: Tx, keeping: [PersonId]) {
  tx.execute("""
    delete from {Confirmations.rows()}
    where paper_id = {lead.paper}
      and person_id not in (select person.id from {people()} where person.current_id = any({keeping}))
    """)
}

// ## Submissions

pub type Submissions {}

Submissions is tables.Shared {
  name = "submission"
  fixed = ["paper_id", "submitted_at"]
}

pub fn submissions() -> sql.Rows<Submissions> { Submissions.rows().read_only() }

pub fn submission_to_add(lead: Lead, edit tx: Tx) -> sql.Writable<Submissions, sql.Everyone> {
  check_draft(edit tx, lead.paper)
  Submissions.rows().restrict_to("paper_id = {lead.paper}")
}

pub fn submission_to_correct(author: Author) -> sql.Writable<Submissions, sql.Everyone> {
  Submissions.rows().where("paper_id = {author.paper}")
}

// This isn't part of admitting a caller, or a submission that's sent again would be refused.
fn check_draft(edit tx: Tx, paper: PaperId) {
  if tx.one<Int>("select 1 from {submissions()} where paper_id = {paper}") is not none {
    fail error.conflict("That paper has been submitted.", code: "submitted")
  }
}
