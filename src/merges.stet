// Merging duplicates. A duplicate's row stays, and its `current_id` names the one that was kept.
// Readers follow that, so a merge rewrites no paper, and an id that a client holds goes on working.
import error
import json { Json }
import server/db { Tx }
import server/http
import server/verbs { Verbs }
import ./access { Administrator }
import ./profiles
import ./team { InstitutionId, PersonId }

pub fn add_routes(edit router: http.Router<access.Bearer>) {
  router.change("POST /institutions/:duplicate/merge", merge_institutions)
  router.change("POST /people/:duplicate/merge", merge_people)
}

data KeptInstitution is Json { into: InstitutionId }

fn merge_institutions(
  admin: Administrator,
  edit tx: Tx,
  duplicate: InstitutionId,
  kept: KeptInstitution,
) {
  rows = access.institutions_to_manage(admin)
  error.check(duplicate != kept.into, "An institution can't be merged into itself.", code: "same")
  check_both_current(
    tx.all<Bool>("select merged_into is null from {rows} where id in ({duplicate}, {kept.into})")
  )

  tx.must_change("update {rows} set merged_into = {kept.into} where current_id = {duplicate}")
}

data KeptPerson is Json { into: PersonId }

// The duplicate's token ends, so a mistaken merge doesn't let one person act as another.
fn merge_people(admin: Administrator, edit tx: Tx, duplicate: PersonId, kept: KeptPerson) {
  rows = access.people_to_manage(admin)
  error.check(duplicate != kept.into, "A person can't be merged into themselves.", code: "same")
  check_both_current(
    tx.all<Bool>("select merged_into is null from {rows} where id in ({duplicate}, {kept.into})")
  )

  profiles.absorb(access.as_editor(admin, kept.into), edit tx, duplicate)
  tx.must_change(
    "update {rows} set merged_into = {kept.into}, token_hash = null where current_id = {duplicate}"
  )
}

// A merge can't be undone, so it doesn't follow an old id to a row that the request didn't name.
fn check_both_current(are_current: [Bool]) {
  if are_current.size < 2 { fail error.not_found() }
  if are_current.has(false) {
    fail error.conflict(
      "One of those has already been merged into another.",
      code: "already_merged",
    )
  }
}
