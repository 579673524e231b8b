// Submitting a paper stores its credits, so that later edits and merges don't reach them.
import error
import json
import sql { Row }
import sql
import server/db { Tx }
import server/http
import server/verbs { Verbs }
import ./access { Author, Lead }
import ./confirmations
import ./corrections
import ./credits { Credits }
import ./drafts
import ./lineups { Lineup }
import ./request_limits
import ./sent_names { SentName }
import ./team { PaperId }
import ./wording { MarkStyle }

pub fn add_routes(edit router: http.Router<access.Bearer>) {
  router.with(request_limits.whole_credits, group => {
    group.change("POST /papers/:id/submission", submit)
    group.change("PUT /papers/:id/own-name", correct_name)
  })
}

fn submit(lead: Lead, edit tx: Tx) {
  // What's stored is this draft's credits, all of whose authors have confirmed.
  claim before store(by, _, stored) {
    by.paper == lead.paper
      and last drafts.rebuild_lineup(_, lead.paper) returned draft
      and stored == draft
      and is_confirmed(lead.paper)
  }

  claim store called or not is_confirmed(lead.paper)
  claim if succeeds { store returned _ }

  final = drafts.rebuild_lineup(edit tx, lead.paper)
  if not confirmations.missing(final.credits, confirmations.load(edit tx, lead.paper)).is_empty() {
    fail error.conflict("Some authors haven't confirmed the paper.", code: "unconfirmed")
  }

  store(lead, edit tx, final)
}

spec fn is_confirmed(paper: PaperId) -> Bool {
  last drafts.rebuild_lineup(_, paper) returned draft
    and last confirmations.load(_, paper) returned confirmed
    and every author in draft.credits.authors { confirmed.has(author.person_id) }
}

fn store(lead: Lead, edit tx: Tx, final: Lineup) {
  rows = access.submission_to_add(lead, edit tx)
  tx.execute("""
    insert into {rows} (paper_id, credits, alphabetical_from, mark_style)
    values ({lead.paper}, {json.AsText(final.credits)}, {final.alphabetical_from},
      {final.mark_style})
    """)
}

// A Lineup as its row holds it, with the credits as JSON.
data Submission is Row {
  credits: json.AsText<Credits>,
  alphabetical_from: Int?,
  mark_style: MarkStyle,
}

// Returns none for a draft.
pub fn submitted_lineup(edit tx: Tx, id: PaperId) -> Lineup? {
  stored = try tx.one<Submission>("""
    select credits, alphabetical_from, mark_style from {access.submissions()} where paper_id = {id}
    """)
  Lineup {
    credits: stored.credits.value,
    alphabetical_from: stored.alphabetical_from,
    mark_style: stored.mark_style,
  }
}

fn correct_name(author: Author, edit tx: Tx, sent: SentName) {
  claim before store_correction(by, _, stored) {
    by.paper == author.paper
      and last submitted_lineup(_, author.paper) returned some(submitted)
      and corrections.only_renames(submitted.credits, stored, author.ids, sent.name())
  }

  claim store_correction called or not submitted_lineup returned some(_)
  claim if succeeds { store_correction returned _ }

  current = submitted_lineup(edit tx, author.paper)
    else fail error.conflict("A draft takes your name from your profile.", code: "not_submitted")
  store_correction(author, edit tx, corrections.apply(current.credits, author.ids, sent.name()))
}

fn store_correction(author: Author, edit tx: Tx, corrected: Credits) {
  tx.must_change(
    "update {access.submission_to_correct(author)} set credits = {json.AsText(corrected)}"
  )
}
