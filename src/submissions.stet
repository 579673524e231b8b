// Submitting a paper stores its credits, so that later edits and merges don't reach them.
import error
import json
import server/db { Tx }
import server/http
import server/verbs { Verbs }
import ./access { Author, Lead }
import ./confirmations
import ./corrections
import ./credits { Credits }
import ./lineups { Lineup }
import ./papers
import ./sent_names { SentName }
import ./team { PaperId }

pub fn add_routes(edit router: http.Router<access.Bearer>) {
  router.with(papers.whole_credits, group => {
    group.change("POST /papers/:id/submission", submit)
    group.change("PUT /papers/:id/own-name", correct_name)
  })
}

fn submit(lead: Lead, edit tx: Tx) {
  // What's stored is this draft's credits, all of whose authors have confirmed.
  claim before store(by, _, stored) {
    by.paper == lead.paper
      and last papers.rebuild_lineup(_, lead.paper) returned draft
      and stored == draft
      and is_confirmed(lead.paper)
  }

  claim store called or not is_confirmed(lead.paper)
  claim if succeeds { store returned _ }

  final = papers.rebuild_lineup(edit tx, lead.paper)
  if not confirmations.missing(final.credits, confirmations.load(edit tx, lead.paper)).is_empty() {
    fail error.conflict("Some authors haven't confirmed the paper.", code: "unconfirmed")
  }

  store(lead, edit tx, final)
}

spec fn is_confirmed(paper: PaperId) -> Bool {
  last papers.rebuild_lineup(_, paper) returned draft
    and last confirmations.load(_, paper) returned confirmed
    and every author in draft.credits.authors { confirmed.has(author.person_id) }
}

fn store(lead: Lead, edit tx: Tx, final: Lineup) {
  rows = access.submission_to_add(lead, edit tx)
  tx.execute("""
    insert into {rows} (paper_id, credits, alphabetical_from, mark_style)
    values ({lead.paper}, {json.AsText(final.credits)}, {final.alphabetical_from},
      {final.mark_style})
    """)
}

fn correct_name(author: Author, edit tx: Tx, sent: SentName) {
  claim before store_correction(by, _, stored) {
    by.paper == author.paper
      and last papers.submitted_lineup(_, author.paper) returned some(submitted)
      and corrections.only_renames(submitted.credits, stored, author.ids, sent.name())
  }

  claim store_correction called or not papers.submitted_lineup returned some(_)
  claim if succeeds { store_correction returned _ }

  current = papers.submitted_lineup(edit tx, author.paper)
    else fail error.conflict("A draft takes your name from your profile.", code: "not_submitted")
  store_correction(author, edit tx, corrections.apply(current.credits, author.ids, sent.name()))
}

fn store_correction(author: Author, edit tx: Tx, corrected: Credits) {
  tx.must_change(
    "update {access.submission_to_correct(author)} set credits = {json.AsText(corrected)}"
  )
}
