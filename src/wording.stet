// Writes credits out as text that can be pasted into a manuscript. Submitted papers are worded here
// too, on each read, so a new wording needs a style of its own, or it would reach them.
import json { Json }
import sql { Row }
import ./affiliations { Affiliation }
import ./credits { Author, Credits }
import ./funding
import ./runs

pub data Wording is Json { authors: Text, affiliations: List<Text>, funding: Text }

// The same marks read "[3,1,2]" as listed, and "[1-3]" in runs. Each submission stores its style.
pub type MarkStyle = as_listed | in_runs
pub MarkStyle is Row

pub fn of(paper: Credits, style: MarkStyle) -> Wording {
  Wording {
    authors: in_a_series(paper.authors.map(author => with_marks(author, style))),
    affiliations: paper.affiliations.map(affiliation_line),
    funding: acknowledgment(paper),
  }
}

fn with_marks(author: Author, style: MarkStyle) -> Text {
  if author.marks.is_empty() { return author.printed.byline }
  marks = match style {
    :as_listed => author.marks.map(mark => "{mark}").join(",")
    :in_runs => runs.shortened(author.marks)
  }

  "{author.printed.byline} [{marks}]"
}

fn affiliation_line(entry: Affiliation) -> Text {
  line = "[{entry.number}] {entry.institution.name}"
  if entry.institution.address.is_empty() { line } else { "{line}, {entry.institution.address}" }
}

fn acknowledgment(paper: Credits) -> Text {
  if paper.funding.is_empty() { return "" }

  var funders = List<Text>()
  for funder, awards in paper.funding.group_by(credit => credit.grant.funder) {
    funders.push(
      "{funder.name} ({awards.map(credit => award_phrase(credit, paper.authors)).join("; ")})"
    )
  }

  "This work was supported by {in_a_series(funders)}."
}

fn award_phrase(credit: funding.Credit, authors: [Author]) -> Text {
  holders = credit.holders.map(position => authors[position - 1].printed.in_funding)
  "{credit.grant.award} to {in_a_series(holders)}"
}

fn in_a_series(items: [Text]) -> Text {
  if items.size <= 2 { return items.join(" and ") }
  "{items[..items.size - 1].join(", ")} and {items[items.size - 1]}"
}
