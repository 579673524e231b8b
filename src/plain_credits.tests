// A slow, plain version of a paper's credits and their text, for model.tests. It shares the real
// code's records and none of its functions, and only knows names of one ASCII word each.
import ./affiliations { Affiliation }
import ./credits { Author, Credits }
import ./funding { Credit }
import ./names { Printed }
import ./team { Name, Profile }
import ./wording { Wording }

pub fn once_each<T: Equal + Copy + Owned>(items: [T]) -> List<T> {
  var kept = List<T>()
  for item in items { _ = kept.push_unique(item) }
  kept
}

// Returns "J.S.", "J. Smith" and "Jane Smith".
fn spellings(name: Name) -> List<Text> {
  (given, family) = (name.given, name.family)
  if given.is_empty() { return ["{family[..1]}.", family, family] }
  ["{given[..1]}.{family[..1]}.", "{given[..1]}. {family}", "{given} {family}"]
}

pub fn printed(name: Name, at: Size, other_people: [Name]) -> Printed {
  own = spellings(name)
  taken = other_people.flat_map(spellings).map(text => text.lower_ascii())
  free = own.filter(text => not taken.has(text.lower_ascii()))
  Printed {
    byline: if free.has(own[1]) { own[1] } else { own[2] },
    in_funding: free.first() else "{own[2]} (author {at + 1})",
  }
}

pub fn credits_of(people: [Profile]) -> Credits {
  institutions = once_each(people.flat_map(person => person.affiliations))
  positions = List.filled_by(people.size, at => at + 1)
  Credits {
    authors: List.filled_by(people.size, at => Author {
      person_id: people[at].id,
      name: people[at].name,
      printed: printed(
        people[at].name,
        at,
        (people[..at] + people[at + 1..]).map(other => other.name),
      ),
      marks: people[at].affiliations.map(own => 1 + (institutions.find(own) else panic("listed"))),
    }),
    affiliations: List.filled_by(institutions.size, at => {
      Affiliation { number: at + 1, institution: institutions[at] }
    }),
    funding: once_each(people.flat_map(person => person.grants)).map(grant => Credit {
      grant,
      holders: positions.filter(position => people[position - 1].grants.has(grant)),
    }),
  }
}

fn series(items: [Text]) -> Text {
  var text = ""
  for at, item in items {
    if at > 0 {
      text.add(if at == items.size - 1 { " and " } else { ", " })
    }

    text.add(item)
  }

  text
}

// A mark that has both of its neighbors is left out, and a hyphen stands for all such in a row.
pub fn marks_text(marks: [Int]) -> Text {
  var text = "", separator = ""
  for mark in marks.sorted() {
    if marks.has(mark - 1) and marks.has(mark + 1) {
      separator = "-"
    } else {
      text.add("{separator}{mark}")
      separator = ","
    }
  }

  text
}

pub fn text_of(paper: Credits) -> Wording {
  authors = paper.authors.map(author => {
    "{author.printed.byline} [{marks_text(author.marks)}]".replace(" []", "")
  })

  lines = paper.affiliations.map(entry => {
    parts = [entry.institution.name, entry.institution.address]
    "[{entry.number}] {parts.filter(part => part != "").join(", ")}"
  })

  funders = once_each(paper.funding.map(credit => credit.grant.funder)).map(funder => {
    awards = paper.funding.filter(credit => credit.grant.funder.id == funder.id).map(credit => {
      holders = credit.holders.map(position => paper.authors[position - 1].printed.in_funding)
      "{credit.grant.award} to {series(holders)}"
    })

    "{funder.name} ({awards.join("; ")})"
  })

  Wording {
    authors: series(authors),
    affiliations: lines,
    funding: if funders.is_empty() { "" } else { "This work was supported by {series(funders)}." },
  }
}
