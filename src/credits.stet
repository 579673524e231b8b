// A paper's complete credits: its author list, numbered affiliations and funding.
import json { Json }
import ./abbreviations
import ./affiliations { Affiliation }
import ./appearances { are_first_appearances, first_appearances }
import ./funding
import ./names
import ./team { Name, PersonId, Profile }

pub data Author is Json {
  person_id: PersonId,
  name: Name,
  printed: names.Printed,
  marks: List<Int>,
}

pub data Credits is Json {
  authors: List<Author>,
  affiliations: List<Affiliation>,
  funding: List<funding.Credit>,
}

// `listed` is in the order to show, and may have someone twice.
pub fn build(listed: [Profile]) -> Credits {
  proved require team.are_consistent(listed)
  claim describe(result, first_appearances(listed))
  claim every at, author in result.authors {
    author.printed == names.printed(forms_of_each(result.authors.map(one => one.name)), at)
  }

  // A merged person appears once, in the earlier of their positions.
  claim are_first_appearances(
    result.authors.map(author => author.person_id),
    listed.map(person => person.id),
  ) by {
    appearances.same_by_key(first_appearances(listed), listed, person => person.id)
  }

  claim have_no_repeats(result) by { nothing_repeats(result, first_appearances(listed)) }

  people = first_appearances(listed)
  forms = forms_of_each(people.map(person => person.name))
  numbering = affiliations.number(people.map(person => person.affiliations))
  Credits {
    authors: List.filled_by(people.size, at => Author {
      person_id: people[at].id,
      name: people[at].name,
      printed: names.printed(forms, at),
      marks: numbering.marks[at],
    }),
    affiliations: numbering.affiliations,
    funding: funding.gather(people.map(person => person.grants)),
  }
}

fn forms_of_each(listed: [Name]) -> List<abbreviations.Forms> { listed.map(abbreviations.forms_of) }

spec fn describe(credits: Credits, people: [Profile]) -> Bool {
  credits.authors.size == people.size
    and affiliations.is_numbered(
      credits.affiliations,
      people.map(person => person.affiliations).flatten(),
    )
    and funding.credits_exactly(credits.funding, people.map(person => person.grants))
    and every at, author in credits.authors {
      author.person_id == people[at].id
        and author.name == people[at].name
        and affiliations.point_to(author.marks, credits.affiliations, people[at].affiliations)
    }
}

// Whether no institution or grant is listed twice, and no author has a mark twice.
spec fn have_no_repeats(credits: Credits) -> Bool {
  credits.affiliations.all_distinct(entry => entry.institution.id)
    and credits.funding.all_distinct(credit => (credit.grant.funder.id, credit.grant.award))
    and every author in credits.authors { author.marks.all_distinct(mark => mark) }
}

proof fn nothing_repeats(credits: Credits, people: [Profile]) {
  require describe(credits, people), team.are_consistent(people)
  claim have_no_repeats(credits)

  prove every at, entry in credits.affiliations {
    credits.affiliations.map(other => other.institution)[at] == entry.institution
      and people.any(person => person.affiliations.has(entry.institution))
  }

  prove every at, credit in credits.funding {
    credits.funding.map(other => other.grant)[at] == credit.grant
      and people.any(person => person.grants.has(credit.grant))
  }
}
