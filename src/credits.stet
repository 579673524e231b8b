// A paper's complete credits: its author list, numbered affiliations and funding.
import json { Json }
import ./affiliations { Affiliation }
import ./appearances { are_first_appearances, first_appearances }
import ./funding
import ./names
import ./team { Name, Person, PersonId, Profile }

pub data Author is Json {
  person_id: PersonId,
  name: Name,
  printed: names.Printed,
  marks: List<Int>,
}

pub data Credits is Json {
  authors: List<Author>,
  affiliations: List<Affiliation>,
  funding: List<funding.Credit>,
}

// `listed` is in the order to show, and may have someone twice.
pub fn build(listed: [Profile]) -> Credits {
  proved require team.are_consistent(listed)
  claim describe(result, first_appearances(listed))
  claim every at, author in result.authors {
    author.printed == names.printed(entries_of(people_in(result.authors)), at)
  }

  // A merged person appears once, in the earlier of their positions.
  claim are_first_appearances(
    result.authors.map(author => author.person_id),
    listed.map(person => person.id),
  ) by {
    appearances.same_by_key(first_appearances(listed), listed, person => person.id)
  }

  claim have_no_repeats(result) by { nothing_repeats(result, first_appearances(listed)) }

  people = first_appearances(listed)
  entries = entries_of(people.map(person => Person { id: person.id, name: person.name }))
  numbering = affiliations.number(people.map(person => person.affiliations))
  Credits {
    authors: List.filled_by(people.size, at => Author {
      person_id: people[at].id,
      name: people[at].name,
      printed: names.printed(entries, at),
      marks: numbering.marks[at],
    }),
    affiliations: numbering.affiliations,
    funding: funding.gather(people.map(person => person.grants)),
  }
}

// Gives a new name to the entries for `ids`, which are all one person's. It's expanded as far as
// their co-authors' names require, but those are left as they were printed.
pub fn Credits.with_corrected_name(self, ids: [PersonId], name: Name) -> Credits {
  claim only_renames(self, result, ids, name)

  // Only other people's names make this one be spelled out or numbered.
  spec own = names.forms_of(name)
  claim every author in result.authors {
    if ids.has(author.person_id) {
      (author.printed.byline == own.short.text or fits_another(self, ids, own.short))
        and (author.printed.in_funding == own.initials.text
          or fits_another(self, ids, own.initials))
        and ([own.initials.text, own.short.text, own.full.text].has(author.printed.in_funding)
          or fits_another(self, ids, own.full))
    }
  }

  // Whichever rules printed the others, this name is spelled out before it can be taken for theirs.
  claim every at, author in result.authors {
    every other in result.authors {
      if ids.has(author.person_id) and not ids.has(other.person_id) {
        (author.printed.byline == own.full.text or not other.printed.shows(author.printed.byline))
          and (author.printed.in_funding == names.with_position(own, at)
            or not other.printed.shows(author.printed.in_funding))
      }
    }
  }

  corrected = names.forms_of(name)
  entries = @authors.map(author => author.entry_after_correction(ids, corrected))
  authors = List.filled_by(@authors.size, at => {
    author = @authors[at]
    if ids.has(author.person_id) {
      Author { ..author, name, printed: names.printed(entries, at) }
    } else {
      author
    }
  })

  prove every at, author in @authors { stands_for(entries[at], author, ids) }
  prove every at, author in @authors {
    if ids.has(author.person_id) {
      is_shortest(names.printed(entries, at), entries[at].forms, self, ids, at)
    }
  } by {
    prints_shortest(entries, self, ids, at)
  }

  prove every at, author in authors {
    if ids.has(author.person_id) { is_shortest(author.printed, corrected, self, ids, at) }
  }

  prove corrected == own
  Credits { ..self, authors }
}

fn Author.entry_after_correction(self, ids: [PersonId], corrected: names.Forms) -> names.Entry {
  claim stands_for(result, self, ids)
  claim if ids.has(@person_id) { result.forms == corrected }

  if not ids.has(@person_id) { return names.Entry.submitted(@person_id, @name, @printed) }
  names.Entry { person: ids[0], forms: corrected }
}

// Whether the entries for `ids` now have `name`, in the shortest forms that fit nobody else, and
// nothing else has changed.
pub spec fn only_renames(before: Credits, after: Credits, ids: [PersonId], name: Name) -> Bool {
  after.affiliations == before.affiliations
    and after.funding == before.funding
    and after.authors.size == before.authors.size
    and every at, was in before.authors {
      now = after.authors[at]
      if ids.has(was.person_id) {
        now.name == name
          and now.person_id == was.person_id
          and now.marks == was.marks
          and is_shortest(now.printed, names.forms_of(name), before, ids, at)
      } else {
        now == was
      }
    }
}

spec fn is_shortest(
  printed: names.Printed,
  own: names.Forms,
  paper: Credits,
  ids: [PersonId],
  at: Size,
) -> Bool {
  printed.byline
      == (if fits_another(paper, ids, own.short) { own.full.text } else { own.short.text })
    and printed.in_funding
      == if not fits_another(paper, ids, own.initials) {
        own.initials.text
      } else if not fits_another(paper, ids, own.short) {
        own.short.text
      } else if not fits_another(paper, ids, own.full) {
        own.full.text
      } else {
        names.with_position(own, at)
      }
}

spec fn fits_another(paper: Credits, ids: [PersonId], form: names.Form) -> Bool {
  any other in paper.authors { not ids.has(other.person_id) and fits(other, form) }
}

spec fn fits(author: Author, form: names.Form) -> Bool {
  names.forms_of(author.name).could_read_as(form) or author.printed.shows(form.text)
}

spec fn stands_for(entry: names.Entry, author: Author, ids: [PersonId]) -> Bool {
  if ids.has(author.person_id) {
    entry.person == ids[0]
  } else {
    entry.person == author.person_id
      and every form: names.Form { entry.could_read_as(form) == fits(author, form) }
  }
}

proof fn prints_shortest(entries: [names.Entry], paper: Credits, ids: [PersonId], at: Size) {
  require at < entries.size == paper.authors.size, ids.has(paper.authors[at].person_id)
  require every i, author in paper.authors { stands_for(entries[i], author, ids) }
  claim is_shortest(names.printed(entries, at), entries[at].forms, paper, ids, at)

  prove every i, other in paper.authors {
    (entries[i].person == entries[at].person) == ids.has(other.person_id)
  }

  // So the entries that `printed` compares with are exactly the other people's.
  prove every form: names.Form {
    names.could_be_another(entries, at, form) == fits_another(paper, ids, form)
  }
}

fn entries_of(people: [Person]) -> List<names.Entry> {
  people.map(person => names.Entry { person: person.id, forms: names.forms_of(person.name) })
}

spec fn people_in(authors: [Author]) -> [Person] {
  authors.map(author => Person { id: author.person_id, name: author.name })
}

spec fn describe(credits: Credits, people: [Profile]) -> Bool {
  credits.authors.size == people.size
    and affiliations.is_numbered(
      credits.affiliations,
      people.map(person => person.affiliations).flatten(),
    )
    and funding.credits_exactly(credits.funding, people.map(person => person.grants))
    and every at, author in credits.authors {
      author.person_id == people[at].id
        and author.name == people[at].name
        and affiliations.point_to(author.marks, credits.affiliations, people[at].affiliations)
    }
}

// Whether no institution or grant is listed twice, and no author has a mark twice.
spec fn have_no_repeats(credits: Credits) -> Bool {
  credits.affiliations.all_distinct(entry => entry.institution.id)
    and credits.funding.all_distinct(credit => (credit.grant.funder.id, credit.grant.award))
    and every author in credits.authors { author.marks.all_distinct(mark => mark) }
}

proof fn nothing_repeats(credits: Credits, people: [Profile]) {
  require describe(credits, people), team.are_consistent(people)
  claim have_no_repeats(credits)

  prove every at, entry in credits.affiliations {
    credits.affiliations.map(other => other.institution)[at] == entry.institution
      and people.any(person => person.affiliations.has(entry.institution))
  }

  prove every at, credit in credits.funding {
    credits.funding.map(other => other.grant)[at] == credit.grant
      and people.any(person => person.grants.has(credit.grant))
  }
}
