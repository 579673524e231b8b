// Chooses the form of a name that a paper prints: the shortest that can't be taken for a
// co-author's. abbreviations.stet makes the forms, and look_alikes.stet says which of them match.
import json { Json }
import ./abbreviations { Forms }
import ./look_alikes { Form, key_of }

// How one paper prints a name, in its author list and in its funding credits.
pub data Printed is Json { byline: Text, in_funding: Text }

// Returns how a draft prints the name at `at`. Each of `authors` is a different person.
pub fn printed(authors: [Forms], at: Size) -> Printed {
  require at < authors.size
  spec own = authors[at]
  claim result.byline
    == if could_be_another(authors, at, own.short) { own.full.text } else { own.short.text }

  // So a funding credit without a position can only mean one author.
  claim result.in_funding
    == if not could_be_another(authors, at, own.initials) {
      own.initials.text
    } else if not could_be_another(authors, at, own.short) {
      own.short.text
    } else if not could_be_another(authors, at, own.full) {
      own.full.text
    } else {
      "{own.full.text} (author {at + 1})"
    }

  shortest(authors[at], at, form => is_ambiguous(authors, at, form))
}

// Returns the shortest forms of a name that no co-author has taken. An author list always has the
// family name. Only their positions tell namesakes apart.
pub fn shortest(own: Forms, at: Size, is_taken: fn(Form) -> Bool) -> Printed {
  byline = if is_taken(own.short) { own.full } else { own.short }
  in_funding = if not is_taken(own.initials) {
    own.initials.text
  } else if not is_taken(byline) {
    byline.text
  } else {
    "{own.full.text} (author {at + 1})"
  }

  Printed { byline: byline.text, in_funding }
}

fn is_ambiguous(authors: [Forms], at: Size, form: Form) -> Bool {
  require at < authors.size
  claim result == could_be_another(authors, at, form)

  for other, forms in authors {
    if other != at and forms.any_looks_like(form) { return true }
  }

  false
}

spec fn could_be_another(authors: [Forms], at: Int, form: Form) -> Bool {
  any other in 0..authors.size {
    other != at
      and (authors[other].initials.key == form.key
        or authors[other].short.key == form.key
        or authors[other].full.key == form.key)
  }
}

// Two people's bylines look the same only if neither has anything left to spell out.
pub proof fn abbreviations_differ(authors: [Forms], one: Size, other: Size) {
  require one < authors.size, other < authors.size, one != other
  claim if printed(authors, one).byline == printed(authors, other).byline {
    authors[one].full.text == authors[other].full.text
  }

  claim if key_of(printed(authors, one).byline) == key_of(printed(authors, other).byline) {
    authors[one].full.key == authors[other].full.key
  }
}
