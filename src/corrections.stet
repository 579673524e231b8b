// An author's correction of their own name on a submitted paper. `ids` are all that person's, and
// the paper has an entry under more than one if a duplicate of theirs was on it.
import ./abbreviations { Forms, forms_of }
import ./credits { Author, Credits }
import ./look_alikes { Form, key_of }
import ./names { Printed }
import ./team { Name, PersonId }

// Gives `name` to the entries for `ids`. It's spelled out as far as the other people's names
// require, but those are left as they were printed.
pub fn apply(paper: Credits, ids: [PersonId], name: Name) -> Credits {
  claim only_renames(paper, result, ids, name)
  claim stands_apart(result, ids, name)

  own = forms_of(name)
  others = paper.authors.filter(author => not ids.has(author.person_id)).map(keys_taken_by)
  authors = List.filled_by(paper.authors.size, at => {
    author = paper.authors[at]
    if not ids.has(author.person_id) { return author }
    printed = names.shortest(own, at, form => others.any(keys => keys.has(form.key)))
    Author { ..author, name, printed }
  })

  Credits { ..paper, authors }
}

// An earlier release may have printed the name in a form that today's rules don't give.
fn keys_taken_by(author: Author) -> List<Text> {
  claim every form: Form { result.has(form.key) == could_mean(form, author) }

  today = forms_of(author.name)
  [
    today.initials.key,
    today.short.key,
    today.full.key,
    today.form_for(author.printed.byline).key,
    today.form_for(author.printed.in_funding).key,
  ]
}

// ## What the claims mean

// Whether the entries for `ids` now have `name`, in the shortest forms that can mean nobody else,
// and nothing else has changed.
pub spec fn only_renames(before: Credits, after: Credits, ids: [PersonId], name: Name) -> Bool {
  after.affiliations == before.affiliations
    and after.funding == before.funding
    and after.authors.size == before.authors.size
    and every at, was in before.authors {
      now = after.authors[at]
      if ids.has(was.person_id) {
        now.name == name
          and now.person_id == was.person_id
          and now.marks == was.marks
          and is_shortest(now.printed, forms_of(name), before, ids, at)
      } else {
        now == was
      }
    }
}

spec fn is_shortest(
  printed: Printed,
  own: Forms,
  paper: Credits,
  ids: [PersonId],
  at: Size,
) -> Bool {
  printed.byline
      == (if could_mean_co_author(own.short, paper, ids) { own.full.text } else { own.short.text })
    and printed.in_funding
      == if not could_mean_co_author(own.initials, paper, ids) {
        own.initials.text
      } else if not could_mean_co_author(own.short, paper, ids) {
        own.short.text
      } else if not could_mean_co_author(own.full, paper, ids) {
        own.full.text
      } else {
        "{own.full.text} (author {at + 1})"
      }
}

// A person's own second entry isn't a co-author.
spec fn could_mean_co_author(form: Form, paper: Credits, ids: [PersonId]) -> Bool {
  any other in paper.authors { not ids.has(other.person_id) and could_mean(form, other) }
}

// Whether `form` looks like the author's name, by today's rules or as the paper prints it.
spec fn could_mean(form: Form, author: Author) -> Bool {
  today = forms_of(author.name)
  form.key == today.initials.key
    or form.key == today.short.key
    or form.key == today.full.key
    or looks_as_printed(form.text, author.printed)
}

spec fn looks_as_printed(text: Text, printed: Printed) -> Bool {
  key_of(text) == key_of(printed.byline) or key_of(text) == key_of(printed.in_funding)
}

// Whether the new name is spelled out before it can be taken for what's printed of anyone else.
// `only_renames` implies this, but only as long as `could_mean` is right.
spec fn stands_apart(paper: Credits, ids: [PersonId], name: Name) -> Bool {
  in_full = forms_of(name).full.text
  every at, author in paper.authors {
    every other in paper.authors {
      if ids.has(author.person_id) and not ids.has(other.person_id) {
        (author.printed.byline == in_full
            or not looks_as_printed(author.printed.byline, other.printed))
          and (author.printed.in_funding == "{in_full} (author {at + 1})"
            or not looks_as_printed(author.printed.in_funding, other.printed))
      }
    }
  }
}
