// Abbreviates one name, without regard to anyone else's.
import unicode
import ./asides
import ./lines
import ./look_alikes { Form, form_of }
import ./team { Name }

// The ways to print one name: "J.S.", "J. Smith" and "Jane Smith".
pub data Forms { initials: Form, short: Form, full: Form }

pub fn Forms.any_looks_like(self, form: Form) -> Bool {
  form.key == @initials.key or form.key == @short.key or form.key == @full.key
}

pub fn forms_of(name: Name) -> Forms {
  // Abbreviating either part would leave the other with half of the pair.
  (given, family) = if asides.run_between(name.given, name.family) {
    (as_sent(name.given), as_sent(name.family))
  } else {
    (words_of(name.given), with_suffix_whole(words_of(name.family)))
  }

  Forms {
    initials: form_of(abbreviate(given + family, "")),
    short: form_of("{abbreviate(given, " ")} {name.family}".trim()),
    full: form_of("{name.given} {name.family}".trim()),
  }
}

// Keys are slow to make, so this reuses one of these forms if it has that text.
pub fn Forms.form_for(self, text: Str) -> Form {
  claim result.text == text

  [@initials, @short, @full].first_where(form => form.text == text) else form_of(text)
}

data Word { text: Text, stays_whole: Bool }

// Returns what an abbreviation keeps of a given or a family name.
fn words_of(part: Str) -> List<Word> {
  left = asides.strip(part)
  if left != part and not left.char_list().any(lines.is_visible_letter_or_digit) {
    return as_sent(part)
  }

  unicode.words(left).map(text => Word { text, stays_whole: has_script_without_capitals(text) })
}

// The few caseless letters in Latin and Cyrillic, such as the click in "Nǃxau", don't count.
// Georgian does, since its capitals in Unicode are only for headings.
fn has_script_without_capitals(word: Str) -> Bool {
  lines.visible(word).char_list().any(char => match unicode.script(char) {
    :latin | :cyrillic => false
    :georgian => unicode.is_letter(char)
    else => unicode.category(char) == :other_letter
  })
}

const suffixes: List<Text> = ["Jr", "Jr.", "Sr", "Sr.", "II", "III", "IV"]

fn with_suffix_whole(take family: List<Word>) -> List<Word> {
  last = family.size - 1
  if family.size >= 2 and suffixes.has(family[last].text) { family[last].stays_whole = true }
  family
}

fn as_sent(part: Str) -> List<Word> { [Word { text: part, stays_whole: true }] }

// Puts `separator` between initials, and a space between a whole word and whatever is beside it.
fn abbreviate(words: [Word], separator: Str) -> Text {
  runs = words.chunks_by(word => word.stays_whole).map(run => if run.all(word => word.stays_whole) {
    run.map(word => word.text).join(" ")
  } else {
    join_filled(run.map(word => initials_of(word.text, separator)), separator)
  })

  join_filled(runs, " ")
}

// "Jean-Paul" becomes "J.-P.", and "J.R." has `separator` between its initials.
fn initials_of(word: Str, separator: Str) -> Text {
  halves = unicode.split_where(word, char => char is '-' | '\u{2010}' | '\u{2011}')
  join_filled(halves.map(half => join_filled(half.split('.').map(initial), separator)), "-")
}

fn join_filled(parts: [Text], separator: Str) -> Text {
  parts.filter(part => not part.is_empty()).join(separator)
}

// What begins with a digit or a caseless letter, such as "3rd", has no initial.
fn initial(word: Str) -> Text {
  (_, letters) = unicode.split_prefix_where(word, char => not lines.is_letter_or_digit(char))
  significant = lines.significant(letters)
  first = significant.char_list().first() else return letters
  if not unicode.is_upper(first) and not unicode.is_lower(first) { return letters }
  "{unicode.first_graphemes(significant, 1)}."
}
