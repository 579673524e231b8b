// Abbreviates an author's name, as far as it can be without being taken for a co-author's.
import json { Json }
import unicode
import ./asides
import ./lines
import ./team { Name, PersonId }

// `key` is equal for texts that a reader couldn't tell apart, such as "J.-P. Roy" and "J. P. ROY".
pub type Form { pub readonly text: Text, key: Text }
  claim @key == key_of(@text)

// The ways to print one name: "J.S.", "J. Smith" and "Jane Smith".
pub data Forms { initials: Form, short: Form, full: Form }

// One place in an author list. A submitted paper has two for someone whose duplicate was on it.
// `stored` is how such a paper goes on printing the name, which today's rules may not give.
pub data Entry { person: PersonId, forms: Forms, stored: List<Form> = [] }

pub fn Entry.submitted(person: PersonId, name: Name, as_printed: Printed) -> Entry {
  claim result.person == person and result.forms == forms_of(name)
  claim every form: Form {
    result.could_read_as(form)
      == (forms_of(name).could_read_as(form) or as_printed.shows(form.text))
  }

  forms = forms_of(name)
  Entry {
    person,
    forms,
    stored: [forms.form_for(as_printed.byline), forms.form_for(as_printed.in_funding)],
  }
}

// Keys are slow to make, and a stored text is nearly always one of these.
fn Forms.form_for(self, text: Str) -> Form {
  claim result.text == text

  [@initials, @short, @full].first_where(form => form.text == text) else form_of(text)
}

// How one paper prints a name, in its author list and in its funding credits.
pub data Printed is Json { byline: Text, in_funding: Text }

pub spec fn Printed.shows(self, text: Text) -> Bool {
  key_of(text) == key_of(@byline) or key_of(text) == key_of(@in_funding)
}

// Returns the shortest forms of the name at `at` that fit none of the co-authors. An author list
// always has the family name. Only their positions tell namesakes apart.
pub fn printed(authors: [Entry], at: Size) -> Printed {
  require at < authors.size
  spec forms = authors[at].forms
  claim result.byline
    == if could_be_another(authors, at, forms.short) { forms.full.text } else { forms.short.text }

  // A funding credit without a position can only mean one author.
  claim result.in_funding == with_position(forms, at)
    or means_only(authors, at, forms.initials, result.in_funding)
    or means_only(authors, at, forms.short, result.in_funding)
    or means_only(authors, at, forms.full, result.in_funding)

  // It has the first of those that will do.
  claim result.in_funding
    == if not could_be_another(authors, at, forms.initials) {
      forms.initials.text
    } else if not could_be_another(authors, at, forms.short) {
      forms.short.text
    } else if not could_be_another(authors, at, forms.full) {
      forms.full.text
    } else {
      "{forms.full.text} (author {at + 1})"
    }

  own = authors[at].forms
  byline = if is_ambiguous(authors, at, own.short) { own.full } else { own.short }
  in_funding = if not is_ambiguous(authors, at, own.initials) {
    own.initials.text
  } else if not is_ambiguous(authors, at, byline) {
    byline.text
  } else {
    with_position(own, at)
  }

  Printed { byline: byline.text, in_funding }
}

// Two people's entries look the same only if neither has anything left to spell out.
pub proof fn abbreviations_differ(authors: [Entry], one: Size, other: Size) {
  require one < authors.size, other < authors.size, authors[one].person != authors[other].person
  claim if printed(authors, one).byline == printed(authors, other).byline {
    authors[one].forms.full.text == authors[other].forms.full.text
  }

  claim if key_of(printed(authors, one).byline) == key_of(printed(authors, other).byline) {
    authors[one].forms.full.key == authors[other].forms.full.key
  }
}

pub spec fn could_be_another(authors: [Entry], at: Int, form: Form) -> Bool {
  any other in 0..authors.size {
    authors[other].person != authors[at].person
      and (authors[other].forms.initials.key == form.key
        or authors[other].forms.short.key == form.key
        or authors[other].forms.full.key == form.key
        or any stored in authors[other].stored { stored.key == form.key })
  }
}

spec fn means_only(authors: [Entry], at: Int, form: Form, text: Text) -> Bool {
  text == form.text and not could_be_another(authors, at, form)
}

fn is_ambiguous(authors: [Entry], at: Size, form: Form) -> Bool {
  require at < authors.size
  claim result == could_be_another(authors, at, form)

  authors.any(other => other.person != authors[at].person and other.could_read_as(form))
}

pub fn Forms.could_read_as(self, form: Form) -> Bool {
  form.key == @initials.key or form.key == @short.key or form.key == @full.key
}

pub fn Entry.could_read_as(self, form: Form) -> Bool {
  @forms.could_read_as(form) or @stored.any(stored => stored.key == form.key)
}

pub fn with_position(own: Forms, at: Size) -> Text { "{own.full.text} (author {at + 1})" }

pub fn forms_of(name: Name) -> Forms {
  // Abbreviating either part would leave the other with half of the pair.
  (given, family) = if asides.run_between(name.given, name.family) {
    (as_sent(name.given), as_sent(name.family))
  } else {
    (words_of(name.given), with_suffix_whole(words_of(name.family)))
  }

  Forms {
    initials: form_of(abbreviate(given + family, "")),
    short: form_of("{abbreviate(given, " ")} {name.family}".trim()),
    full: form_of("{name.given} {name.family}".trim()),
  }
}

fn form_of(text: Str) -> Form { Form { text, key: key_of(text) } }

fn key_of(text: Str) -> Text {
  // Decomposing can turn a symbol into an accent, and a letter into one with a punctuation mark.
  folded = significant(unicode.fold_full(unicode.nfkd(significant(text))))

  var key = ""

  // Unicode doesn't decompose the Cyrillic twin of ç.
  for char in folded.replace("ҫ", "c\u{327}").chars {
    is_dot_of_i = char == '\u{307}' and key.ends_with("i")  // Turkish capitalizes i as İ.
    if not is_dot_of_i { key.push_char(look_alike(char)) }
  }

  key
}

// Drops spaces, punctuation and invisible characters.
fn significant(text: Str) -> Text {
  var kept = ""
  for char in text.chars {
    is_dropped = char.is_space()
      or unicode.is_punctuation_or_symbol(char)
      or unicode.is_default_ignorable(char)
      or char is '\u{2b9}'..='\u{2bf}'  // apostrophes that Unicode counts as letters
    if not is_dropped { kept.push_char(char) }
  }

  kept
}

// Gives one small letter for all those whose capitals look the same. README.md lists them.
table look_alike(letter: Char) -> Char {
  'α' or 'а'                      => 'a'
  'β' or 'в'                      => 'b'
  'с'                             => 'c'
  'ε' or 'е'                      => 'e'
  'ϝ'                             => 'f'
  'ԍ'                             => 'g'
  'η' or 'н'                      => 'h'
  'ɪ' or 'ι' or 'і' or 'ӏ' or 'ı' => 'i'
  'ϳ' or 'ј'                      => 'j'
  'κ' or 'к'                      => 'k'
  'μ' or 'ϻ' or 'м'               => 'm'
  'ν'                             => 'n'
  'ο' or 'о'                      => 'o'
  'ρ' or 'р'                      => 'p'
  'ԛ'                             => 'q'
  'ѕ'                             => 's'
  'τ' or 'т'                      => 't'
  'ѵ'                             => 'v'
  'ԝ'                             => 'w'
  'χ' or 'х'                      => 'x'
  'υ' or 'у' or 'ү'               => 'y'
  'ζ'                             => 'z'
  'ӕ'                             => 'æ'
  'đ' or 'ɖ'                      => 'ð'
  'ϸ'                             => 'þ'
  'б'                             => 'ƃ'
  'ь'                             => 'ƅ'
  'ↄ' or 'ͻ'                      => 'ɔ'
  'ә'                             => 'ə'
  'ꜫ' or 'ԑ'                      => 'ɛ'
  'ꙇ'                             => 'ɩ'
  'θ' or 'ѳ' or 'ө'               => 'ɵ'
  'ꙅ'                             => 'ƨ'
  'σ'                             => 'ʃ'
  'ӡ'                             => 'ʒ'
  'ԋ'                             => 'ƕ'
  'λ'                             => 'ʌ'
  'ң'                             => 'ⱨ'
  'қ'                             => 'ⱪ'
  'ͱ'                             => 'ⱶ'
  'ӈ'                             => 'ꜧ'
  'ͽ'                             => 'ꜿ'
  'ҟ'                             => 'ꝁ'
  'ꚙ'                             => 'ꝏ'
  'ч'                             => 'ɥ'
  'є'                             => 'ꞓ'
  'з'                             => 'ɜ'
  'и'                             => 'ͷ'
  'г'                             => 'γ'
  'п'                             => 'π'
  'ф'                             => 'φ'
  'ѱ'                             => 'ψ'
  '\u{326}'                       => '\u{327}'  // A comma below looks like a cedilla.
  else                            => letter
}

data Word { text: Text, stays_whole: Bool }

// Returns what an abbreviation keeps of a given or a family name.
fn words_of(part: Str) -> List<Word> {
  left = asides.left_out_of(part)
  if left != part and not left.char_list().any(lines.is_visible_letter_or_digit) {
    return as_sent(part)
  }

  unicode.words(left).map(text => Word { text, stays_whole: has_script_without_capitals(text) })
}

// The few caseless letters in Latin and Cyrillic, such as the click in "Nǃxau", don't count.
// Georgian does, since its capitals in Unicode are only for headings.
fn has_script_without_capitals(word: Str) -> Bool {
  lines.visible(word).char_list().any(char => match unicode.script(char) {
    :latin | :cyrillic => false
    :georgian => unicode.is_letter(char)
    else => unicode.category(char) == :other_letter
  })
}

const suffixes: List<Text> = ["Jr", "Jr.", "Sr", "Sr.", "II", "III", "IV"]

fn with_suffix_whole(take family: List<Word>) -> List<Word> {
  last = family.size - 1
  if family.size >= 2 and suffixes.has(family[last].text) { family[last].stays_whole = true }
  family
}

fn as_sent(part: Str) -> List<Word> { [Word { text: part, stays_whole: true }] }

// Puts `separator` between initials, and a space between a whole word and whatever is beside it.
fn abbreviate(words: [Word], separator: Str) -> Text {
  runs = words.chunks_by(word => word.stays_whole).map(run => if run.all(word => word.stays_whole) {
    run.map(word => word.text).join(" ")
  } else {
    join_filled(run.map(word => initials_of(word.text, separator)), separator)
  })

  join_filled(runs, " ")
}

// "Jean-Paul" becomes "J.-P.", and "J.R." has `separator` between its initials.
fn initials_of(word: Str, separator: Str) -> Text {
  halves = unicode.split_where(word, char => char is '-' | '\u{2010}' | '\u{2011}')
  join_filled(halves.map(half => join_filled(half.split('.').map(initial), separator)), "-")
}

fn join_filled(parts: [Text], separator: Str) -> Text {
  parts.filter(part => not part.is_empty()).join(separator)
}

// What begins with a digit or a caseless letter, such as "3rd", has no initial.
fn initial(word: Str) -> Text {
  (_, letters) = unicode.split_prefix_where(word, char => not lines.is_letter_or_digit(char))
  visible = significant(letters)
  first = visible.char_list().first() else return letters
  if not unicode.is_upper(first) and not unicode.is_lower(first) { return letters }
  "{unicode.first_graphemes(visible, 1)}."
}
