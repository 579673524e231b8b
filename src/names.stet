// Abbreviates an author's name, as far as it can be without being taken for a co-author's.
import json { Json }
import unicode
import ./asides
import ./lines
import ./team { Name }

// `key` is equal for texts that a reader couldn't tell apart, such as "J.-P. Roy" and "J. P. ROY".
pub type Form { pub readonly text: Text, pub readonly key: Text }
  claim @key == key_of(@text)

// The ways to print one name: "J.S.", "J. Smith" and "Jane Smith".
pub data Forms { initials: Form, short: Form, full: Form }

// How one paper prints a name, in its author list and in its funding credits.
pub data Printed is Json { byline: Text, in_funding: Text }

// Returns how a draft prints the name at `at`. Each of `authors` is a different person.
pub fn printed(authors: [Forms], at: Size) -> Printed {
  require at < authors.size
  spec own = authors[at]
  claim result.byline
    == if could_be_another(authors, at, own.short) { own.full.text } else { own.short.text }

  // So a funding credit without a position can only mean one author.
  claim result.in_funding
    == if not could_be_another(authors, at, own.initials) {
      own.initials.text
    } else if not could_be_another(authors, at, own.short) {
      own.short.text
    } else if not could_be_another(authors, at, own.full) {
      own.full.text
    } else {
      "{own.full.text} (author {at + 1})"
    }

  shortest(authors[at], at, form => is_ambiguous(authors, at, form))
}

// Returns the shortest forms of a name that no co-author has taken. An author list always has the
// family name. Only their positions tell namesakes apart.
pub fn shortest(own: Forms, at: Size, is_taken: fn(Form) -> Bool) -> Printed {
  byline = if is_taken(own.short) { own.full } else { own.short }
  in_funding = if not is_taken(own.initials) {
    own.initials.text
  } else if not is_taken(byline) {
    byline.text
  } else {
    "{own.full.text} (author {at + 1})"
  }

  Printed { byline: byline.text, in_funding }
}

fn is_ambiguous(authors: [Forms], at: Size, form: Form) -> Bool {
  require at < authors.size
  claim result == could_be_another(authors, at, form)

  for other, forms in authors {
    if other != at and forms.any_looks_like(form) { return true }
  }

  false
}

spec fn could_be_another(authors: [Forms], at: Int, form: Form) -> Bool {
  any other in 0..authors.size {
    other != at
      and (authors[other].initials.key == form.key
        or authors[other].short.key == form.key
        or authors[other].full.key == form.key)
  }
}

// Two people's bylines look the same only if neither has anything left to spell out.
pub proof fn abbreviations_differ(authors: [Forms], one: Size, other: Size) {
  require one < authors.size, other < authors.size, one != other
  claim if printed(authors, one).byline == printed(authors, other).byline {
    authors[one].full.text == authors[other].full.text
  }

  claim if key_of(printed(authors, one).byline) == key_of(printed(authors, other).byline) {
    authors[one].full.key == authors[other].full.key
  }
}

fn Forms.any_looks_like(self, form: Form) -> Bool {
  form.key == @initials.key or form.key == @short.key or form.key == @full.key
}

pub fn forms_of(name: Name) -> Forms {
  // Abbreviating either part would leave the other with half of the pair.
  (given, family) = if asides.run_between(name.given, name.family) {
    (as_sent(name.given), as_sent(name.family))
  } else {
    (words_of(name.given), with_suffix_whole(words_of(name.family)))
  }

  Forms {
    initials: form_of(abbreviate(given + family, "")),
    short: form_of("{abbreviate(given, " ")} {name.family}".trim()),
    full: form_of("{name.given} {name.family}".trim()),
  }
}

// Keys are slow to make, so this reuses one of these forms if it has that text.
pub fn Forms.form_for(self, text: Str) -> Form {
  claim result.text == text

  [@initials, @short, @full].first_where(form => form.text == text) else form_of(text)
}

fn form_of(text: Str) -> Form { Form { text, key: key_of(text) } }

pub fn key_of(text: Str) -> Text {
  // Decomposing can turn a symbol into an accent, and a letter into one with a punctuation mark.
  folded = significant(unicode.fold_full(unicode.nfkd(significant(text))))

  var key = ""

  // Unicode doesn't decompose the Cyrillic twin of ç.
  for char in folded.replace("ҫ", "c\u{327}").chars {
    is_dot_of_i = char == '\u{307}' and key.ends_with("i")  // Turkish capitalizes i as İ.
    if not is_dot_of_i { key.push_char(look_alike(char)) }
  }

  key
}

// Drops spaces, punctuation and invisible characters.
fn significant(text: Str) -> Text {
  var kept = ""
  for char in text.chars {
    is_dropped = char.is_space()
      or unicode.is_punctuation_or_symbol(char)
      or unicode.is_default_ignorable(char)
      or char is '\u{2b9}'..='\u{2bf}'  // apostrophes that Unicode counts as letters
    if not is_dropped { kept.push_char(char) }
  }

  kept
}

// Gives one small letter for all those whose capitals look the same. README.md lists them.
table look_alike(letter: Char) -> Char {
  'α' or 'а'                      => 'a'
  'β' or 'в'                      => 'b'
  'с'                             => 'c'
  'ε' or 'е'                      => 'e'
  'ϝ'                             => 'f'
  'ԍ'                             => 'g'
  'η' or 'н'                      => 'h'
  'ɪ' or 'ι' or 'і' or 'ӏ' or 'ı' => 'i'
  'ϳ' or 'ј'                      => 'j'
  'κ' or 'к'                      => 'k'
  'μ' or 'ϻ' or 'м'               => 'm'
  'ν'                             => 'n'
  'ο' or 'о'                      => 'o'
  'ρ' or 'р'                      => 'p'
  'ԛ'                             => 'q'
  'ѕ'                             => 's'
  'τ' or 'т'                      => 't'
  'ѵ'                             => 'v'
  'ԝ'                             => 'w'
  'χ' or 'х'                      => 'x'
  'υ' or 'у' or 'ү'               => 'y'
  'ζ'                             => 'z'
  'ӕ'                             => 'æ'
  'đ' or 'ɖ'                      => 'ð'
  'ϸ'                             => 'þ'
  'б'                             => 'ƃ'
  'ь'                             => 'ƅ'
  'ↄ' or 'ͻ'                      => 'ɔ'
  'ә'                             => 'ə'
  'ꜫ' or 'ԑ'                      => 'ɛ'
  'ꙇ'                             => 'ɩ'
  'θ' or 'ѳ' or 'ө'               => 'ɵ'
  'ꙅ'                             => 'ƨ'
  'σ'                             => 'ʃ'
  'ӡ'                             => 'ʒ'
  'ԋ'                             => 'ƕ'
  'λ'                             => 'ʌ'
  'ң'                             => 'ⱨ'
  'қ'                             => 'ⱪ'
  'ͱ'                             => 'ⱶ'
  'ӈ'                             => 'ꜧ'
  'ͽ'                             => 'ꜿ'
  'ҟ'                             => 'ꝁ'
  'ꚙ'                             => 'ꝏ'
  'ч'                             => 'ɥ'
  'є'                             => 'ꞓ'
  'з'                             => 'ɜ'
  'и'                             => 'ͷ'
  'г'                             => 'γ'
  'п'                             => 'π'
  'ф'                             => 'φ'
  'ѱ'                             => 'ψ'
  '\u{326}'                       => '\u{327}'  // A comma below looks like a cedilla.
  else                            => letter
}

data Word { text: Text, stays_whole: Bool }

// Returns what an abbreviation keeps of a given or a family name.
fn words_of(part: Str) -> List<Word> {
  left = asides.left_out_of(part)
  if left != part and not left.char_list().any(lines.is_visible_letter_or_digit) {
    return as_sent(part)
  }

  unicode.words(left).map(text => Word { text, stays_whole: has_script_without_capitals(text) })
}

// The few caseless letters in Latin and Cyrillic, such as the click in "Nǃxau", don't count.
// Georgian does, since its capitals in Unicode are only for headings.
fn has_script_without_capitals(word: Str) -> Bool {
  lines.visible(word).char_list().any(char => match unicode.script(char) {
    :latin | :cyrillic => false
    :georgian => unicode.is_letter(char)
    else => unicode.category(char) == :other_letter
  })
}

const suffixes: List<Text> = ["Jr", "Jr.", "Sr", "Sr.", "II", "III", "IV"]

fn with_suffix_whole(take family: List<Word>) -> List<Word> {
  last = family.size - 1
  if family.size >= 2 and suffixes.has(family[last].text) { family[last].stays_whole = true }
  family
}

fn as_sent(part: Str) -> List<Word> { [Word { text: part, stays_whole: true }] }

// Puts `separator` between initials, and a space between a whole word and whatever is beside it.
fn abbreviate(words: [Word], separator: Str) -> Text {
  runs = words.chunks_by(word => word.stays_whole).map(run => if run.all(word => word.stays_whole) {
    run.map(word => word.text).join(" ")
  } else {
    join_filled(run.map(word => initials_of(word.text, separator)), separator)
  })

  join_filled(runs, " ")
}

// "Jean-Paul" becomes "J.-P.", and "J.R." has `separator` between its initials.
fn initials_of(word: Str, separator: Str) -> Text {
  halves = unicode.split_where(word, char => char is '-' | '\u{2010}' | '\u{2011}')
  join_filled(halves.map(half => join_filled(half.split('.').map(initial), separator)), "-")
}

fn join_filled(parts: [Text], separator: Str) -> Text {
  parts.filter(part => not part.is_empty()).join(separator)
}

// What begins with a digit or a caseless letter, such as "3rd", has no initial.
fn initial(word: Str) -> Text {
  (_, letters) = unicode.split_prefix_where(word, char => not lines.is_letter_or_digit(char))
  visible = significant(letters)
  first = visible.char_list().first() else return letters
  if not unicode.is_upper(first) and not unicode.is_lower(first) { return letters }
  "{unicode.first_graphemes(visible, 1)}."
}
