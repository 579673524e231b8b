// An aside is what a name has in parentheses, or in double quotes around whole words.
import unicode
import ./lines

// The byte offsets of a pair's two halves.
data Pair { first: Size, last: Size }

// Leaves out each aside along with its pair. A parenthesis or a quote that has no partner stays.
pub fn left_out_of(text: Str) -> Text {
  pairs = pairs_in(text)
  var kept = ""
  for (at, char) in unicode.char_indices(text) {
    if not pairs.any(pair => pair.first <= at <= pair.last) { kept.push_char(char) }
  }

  kept
}

// Whether an aside begins in `given` and ends in `family`.
pub fn run_between(given: Str, family: Str) -> Bool {
  pairs_in("{given} {family}").any(pair => pair.first < given.size < pair.last)
}

// Parentheses and quotes are paired separately, so pairs may overlap, as in `"a (b" c)`.
fn pairs_in(text: Str) -> List<Pair> {
  var pairs = List<Pair>(), parentheses = List<Size>(), quotes = List<Size>()
  for (at, char) in unicode.char_indices(text) {
    match role(char) {
      :opens => parentheses.push(at)
      :closes => if parentheses.pop() is some(first) { pairs.push(Pair { first, last: at }) }
      :quote => if ends_word(text, at) and quotes.pop() is some(first) {
        pairs.push(Pair { first, last: at })
      } else if begins_word(text, at) {
        quotes.push(at)
      }
      :other => {}
    }
  }

  pairs
}

type Role = opens | closes | quote | other

// Languages differ on which way a curly quote faces, so only its place says which half it is.
table role(char: Char) -> Role {
  '(' or '（' or '﹙' or '︵' or '⁽' or '₍' => :opens
  ')' or '）' or '﹚' or '︶' or '⁾' or '₎' => :closes
  '"' or '\u{ff02}' or '“' or '”' or '„' or '\u{201f}' => :quote
  else                                      => :other
}

// A quote with letters on both sides, as in the Hebrew כ"ץ, neither begins nor ends a word.
fn begins_word(text: Str, at: Size) -> Bool {
  (_, before) = unicode.split_suffix_where(text[..at], is_within_word)
  not lines.has_visible_letter_or_digit(before)
}

fn ends_word(text: Str, at: Size) -> Bool {
  (after, _) = unicode.split_prefix_where(text[at..], is_within_word)
  not lines.has_visible_letter_or_digit(after)
}

fn is_within_word(char: Char) -> Bool { not char.is_space() and role(char) is :quote | :other }
