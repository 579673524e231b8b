// An aside is what a name has in parentheses, or in double quotes around whole words.
import unicode
import ./lines

// The byte offsets of a pair's two halves.
data Pair { first: Size, last: Size }

// Returns the text without its asides or their pairs. A parenthesis or a quote that has no partner
// stays.
pub fn strip(text: Str) -> Text {
  pairs = pairs_in(text)
  var kept = ""
  for (at, char) in unicode.char_indices(text) {
    if not pairs.any(pair => pair.first <= at <= pair.last) { kept.push_char(char) }
  }

  kept
}

// Whether an aside begins in `given` and ends in `family`.
pub fn run_between(given: Str, family: Str) -> Bool {
  pairs_in("{given} {family}").any(pair => pair.first < given.size < pair.last)
}

// The two kinds are paired separately, so they may overlap, as in `"a (b" c)`.
fn pairs_in(text: Str) -> List<Pair> { parentheses_in(text) + quotes_in(text) }

fn parentheses_in(text: Str) -> List<Pair> {
  var pairs = List<Pair>(), opened = List<Size>()
  for (at, char) in unicode.char_indices(text) {
    if role(char) == :opens { opened.push(at) }
    if role(char) == :closes and opened.pop() is some(first) {
      pairs.push(Pair { first, last: at })
    }
  }

  pairs
}

// A quote with letters on both sides, as in the Hebrew כ"ץ, neither opens nor closes a pair.
fn quotes_in(text: Str) -> List<Pair> {
  var pairs = List<Pair>(), opened = List<Size>()
  chars = unicode.char_indices(text).list()
  for word in chars.split_where(((_, char)) => char.is_space() or role(char) is :opens | :closes) {
    letters = word.filter(((_, char)) => lines.is_visible_letter_or_digit(char))
    for (at, char) in word {
      if role(char) != :quote { continue }
      ends_word = letters.is_empty() or at > letters[letters.size - 1].0
      begins_word = letters.is_empty() or at < letters[0].0
      if ends_word and opened.pop() is some(first) {
        pairs.push(Pair { first, last: at })
      } else if begins_word {
        opened.push(at)
      }
    }
  }

  pairs
}

type Role = opens | closes | quote | other

// Languages differ on which way a curly quote faces, so only its place says which half it is.
table role(char: Char) -> Role {
  '(' or '（' or '﹙' or '︵' or '⁽' or '₍' => :opens
  ')' or '）' or '﹚' or '︶' or '⁾' or '₎' => :closes
  '"' or '\u{ff02}' or '“' or '”' or '„' or '\u{201f}' => :quote
  else                                      => :other
}
