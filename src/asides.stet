// An aside is what a name has in parentheses, or in double quotes around whole words.
import ./lines

// Where a pair's two halves are, counted in characters.
data Pair { first: Size, last: Size }

// Leaves out each aside along with its pair. A parenthesis or a quote that has no partner stays.
pub fn left_out_of(text: Str) -> Text {
  chars = text.char_list()
  pairs = pairs_in(chars)
  var kept = ""
  for at, char in chars {
    if not pairs.any(pair => pair.first <= at <= pair.last) { kept.push_char(char) }
  }

  kept
}

// Whether an aside begins in `given` and ends in `family`.
pub fn run_between(given: Str, family: Str) -> Bool {
  space = given.char_count()
  pairs_in("{given} {family}".char_list()).any(pair => pair.first < space < pair.last)
}

// The two kinds are paired separately, so they may overlap, as in `"a (b" c)`.
fn pairs_in(chars: [Char]) -> List<Pair> { parentheses_in(chars) + quotes_in(chars) }

fn parentheses_in(chars: [Char]) -> List<Pair> {
  var pairs = List<Pair>(), opened = List<Size>()
  for at, char in chars {
    if role(char) == :opens { opened.push(at) }
    if role(char) == :closes and opened.pop() is some(first) {
      pairs.push(Pair { first, last: at })
    }
  }

  pairs
}

// A quote with letters on both sides, as in the Hebrew כ"ץ, neither opens nor closes a pair.
fn quotes_in(chars: [Char]) -> List<Pair> {
  var pairs = List<Pair>(), opened = List<Size>(), start = 0
  for word in chars.split_where(char => char.is_space() or role(char) is :opens | :closes) {
    first_letter = word.find_where(lines.is_visible_letter_or_digit) else word.size
    last_letter = word.find_last_where(lines.is_visible_letter_or_digit) else -1
    for at, char in word {
      if role(char) != :quote { continue }
      if at > last_letter and opened.pop() is some(first) {
        pairs.push(Pair { first, last: start + at })
      } else if at < first_letter {
        opened.push(start + at)
      }
    }

    start += word.size + 1
  }

  pairs
}

type Role = opens | closes | quote | other

// Languages differ on which way a curly quote faces, so only its place says which half it is.
table role(char: Char) -> Role {
  '(' or '（' or '﹙' or '︵' or '⁽' or '₍' => :opens
  ')' or '）' or '﹚' or '︶' or '⁾' or '₎' => :closes
  '"' or '\u{ff02}' or '“' or '”' or '„' or '\u{201f}' => :quote
  else                                      => :other
}
