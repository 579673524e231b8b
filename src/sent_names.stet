// The names that a request may give, which mustn't read as more than one entry of an author list.
import json { Json }
import unicode
import ./lines { FilledLine, Line }
import ./team { Name }

// A route reads this and never a Name, which has to fit whatever is already stored.
pub data SentName is Json { given: Given, family: Family }

pub fn SentName.name(self) -> Name {
  claim result.given == @given and result.family == @family

  Name { given: @given, family: @family }
}

pub type Given = Line
  where is_one_entry(it), "can't have a square bracket, a comma or the word \"and\""

pub type Family = FilledLine
  where is_one_entry(it) and as_seen(it).char_list().any(lines.is_letter_or_digit),
    "needs a visible letter or digit, and can't have a square bracket, a comma or the word \"and\""

pub type SortName = Text
  where it.is_empty() or Family.of(it) is not none, "must be empty, or a valid family name"

fn is_one_entry(part: Str) -> Bool {
  // Split first, since the plain form of a lone accent, as in "and´s", begins with a space.
  unicode.split_where(part, is_gap).all(typed => {
    word = as_seen(typed)
    word != "and" and not word.bytes.any(byte => byte is '[' | ']' | ',')
  })
}

// Skips invisible characters, and makes wide or styled ones plain.
fn as_seen(text: Str) -> Text { unicode.nfkc(lines.visible(text)) }

fn is_gap(char: Char) -> Bool { char.is_space() or char == '\u{2800}' }  // Braille's space
