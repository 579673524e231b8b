// The order of a paper's alphabetical authors, which is no language's own.
import unicode
import ./lines
import ./team { Profile }

pub fn sorted(people: [Profile]) -> List<Profile> {
  claim is_permutation(result, people)
  claim every later in 0..result.size {
    every earlier in 0..later {
      result[earlier].id == result[later].id or sort_key(result[earlier]) < sort_key(result[later])
    }
  }

  in_order = people.sorted_by(sort_key)
  prove every later in 0..in_order.size {
    every earlier in 0..later { sort_key(in_order[earlier]) <= sort_key(in_order[later]) }
  }

  in_order
}

// Texts compare by code point, and one that begins another goes first.
pub fn sort_key(person: Profile) -> (Text, Text, Int) {
  claim result.2 == Int(person.id)  // So two people never tie.

  family: Str = if person.sort_as.is_empty() { person.name.family } else { person.sort_as }
  (plain_letters(family), plain_letters(person.name.given), Int(person.id))
}

// Decomposing leaves each accent as a mark of its own, which isn't a letter.
fn plain_letters(text: Str) -> Text {
  var plain = ""
  for char in unicode.lower(unicode.nfkd(lines.visible(text))).chars {
    match char {
      'ø' => plain.add("o")
      'ł' => plain.add("l")
      'đ' => plain.add("d")
      'ı' => plain.add("i")
      'ß' => plain.add("ss")
      'æ' => plain.add("ae")
      'œ' => plain.add("oe")
      else => if lines.is_letter_or_digit(char) { plain.push_char(char) }
    }
  }

  plain
}
