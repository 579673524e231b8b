// The text that may be printed in a paper's credits.
import unicode

pub type Line = Text
  where it.char_count() <= 200 and is_printable(it),
    "must be one line of up to 200 characters, with no space at either end"

pub type FilledLine = Line where it.char_list().any(is_letter_or_digit), "needs a letter or a digit"

pub type Title = Text
  where 1 <= it.char_count() <= 1000 and is_printable(it),
    "must be one line of 1 to 1000 characters, with no space at either end"

fn is_printable(text: Str) -> Bool {
  text == unicode.trim(text) and not text.char_list().any(char => char.is_unsafe_to_print())
}

pub fn is_letter_or_digit(char: Char) -> Bool { unicode.is_letter(char) or unicode.is_digit(char) }

pub fn is_visible_letter_or_digit(char: Char) -> Bool {
  is_letter_or_digit(char) and not is_invisible(char)
}

pub fn visible(text: Str) -> Text { unicode.split_where(text, is_invisible).join("") }

fn is_invisible(char: Char) -> Bool {
  unicode.is_default_ignorable(char)
    or char is '\u{fff9}'..='\u{fffb}'    // the controls around an annotation
    or char is '\u{13430}'..='\u{13442}'  // hieroglyphs' controls, and their two blank letters
}

// Drops spaces, punctuation and most invisible characters. Names are matched by what's left, and an
// initial is taken from it too, so a change here changes both. Unlike `visible`, it keeps the two
// ranges that `is_invisible` adds to Unicode's own list.
pub fn significant(text: Str) -> Text {
  var kept = ""
  for char in text.chars {
    is_dropped = char.is_space()
      or unicode.is_punctuation_or_symbol(char)
      or unicode.is_default_ignorable(char)
      or char is '\u{2b9}'..='\u{2bf}'  // apostrophes that Unicode counts as letters
    if not is_dropped { kept.push_char(char) }
  }

  kept
}

expect Line.of("") is not none
expect Line.of(each(" Smith", "Smith\u{a0}", "a\nb", "a\u{202e}b", "a\u{0}b")) is none
expect Line.of("é".repeat(200)) is not none and Line.of("é".repeat(201)) is none
expect FilledLine.of(each("O'Neil", "王", "80NM0018")) is not none
expect FilledLine.of(each("", "-", "\u{200b}", " Smith")) is none

expect visible("a -\u{200b}\u{fff9}\u{13441}") == "a -"
expect significant("a -\u{200b}\u{fff9}\u{13441}") == "a\u{fff9}\u{13441}"
