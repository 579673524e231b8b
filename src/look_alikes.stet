// Decides which spellings a reader couldn't tell apart.
import unicode
import ./lines

// `key` is equal for texts that a reader couldn't tell apart, such as "J.-P. Roy" and "J. P. ROY".
pub type Form { pub readonly text: Text, pub readonly key: Text }
  claim @key == key_of(@text)

pub fn form_of(text: Str) -> Form { Form { text, key: key_of(text) } }

pub fn key_of(text: Str) -> Text {
  // Decomposing can turn a symbol into an accent, and a letter into one with a punctuation mark.
  folded = lines.significant(unicode.fold_full(unicode.nfkd(lines.significant(text))))

  var key = ""
  for char in folded.chars {
    is_dot_of_i = char == '\u{307}' and key.ends_with("i")  // Turkish capitalizes i as İ.
    if is_dot_of_i { continue }
    if look_alike(char) is some(spelling) { key.add(spelling) } else { key.push_char(char) }
  }

  key
}

// Gives one spelling for all the letters whose capitals look the same. Both sides are small and
// decomposed (Unicode's NFKD). A new letter also goes in README.md and in look_alikes.tests.
table look_alike(letter: Char) -> Str? {
  'α' or 'а'                      => "a"
  'β' or 'в'                      => "b"
  'с'                             => "c"
  'ε' or 'е'                      => "e"
  'ϝ'                             => "f"
  'ԍ'                             => "g"
  'η' or 'н'                      => "h"
  'ɪ' or 'ι' or 'і' or 'ӏ' or 'ı' => "i"
  'ϳ' or 'ј'                      => "j"
  'κ' or 'к'                      => "k"
  'μ' or 'ϻ' or 'м'               => "m"
  'ν'                             => "n"
  'ο' or 'о'                      => "o"
  'ρ' or 'р'                      => "p"
  'ԛ'                             => "q"
  'ѕ'                             => "s"
  'τ' or 'т'                      => "t"
  'ѵ'                             => "v"
  'ԝ'                             => "w"
  'χ' or 'х'                      => "x"
  'υ' or 'у' or 'ү'               => "y"
  'ζ'                             => "z"
  'ӕ'                             => "æ"
  'đ' or 'ɖ'                      => "ð"
  'ϸ'                             => "þ"
  'б'                             => "ƃ"
  'ь'                             => "ƅ"
  'ↄ' or 'ͻ'                      => "ɔ"
  'ә'                             => "ə"
  'ꜫ' or 'ԑ'                      => "ɛ"
  'ꙇ'                             => "ɩ"
  'θ' or 'ѳ' or 'ө'               => "ɵ"
  'ꙅ'                             => "ƨ"
  'σ'                             => "ʃ"
  'ӡ'                             => "ʒ"
  'ԋ'                             => "ƕ"
  'λ'                             => "ʌ"
  'ң'                             => "ⱨ"
  'қ'                             => "ⱪ"
  'ͱ'                             => "ⱶ"
  'ӈ'                             => "ꜧ"
  'ͽ'                             => "ꜿ"
  'ҟ'                             => "ꝁ"
  'ꚙ'                             => "ꝏ"
  'ч'                             => "ɥ"
  'є'                             => "ꞓ"
  'з'                             => "ɜ"
  'и'                             => "ͷ"
  'г'                             => "γ"
  'п'                             => "π"
  'ф'                             => "φ"
  'ѱ'                             => "ψ"
  'ҫ'                             => "c\u{327}"  // Unicode decomposes ç, but not its twin.
  '\u{326}'                       => "\u{327}"   // A comma below looks like a cedilla.
  else                            => none
}
