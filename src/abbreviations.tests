import random
import ./lines { FilledLine, Line }
import ./samples { every_char, one_of }

fn texts_of(given: Str, family: Str) -> List<Text> {
  forms = forms_of(Name { given, family })
  [forms.initials.text, forms.short.text, forms.full.text]
}

expect texts_of("Jane", "Smith") == ["J.S.", "J. Smith", "Jane Smith"]
expect texts_of("Jean-Paul Henri", "Roy") == ["J.-P.H.R.", "J.-P. H. Roy", "Jean-Paul Henri Roy"]
expect texts_of("J.R.", "Lloyd-Jones") == ["J.R.L.-J.", "J. R. Lloyd-Jones", "J.R. Lloyd-Jones"]
expect texts_of("Tonie", "van Dam") == ["T.v.D.", "T. van Dam", "Tonie van Dam"]
expect texts_of("E\u{301}va", "Kis") == ["E\u{301}.K.", "E\u{301}. Kis", "E\u{301}va Kis"]
expect texts_of("Robert (Bob)", "Fry") == ["R.F.", "R. Fry", "Robert (Bob) Fry"]
expect texts_of("", "Sukarno") == ["S.", "Sukarno", "Sukarno"]
expect texts_of("小明", "王") == ["小明 王", "小明 王", "小明 王"]
expect texts_of("Keʻala", "Nǃxau")[0] == "K.N." and texts_of("Mª", "\u{3164}Paz")[0] == "M.P."

test "a part with no visible letter or digit outside its pairs is printed as sent" {
  part = each("(Bob)", "“Bob”", "(Bob) (Lee)", "(Bob)-", "\u{3164} (Bob)")
  expect texts_of(part, "Fry") == ["{part} F.", "{part} Fry", "{part} Fry"]
  expect texts_of("Jo", "({part})")[0] == "J. ({part})"
}

test "a name with a pair that runs from one part into the other isn't abbreviated" {
  (given, family) = each(("Robert (Bob", "Fry)"), ("Robert “Bob", "Fry” Lee"))
  expect texts_of(given, family) == List.filled(3, "{given} {family}")
}

expect texts_of("()", "Fry") == ["() F.", "() Fry", "() Fry"]
expect texts_of("-", "Sukarno") == ["S.", "Sukarno", "- Sukarno"]
expect texts_of("Robert (Bob", "Fry")[0] == "R.B.F." and texts_of("Robert", "Fry)")[0] == "R.F."

test "any name can be printed" (name: Name) {
  forms = forms_of(name)
  expect not forms.initials.text.is_empty()
  expect forms.short.text.ends_with(name.family) and forms.full.text.ends_with(name.family)
}

test "a word stays whole in every script that has no capitals, even beside a Latin letter" {
  set_time_limit(120s)
  letters =
    every_char(char => unicode.is_letter(char) and unicode.category(char) != :modifier_letter)

  // Unicode has capitals for Georgian, but they're only for headings, and never begin a name.
  with_capitals = Set.of(letters.filter(unicode.is_upper).map(unicode.script))
  for letter in letters {
    script = unicode.script(letter)
    if with_capitals.has(script) and script != :georgian { continue }
    if lines.visible("{letter}").is_empty() { continue }
    expect texts_of("Jo {letter}.{letter}", "Li{letter}")[0] == "J. {letter}.{letter} Li{letter}"
  }
}

// ## Drawn names

const words_with_capitals: List<Text> = ["Wei", "Jean-Paul", "J.R.", "van", "O'Neil", "Анна"]

const words_without_capitals: List<Text> = [
  "伟",
  "민준",
  "कुमार",
  "ए.",
  "א.ב.",
  `כ"ץ`,
  "عبد",
  "ნინო",
  "민\u{2010}준",
  "'אבי'",
  "علی\u{200c}رضا",
]

// Returns one to three of `words`.
fn draw_words(edit rng: random.Rng, words: [Text]) -> List<Text> {
  count = 1 + rng.below(3)
  List.filled_by(count, _ => one_of(edit rng, words))
}

const pairs: List<Text> = [
  "(_)",
  "（_）",
  "(_）",
  `"_"`,
  "\u{ff02}_\u{ff02}",
  "“_”",
  "„_“",
  "„_”",
  "”_”",
]

// Puts up to two pairs among `words`, each around words of any script and perhaps other pairs.
fn with_asides(edit rng: random.Rng, take words: List<Text>, depth: Int = 2) -> Text {
  for _ in 0..rng.below(depth + 1) {
    inner = draw_words(edit rng, words_with_capitals + words_without_capitals)
    aside = one_of(edit rng, pairs).replace("_", with_asides(edit rng, inner, depth - 1))
    words.insert(rng.below(words.size + 1), aside)
  }

  words.join(" ")
}

test "a name is abbreviated as if it had nothing in parentheses or quotes" (seed: u64) {
  var rng = random.new(seed)
  given = draw_words(edit rng, words_with_capitals + words_without_capitals)
  family = draw_words(edit rng, words_with_capitals + words_without_capitals)
  (sent_given, sent_family) = (with_asides(edit rng, given), with_asides(edit rng, family))

  expect texts_of(sent_given, sent_family) == [
    texts_of(given.join(" "), family.join(" "))[0],
    texts_of(given.join(" "), sent_family)[1],
    "{sent_given} {sent_family}",
  ]
}

// Prints a word at a time, with a space before and after each that has no capitals.
fn word_by_word(words: [Text], separator: Str) -> Text {
  initials = Map.of_pairs([("Jean-Paul", "J.-P."), ("J.R.", "J.{separator}R.")])
  spaced = words.map(word => {
    if words_without_capitals.has(word) { return " {word} " }
    (initials.get(word) else "{word.char_list()[0]}.") + separator
  })

  unicode.words(spaced.join("")).join(" ")
}

test "each word without capitals is printed as sent, apart from its neighbors" (seed: u64) {
  var rng = random.new(seed)
  given = draw_words(edit rng, words_with_capitals + words_without_capitals)
  family = draw_words(edit rng, words_with_capitals + words_without_capitals)
  expect texts_of(given.join(" "), family.join(" "))[..2]
    == [word_by_word(given + family, ""), "{word_by_word(given, " ")} {family.join(" ")}"]
}

test "a suffix follows the initials that the name would have without it" (seed: u64) {
  var rng = random.new(seed)
  given = draw_words(edit rng, words_with_capitals + words_without_capitals).join(" ")
  family = draw_words(edit rng, words_with_capitals + words_without_capitals)
  for suffix in ["Jr", "Jr.", "Sr", "Sr.", "II", "III", "IV"] {
    expect texts_of(given, with_asides(edit rng, family + ["{suffix}"]))[0]
      == "{texts_of(given, family.join(" "))[0]} {suffix}"
  }
}

test "nothing else is a suffix" {
  for word in ["JR", "jr.", "Jr..", "Jnr", "Junior", "SR", "I", "Ii", "iii", "III.", "V", "VI"] {
    expect texts_of("Al", "Gray {word}")[0] == "A.G.{word[..1]}."
  }

  expect texts_of("Al", "III")[0] == "A.I." and texts_of("Al", "(Gray) III")[0] == "A.I."
  expect texts_of("Al", "Gray Jr. Lee")[0] == "A.G.J.L."
    and texts_of("Al", "Gray-Jr")[0] == "A.G.-J."
  expect texts_of("Al Jr.", "Gray")[..2] == ["A.J.G.", "A. J. Gray"]
}

fn has_only_whole_pairs(text: Str) -> Bool {
  var depth = 0
  for char in text.chars {
    if char == '(' { depth += 1 }
    if char == ')' { depth -= 1 }
    if depth < 0 { return false }
  }

  depth == 0
}

test "no short name is printed with half of a pair of parentheses, wherever the halves are" {
  set_time_limit(120s)
  var spellings: List<Text> = [""]
  for _ in 0..6 {
    spellings = spellings.flat_map(start => `a伟 ()"`.char_list().map(char => "{start}{char}"))
    for spelling in spellings.filter(text => text.has('(') and has_only_whole_pairs(text)) {
      for (at, _) in unicode.char_indices(spelling) {
        given = Line.of(spelling[..at]) else continue
        family = FilledLine.of(spelling[at..]) else continue
        for text in texts_of(given, family) { expect has_only_whole_pairs(text) }
      }
    }
  }
}
