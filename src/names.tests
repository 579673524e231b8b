import random
import ./lines { FilledLine, Line }

fn texts_of(given: Str, family: Str) -> List<Text> {
  forms = forms_of(Name { given, family })
  [forms.initials.text, forms.short.text, forms.full.text]
}

expect texts_of("Jane", "Smith") == ["J.S.", "J. Smith", "Jane Smith"]
expect texts_of("Jean-Paul Henri", "Roy") == ["J.-P.H.R.", "J.-P. H. Roy", "Jean-Paul Henri Roy"]
expect texts_of("J.R.", "Lloyd-Jones") == ["J.R.L.-J.", "J. R. Lloyd-Jones", "J.R. Lloyd-Jones"]
expect texts_of("Tonie", "van Dam") == ["T.v.D.", "T. van Dam", "Tonie van Dam"]
expect texts_of("E\u{301}va", "Kis") == ["E\u{301}.K.", "E\u{301}. Kis", "E\u{301}va Kis"]
expect texts_of("Robert (Bob)", "Fry") == ["R.F.", "R. Fry", "Robert (Bob) Fry"]
expect texts_of("", "Sukarno") == ["S.", "Sukarno", "Sukarno"]
expect texts_of("小明", "王") == ["小明 王", "小明 王", "小明 王"]
expect texts_of("Keʻala", "Nǃxau")[0] == "K.N." and texts_of("Mª", "\u{3164}Paz")[0] == "M.P."

test "a part with no visible letter or digit outside its pairs is printed as sent" {
  part = each("(Bob)", "“Bob”", "(Bob) (Lee)", "(Bob)-", "\u{3164} (Bob)")
  expect texts_of(part, "Fry") == ["{part} F.", "{part} Fry", "{part} Fry"]
  expect texts_of("Jo", "({part})")[0] == "J. ({part})"
}

test "a name with a pair that runs from one part into the other isn't abbreviated" {
  (given, family) = each(("Robert (Bob", "Fry)"), ("Robert “Bob", "Fry” Lee"))
  expect texts_of(given, family) == List.filled(3, "{given} {family}")
}

expect texts_of("()", "Fry") == ["() F.", "() Fry", "() Fry"]
expect texts_of("-", "Sukarno") == ["S.", "Sukarno", "- Sukarno"]
expect texts_of("Robert (Bob", "Fry")[0] == "R.B.F." and texts_of("Robert", "Fry)")[0] == "R.F."

fn print_names(names: [(Str, Str)]) -> List<Printed> {
  authors = names.map(((given, family)) => forms_of(Name { given, family }))
  List.filled_by(authors.size, at => printed(authors, at))
}

fn bylines(names: [(Str, Str)]) -> Text { print_names(names).map(name => name.byline).join(", ") }

fn in_funding(names: [(Str, Str)]) -> Text {
  print_names(names).map(name => name.in_funding).join(", ")
}

test "only ambiguous initials are expanded, and only as far as they need" {
  names = [("Jane", "Smith"), ("John", "Smith"), ("Jun", "Sato"), ("Ann", "Smith")]
  expect bylines(names) == "Jane Smith, John Smith, J. Sato, A. Smith"
  expect in_funding(names) == "Jane Smith, John Smith, J. Sato, A.S."
}

test "case, punctuation, invisible characters and an accent's encoding tell nobody apart" {
  family = each("LE ROY", "Le-Roy", "Le\u{a0}Roy", "Le R\u{200b}oy")
  expect bylines([("Jane", "Le Roy"), ("John", family)]) == "Jane Le Roy, John {family}"
  expect bylines([("Jean-Paul", "Roy"), ("Jo Pat", "Roy")]) == "Jean-Paul Roy, Jo Pat Roy"
  expect bylines([("Émile", "Kis"), ("E\u{301}va", "Kis")]) == "Émile Kis, E\u{301}va Kis"
}

test "a family name is the same in Turkish capitals, in wide letters, and with any apostrophe or none" {
  (one, other) = each(
    ("Yıldız", "YILDIZ"),
    ("Çelik", "ÇELİK"),
    ("Sato", "Ｓａｔｏ"),
    ("O'Neil", "O\u{2bc}Neil"),
    ("O'Neil", "ONeil"),
  )
  expect bylines([("Ayşe", one), ("Ali", other)]) == "Ayşe {one}, Ali {other}"
}

test "Cyrillic or Greek initials aren't used if they look like a co-author's Latin ones" {
  expect in_funding([("Анна", "Орлова"), ("Ann", "Olsen")]) == "А. Орлова, A. Olsen"
  expect in_funding([("Νίκος", "Ρήγας"), ("Nina", "Park")]) == "Ν. Ρήγας, N. Park"
}

test "an invisible letter doesn't hide an initial" {
  expect bylines([("Jane", "Smith"), ("\u{3164}John", "Smith")]) == "Jane Smith, \u{3164}John Smith"
}

test "names that spelling out can't tell apart get their positions in a funding credit" {
  namesakes = [("Wei", "Wang"), ("Wei", "Wang")]
  expect bylines(namesakes) == "Wei Wang, Wei Wang"
  expect in_funding(namesakes) == "Wei Wang (author 1), Wei Wang (author 2)"
  expect in_funding([("J.", "Smith"), ("John", "Smith")]) == "J. Smith (author 1), John Smith"
}

test "any name can be printed" (name: Name) {
  forms = forms_of(name)
  expect not forms.initials.text.is_empty()
  expect forms.short.text.ends_with(name.family) and forms.full.text.ends_with(name.family)
}

// ## Drawn names

const words_with_capitals: List<Text> = ["Wei", "Jean-Paul", "J.R.", "van", "O'Neil", "Анна"]

const words_without_capitals: List<Text> = [
  "伟",
  "민준",
  "कुमार",
  "ए.",
  "א.ב.",
  `כ"ץ`,
  "عبد",
  "ნინო",
  "민\u{2010}준",
  "'אבי'",
  "علی\u{200c}رضا",
]

fn draw(edit rng: random.Rng, items: [Text]) -> Text { items[rng.below(items.size)] }

// Returns one to three of `words`.
fn draw_words(edit rng: random.Rng, words: [Text]) -> List<Text> {
  count = 1 + rng.below(3)
  List.filled_by(count, _ => draw(edit rng, words))
}

const pairs: List<Text> = [
  "(_)",
  "（_）",
  "(_）",
  `"_"`,
  "\u{ff02}_\u{ff02}",
  "“_”",
  "„_“",
  "„_”",
  "”_”",
]

// Puts up to two pairs among `words`, each around words of any script and perhaps other pairs.
fn with_asides(edit rng: random.Rng, take words: List<Text>, depth: Int = 2) -> Text {
  for _ in 0..rng.below(depth + 1) {
    inner = draw_words(edit rng, words_with_capitals + words_without_capitals)
    aside = draw(edit rng, pairs).replace("_", with_asides(edit rng, inner, depth - 1))
    words.insert(rng.below(words.size + 1), aside)
  }

  words.join(" ")
}

test "a name is abbreviated as if it had nothing in parentheses or quotes" (seed: u64) {
  var rng = random.new(seed)
  given = draw_words(edit rng, words_with_capitals + words_without_capitals)
  family = draw_words(edit rng, words_with_capitals + words_without_capitals)
  (sent_given, sent_family) = (with_asides(edit rng, given), with_asides(edit rng, family))

  expect texts_of(sent_given, sent_family) == [
    texts_of(given.join(" "), family.join(" "))[0],
    texts_of(given.join(" "), sent_family)[1],
    "{sent_given} {sent_family}",
  ]
}

// Prints a word at a time, with a space before and after each that has no capitals.
fn word_by_word(words: [Text], separator: Str) -> Text {
  initials = Map.of_pairs([("Jean-Paul", "J.-P."), ("J.R.", "J.{separator}R.")])
  spaced = words.map(word => {
    if words_without_capitals.has(word) { return " {word} " }
    (initials.get(word) else "{word.char_list()[0]}.") + separator
  })

  unicode.words(spaced.join("")).join(" ")
}

test "each word without capitals is printed as sent, apart from its neighbors" (seed: u64) {
  var rng = random.new(seed)
  given = draw_words(edit rng, words_with_capitals + words_without_capitals)
  family = draw_words(edit rng, words_with_capitals + words_without_capitals)
  expect texts_of(given.join(" "), family.join(" "))[..2]
    == [word_by_word(given + family, ""), "{word_by_word(given, " ")} {family.join(" ")}"]
}

test "a suffix follows the initials that the name would have without it" (seed: u64) {
  var rng = random.new(seed)
  given = draw_words(edit rng, words_with_capitals + words_without_capitals).join(" ")
  family = draw_words(edit rng, words_with_capitals + words_without_capitals)
  for suffix in ["Jr", "Jr.", "Sr", "Sr.", "II", "III", "IV"] {
    expect texts_of(given, with_asides(edit rng, family + ["{suffix}"]))[0]
      == "{texts_of(given, family.join(" "))[0]} {suffix}"
  }
}

test "nothing else is a suffix" {
  for word in ["JR", "jr.", "Jr..", "Jnr", "Junior", "SR", "I", "Ii", "iii", "III.", "V", "VI"] {
    expect texts_of("Al", "Gray {word}")[0] == "A.G.{word[..1]}."
  }

  expect texts_of("Al", "III")[0] == "A.I." and texts_of("Al", "(Gray) III")[0] == "A.I."
  expect texts_of("Al", "Gray Jr. Lee")[0] == "A.G.J.L."
    and texts_of("Al", "Gray-Jr")[0] == "A.G.-J."
  expect texts_of("Al Jr.", "Gray")[..2] == ["A.J.G.", "A. J. Gray"]
}

fn has_only_whole_pairs(text: Str) -> Bool {
  var depth = 0
  for char in text.chars {
    if char == '(' { depth += 1 }
    if char == ')' { depth -= 1 }
    if depth < 0 { return false }
  }

  depth == 0
}

test "no short name is printed with half of a pair of parentheses, wherever the halves are" {
  set_time_limit(120s)
  var spellings: List<Text> = [""]
  for _ in 0..6 {
    spellings = spellings.flat_map(start => `a伟 ()"`.char_list().map(char => "{start}{char}"))
    for spelling in spellings.filter(text => text.has('(') and has_only_whole_pairs(text)) {
      for (at, _) in unicode.char_indices(spelling) {
        given = Line.of(spelling[..at]) else continue
        family = FilledLine.of(spelling[at..]) else continue
        for text in texts_of(given, family) { expect has_only_whole_pairs(text) }
      }
    }
  }
}

// ## Every character
// The claims hold whichever spellings `key_of` takes to be alike, so these say which it should.

fn every_char(is_wanted: fn(Char) -> Bool) -> List<Char> {
  var found = List<Char>()
  for code in 0..=0x10ffff {
    char = Char.of(u32(code)) else continue
    if not char.is_unsafe_to_print() and is_wanted(char) { found.push(char) }
  }

  found
}

fn are_one_family(one: Str, other: Str) -> Bool {
  bylines([("Jane", one), ("John", other)]) == "Jane {one}, John {other}"
}

test "no invisible character tells names apart, wherever it is" {
  for char in every_char(unicode.is_default_ignorable) {
    for spelling in ["_Le\u{301}e", "L_e\u{301}e", "Le_\u{301}e", "Le\u{301}e_"] {
      hidden = spelling.replace("_", "{char}")
      expect are_one_family("Lée", hidden)
      expect bylines([("Luc", "Roy"), (hidden, "Roy")]) == "Luc Roy, {hidden} Roy"
    }

    expect bylines([("Émile", "Roy"), ("E{char}\u{301}va", "Roy")]).starts_with("Émile Roy")
  }
}

test "no space or punctuation mark tells family names apart" {
  for char in every_char(char => char.is_space() or unicode.is_punctuation_or_symbol(char)) {
    expect are_one_family("O'Neil", "O{char}Neil") and are_one_family("ONeil", "O{char}Neil")
  }
}

test "no letter tells family names apart by its case or its typeface" {
  set_time_limit(120s)
  for char in every_char(unicode.is_letter) {
    family = "Ab{char}d"
    in_turkish_capitals = unicode.upper(family.replace("i", "İ"))
    spellings = [
      unicode.upper(family),
      unicode.lower(family),
      in_turkish_capitals,
      unicode.nfkc(family),
    ]
    for other in spellings { expect other == family or are_one_family(family, other) }
  }
}

test "a word stays whole in every script that has no capitals, even beside a Latin letter" {
  set_time_limit(120s)
  letters =
    every_char(char => unicode.is_letter(char) and unicode.category(char) != :modifier_letter)

  // Unicode has capitals for Georgian, but they're only for headings, and never begin a name.
  with_capitals = Set.of(letters.filter(unicode.is_upper).map(unicode.script))
  for letter in letters {
    script = unicode.script(letter)
    if with_capitals.has(script) and script != :georgian { continue }
    if lines.visible("{letter}").is_empty() { continue }
    expect texts_of("Jo {letter}.{letter}", "Li{letter}")[0] == "J. {letter}.{letter} Li{letter}"
  }
}

test "no capital tells family names apart by its alphabet alone" {
  (capitals, twins) = each(
    ("ABEZHIKMNOPTYX", "ΑΒΕΖΗΙΚΜΝΟΡΤΥΧ"),    // Latin and Greek
    ("ABEKMHOPCTYXIJS", "АВЕКМНОРСТУХІЈЅ"),  // Latin and Cyrillic
    ("ΓΠΦ", "ГПФ"),                          // Greek and Cyrillic
  )
  for at, capital in capitals.char_list() {
    expect are_one_family("{capital}", "{twins.char_list()[at]}")
  }
}

// The groups in README.md, each with its Latin, Greek and Cyrillic capitals in that order.
const alike: List<Text> = [
  "AΑА BΒВ CС EΕЕ FϜ GԌ HΗН IꞮΙІӀ JͿЈ KΚК MΜϺМ NΝ OΟО PΡР QԚ SЅ TΤТ VѴ",
  "WԜ XΧХ YΥУҮ ZΖ ÆӔ ÐĐƉ ÞϷ ƂБ ƄЬ ƆↃϽ ƏӘ ƐꜪԐ ƖꙆ ƟΘѲӨ ƧꙄ ƩΣ ƷӠ ǶԊ",
  "ɅΛ ⱧҢ ⱩҚ ⱵͰ ꜦӇ ꜾϿ ꝀҞ ꝎꚘ ꞍЧ ꞒЄ ꞫЗ ͶИ ΓГ ΠП ΦФ ΨѰ",
]

test "any two capitals count as alike just when README.md groups them" {
  groups = unicode.words(alike.join(" "))
  capitals = every_char(char => {
    unicode.is_upper(char)
      and unicode.script(char) is :latin | :greek | :cyrillic
      and unicode.nfkd("{char}") == "{char}"
  })

  for _, matched in capitals.group_by(capital => key_of("{capital}")) {
    group = groups.first_where(group => group.contains("{matched[0]}")) else "{matched[0]}"
    expect matched == group.char_list().sorted()
  }
}

test "any two accents tell initials apart, except for a comma below and a cedilla" {
  letter = each("S", "t", "K")
  accents = every_char(char => char is '\u{300}'..='\u{33f}')
  for one in accents {
    for other in accents {
      expect are_one_family("{letter}{one}", "{letter}{other}")
        == (one == other or [one, other].sorted() == ['\u{326}', '\u{327}'])
    }
  }
}

expect are_one_family("\u{4aa}elik", "Çelik") and not are_one_family("\u{4aa}elik", "Celik")

test "different letters and accents do tell family names apart" {
  alphabet = each(
    "abcdefghijklmnopqrstuvwxyzáäçéèíłñøšż",
    "абвгдеёжзийклмнопрстуфхцчшщъыьэюя",
    "αβγδεζηθικλμνξοπρστυφχψω",
    "王李张",
  )
  for one in alphabet.chars {
    for other in alphabet.chars {
      expect are_one_family("A{one}", "A{other}") == (one == other)
    }
  }
}
