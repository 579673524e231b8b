// The claims hold whichever spellings `key_of` takes to be alike, so these say which it should.
import ./names { bylines, in_funding }
import ./samples { every_char }

test "case, punctuation, invisible characters and an accent's encoding tell nobody apart" {
  family = each("LE ROY", "Le-Roy", "Le\u{a0}Roy", "Le R\u{200b}oy")
  expect bylines([("Jane", "Le Roy"), ("John", family)]) == "Jane Le Roy, John {family}"
  expect bylines([("Jean-Paul", "Roy"), ("Jo Pat", "Roy")]) == "Jean-Paul Roy, Jo Pat Roy"
  expect bylines([("Émile", "Kis"), ("E\u{301}va", "Kis")]) == "Émile Kis, E\u{301}va Kis"
}

test "a family name is the same in Turkish capitals, in wide letters, and with any apostrophe or none" {
  (one, other) = each(
    ("Yıldız", "YILDIZ"),
    ("Çelik", "ÇELİK"),
    ("Sato", "Ｓａｔｏ"),
    ("O'Neil", "O\u{2bc}Neil"),
    ("O'Neil", "ONeil"),
  )
  expect bylines([("Ayşe", one), ("Ali", other)]) == "Ayşe {one}, Ali {other}"
}

test "Cyrillic or Greek initials aren't used if they look like a co-author's Latin ones" {
  expect in_funding([("Анна", "Орлова"), ("Ann", "Olsen")]) == "А. Орлова, A. Olsen"
  expect in_funding([("Νίκος", "Ρήγας"), ("Nina", "Park")]) == "Ν. Ρήγας, N. Park"
}

test "an invisible letter doesn't hide an initial" {
  expect bylines([("Jane", "Smith"), ("\u{3164}John", "Smith")]) == "Jane Smith, \u{3164}John Smith"
}

// ## Every character

fn are_one_family(one: Str, other: Str) -> Bool {
  bylines([("Jane", one), ("John", other)]) == "Jane {one}, John {other}"
}

test "no invisible character tells names apart, wherever it is" {
  for char in every_char(unicode.is_default_ignorable) {
    for spelling in ["_Le\u{301}e", "L_e\u{301}e", "Le_\u{301}e", "Le\u{301}e_"] {
      hidden = spelling.replace("_", "{char}")
      expect are_one_family("Lée", hidden)
      expect bylines([("Luc", "Roy"), (hidden, "Roy")]) == "Luc Roy, {hidden} Roy"
    }

    expect bylines([("Émile", "Roy"), ("E{char}\u{301}va", "Roy")]).starts_with("Émile Roy")
  }
}

test "no space or punctuation mark tells family names apart" {
  for char in every_char(char => char.is_space() or unicode.is_punctuation_or_symbol(char)) {
    expect are_one_family("O'Neil", "O{char}Neil") and are_one_family("ONeil", "O{char}Neil")
  }
}

test "no letter tells family names apart by its case or its typeface" {
  set_time_limit(120s)
  for char in every_char(unicode.is_letter) {
    family = "Ab{char}d"
    in_turkish_capitals = unicode.upper(family.replace("i", "İ"))
    spellings = [
      unicode.upper(family),
      unicode.lower(family),
      in_turkish_capitals,
      unicode.nfkc(family),
    ]
    for other in spellings { expect other == family or are_one_family(family, other) }
  }
}

// The groups in README.md, each with its Latin, Greek and Cyrillic capitals in that order.
const alike: List<Text> = [
  "AΑА BΒВ CС EΕЕ FϜ GԌ HΗН IꞮΙІӀ JͿЈ KΚК MΜϺМ NΝ OΟО PΡР QԚ SЅ TΤТ VѴ",
  "WԜ XΧХ YΥУҮ ZΖ ÆӔ ÐĐƉ ÞϷ ƂБ ƄЬ ƆↃϽ ƏӘ ƐꜪԐ ƖꙆ ƟΘѲӨ ƧꙄ ƩΣ ƷӠ ǶԊ",
  "ɅΛ ⱧҢ ⱩҚ ⱵͰ ꜦӇ ꜾϿ ꝀҞ ꝎꚘ ꞍЧ ꞒЄ ꞫЗ ͶИ ΓГ ΠП ΦФ ΨѰ",
]

test "any two capitals count as alike just when README.md groups them" {
  groups = unicode.words(alike.join(" "))
  capitals = every_char(char => {
    unicode.is_upper(char)
      and unicode.script(char) is :latin | :greek | :cyrillic
      and unicode.nfkd("{char}") == "{char}"
  })

  for _, matched in capitals.group_by(capital => key_of("{capital}")) {
    group = groups.first_where(group => group.contains("{matched[0]}")) else "{matched[0]}"
    expect matched == group.char_list().sorted()
  }

  for group in groups {
    for one in group.chars {
      for other in group.chars { expect are_one_family("{one}", "{other}") }
    }
  }
}

test "any two accents tell initials apart, except for a comma below and a cedilla" {
  letter = each("S", "t", "K")
  accents = every_char(char => char is '\u{300}'..='\u{33f}')
  for one in accents {
    for other in accents {
      expect are_one_family("{letter}{one}", "{letter}{other}")
        == (one == other or [one, other].sorted() == ['\u{326}', '\u{327}'])
    }
  }
}

expect are_one_family("\u{4aa}elik", "Çelik") and not are_one_family("\u{4aa}elik", "Celik")

test "different letters and accents do tell family names apart" {
  alphabet = each(
    "abcdefghijklmnopqrstuvwxyzáäçéèíłñøšż",
    "абвгдеёжзийклмнопрстуфхцчшщъыьэюя",
    "αβγδεζηθικλμνξοπρστυφχψω",
    "王李张",
  )
  for one in alphabet.chars {
    for other in alphabet.chars {
      expect are_one_family("A{one}", "A{other}") == (one == other)
    }
  }
}
