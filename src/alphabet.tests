import ./team { Name, PersonId }

test "only visible letters and digits count, in their plain small forms" {
  forms: List<(Str, Str)> = [
    ("de la Cruz", "delacruz"),
    ("O'Neil-D’Arcy Jr.", "oneildarcyjr"),
    ("Müller Mu\u{308}ller", "mullermuller"),
    ("øłđıßæœ", "oldissaeoe"),
    ("ØŁĐİẞÆŒ", "oldissaeoe"),
    ("Ǿǣ", "oae"),
    ("Ｓ𝐀ﬁ", "safi"),
    ("Ng 3 Ⅲ²", "ng3iii2"),
    ("\u{3164}Sa\u{200b}t\u{13441}o", "sato"),
    ("ΠΑΠΠΆΣ Παππάς", "παππαςπαππας"),
    ("O\u{2bc}Neil", "o\u{2bc}neil"),
    ("王", "王"),
  ]
  for (typed, plain) in forms { expect plain_letters(typed) == plain }
}

test "no character leaves a capital, an accent or anything invisible to be compared" {
  set_time_limit(120s)
  for code in 0..=0x10ffff {
    char = Char.of(u32(code)) else continue
    plain = plain_letters("{char}")
    if not plain.is_empty() { expect plain_letters(plain) == plain }
  }
}

fn person(id: Int, given: Str, family: Str, sort_as: Str = "") -> Profile {
  Profile { id: PersonId(id), name: Name { given, family }, sort_as }
}

test "people go by sort name or family name, then given name, then id" {
  in_order = [
    person(20, "Zo", "10"),
    person(19, "Zo", "9"),
    person(18, "Al", "Dijk"),
    person(17, "Tess", "van Dijk", sort_as: "DIJK"),
    person(16, "Zo", "Dijk"),
    person(15, "", "Li"),
    person(14, "Zo", "Li"),
    person(9, "Al", "Lind"),
    person(10, "AL", "LIND"),
    person(2, "", "\u{fa0e}"),
    person(1, "", "\u{20000}"),
  ]
  expect in_order.reversed().sorted_by(sort_key) == in_order
}

test "U+02BC and the ʻokina sort as letters, unless a sort name leaves them out" {
  family = each("O\u{2bc}Neil", "O\u{2bb}Neil")
  owen = sort_key(person(1, "Pat", "Owen"))
  expect sort_key(person(2, "Sam", family)) > owen
  expect sort_key(person(2, "Sam", family, sort_as: "ONeil")) < owen
}
