import unicode

test strip {
  "Wei (伟)"          => "Wei "
  "Wei（伟）Ming"     => "WeiMing"
  "A (b (c) d) E (f)" => "A  E "
  "A (b (c) D"        => "A (b  D"
  "A) B (C"           => "A) B (C"
  `A "b c" D "e".`    => "A  D ."
  `A " b " C`         => "A  C"
  `A (b)"c"(d)`       => "A "
  `A "b (c" d) E`     => "A  E"
  `A "כ"ץ" B`         => "A  B"
  `כַּ"ץ ש"ץ`           => `כַּ"ץ ש"ץ`
  `"Jean"-Paul`       => `"Jean"-Paul`
  `Jean-"Paul"`       => `Jean-"Paul"`
  "A 'b' «c»"         => "A 'b' «c»"
}

test "every wide or styled form of a parenthesis or a double quote counts as the plain one" {
  for code in 0..=0xffff {
    char = Char.of(u32(code)) else continue
    [plain] = unicode.nfkc("{char}").char_list() else continue
    expect role(char) == role(plain)
  }
}
