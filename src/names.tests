import ./team { Name }

fn print_names(names: [(Str, Str)]) -> List<Printed> {
  authors = names.map(((given, family)) => abbreviations.forms_of(Name { given, family }))
  List.filled_by(authors.size, at => printed(authors, at))
}

pub fn bylines(names: [(Str, Str)]) -> Text {
  print_names(names).map(name => name.byline).join(", ")
}

pub fn in_funding(names: [(Str, Str)]) -> Text {
  print_names(names).map(name => name.in_funding).join(", ")
}

test "only ambiguous initials are expanded, and only as far as they need" {
  names = [("Jane", "Smith"), ("John", "Smith"), ("Jun", "Sato"), ("Ann", "Smith")]
  expect bylines(names) == "Jane Smith, John Smith, J. Sato, A. Smith"
  expect in_funding(names) == "Jane Smith, John Smith, J. Sato, A.S."
}

test "names that spelling out can't tell apart get their positions in a funding credit" {
  namesakes = [("Wei", "Wang"), ("Wei", "Wang")]
  expect bylines(namesakes) == "Wei Wang, Wei Wang"
  expect in_funding(namesakes) == "Wei Wang (author 1), Wei Wang (author 2)"
  expect in_funding([("J.", "Smith"), ("John", "Smith")]) == "J. Smith (author 1), John Smith"
}
