import ./team { InstitutionId }

type FewIds = Int where 1 <= it <= 6

fn number_ids(by_author: [List<FewIds>]) -> Numbering {
  number(by_author.map(ids => ids.map(id => Institution {
    id: InstitutionId(id),
    name: "Same name",
    address: "",
  })))
}

test "institutions are numbered as they first appear, and not by their ids" {
  numbering = number_ids([[5, 2], [], [1, 5], [2]])
  expect numbering.marks == [[1, 2], [], [3, 1], [2]]
  expect numbering.affiliations.map(entry => (entry.number, Int(entry.institution.id)))
    == [(1, 5), (2, 2), (3, 1)]
}

test "a reader meets each new mark in turn, and every entry is used" (
  by_author: List<List<FewIds>>,
) {
  numbering = number_ids(by_author)
  var highest = 0
  for mark in numbering.marks.flatten() {
    expect 1 <= mark <= highest + 1
    highest = max(highest, mark)
  }

  expect highest == numbering.affiliations.size
}
