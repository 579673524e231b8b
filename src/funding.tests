import ./team { Institution, InstitutionId }

fn grant_from(funder: Int, award: Str) -> Grant {
  Grant { funder: Institution { id: InstitutionId(funder), name: "Agency", address: "" }, award }
}

test "a shared grant is credited once, and another funder's with the same number apart" {
  (shared, own, other_funder) = (grant_from(1, "A"), grant_from(1, "B"), grant_from(2, "A"))
  expect gather([[own, shared], [], [other_funder, shared, shared]]) == [
    Credit { grant: own, holders: [1] },
    Credit { grant: shared, holders: [1, 3] },
    Credit { grant: other_funder, holders: [3] },
  ]
}

expect gather([[], []]) == []
