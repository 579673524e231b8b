import ./team { Grant, Institution }
import ./wording { Wording }

const jpl = Institution { id: 1, name: "JPL", address: "Pasadena" }
const gfz = Institution { id: 2, name: "GFZ", address: "" }
const nasa = Institution { id: 3, name: "NASA", address: "Washington" }

const jane = Profile {
  id: 1,
  name: Name { given: "Jane", family: "Smith" },
  affiliations: [gfz, jpl],
  grants: [Grant { funder: nasa, award: "N1" }, Grant { funder: gfz, award: "G1" }],
}

const john = Profile { id: 2, name: Name { given: "John", family: "Smith" } }

const ann = Profile {
  id: 3,
  name: Name { given: "Ann", family: "Lee" },
  affiliations: [jpl],
  grants: [Grant { funder: nasa, award: "N2" }, Grant { funder: nasa, award: "N1" }],
}

test "credits have each person once, with their marks and their grants" {
  expect wording.of(build([jane, john, jane, ann]), :in_runs) == Wording {
    authors: "Jane Smith [1,2], John Smith and A. Lee [2]",
    affiliations: ["[1] GFZ", "[2] JPL, Pasadena"],
    funding: "This work was supported by NASA (N1 to Jane Smith and A.L.; N2 to A.L.)"
      + " and GFZ (G1 to Jane Smith).",
  }
}

test "someone who is listed twice isn't their own namesake" {
  expect wording.of(build([john, john]), :in_runs)
    == Wording { authors: "J. Smith", affiliations: [], funding: "" }
}
