// Numbers the institutions of a paper's authors.
import json { Json }
import ./appearances { are_first_appearances, first_appearances }
import ./team { Institution }

pub data Affiliation is Json { number: Int, institution: Institution }

// `marks` has each author's numbers, in the order that they list their institutions.
pub data Numbering { affiliations: List<Affiliation>, marks: List<List<Int>> }

pub fn number(by_author: [List<Institution>]) -> Numbering {
  claim is_numbered(result.affiliations, by_author.flatten())
  claim result.marks.size == by_author.size
  claim every at in 0..by_author.size {
    point_to(result.marks[at], result.affiliations, by_author[at])
  }

  institutions = first_appearances(by_author.flatten())
  numbers = numbers_of(institutions)
  Numbering {
    affiliations: List.filled_by(institutions.size, at => Affiliation {
      number: at + 1,
      institution: institutions[at],
    }),
    marks: by_author.map(
      own => own.map(
        institution => numbers.get(institution) else panic("each institution has a number")
      )
    ),
  }
}

// Whether each of the institutions that appear has one number, from one up, and no other has any.
pub spec fn is_numbered(affiliations: [Affiliation], appearing: [Institution]) -> Bool {
  are_first_appearances(affiliations.map(entry => entry.institution), appearing)
    and every at in 0..affiliations.size { affiliations[at].number == at + 1 }
}

// Whether a reader who looks up `marks` finds exactly the institutions in `own`.
pub spec fn point_to(marks: [Int], affiliations: [Affiliation], own: [Institution]) -> Bool {
  marks.size == own.size and every at in 0..own.size {
    1 <= marks[at] <= affiliations.size and affiliations[marks[at] - 1].institution == own[at]
  }
}

fn numbers_of(institutions: [Institution]) -> Map<Institution, Int> {
  claim every institution, number in result {
    1 <= number <= institutions.size and institutions[number - 1] == institution
  }

  var numbers = Map<Institution, Int>()
  for at, institution in institutions { numbers[institution] = at + 1 }
  numbers
}
