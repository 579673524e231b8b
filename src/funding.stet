// Gathers the grants of a paper's authors.
import json { Json }
import ./appearances { are_first_appearances, first_appearances }
import ./team { Grant }

// `holders` has positions in the author list, which count from one.
pub data Credit is Json { grant: Grant, holders: List<Int> }

pub fn gather(by_author: [List<Grant>]) -> List<Credit> {
  claim credits_exactly(result, by_author)

  var holders = Map<Grant, List<Int>>()
  for at, grants in by_author {
    invariant every grant: Grant, position: Int {
      is_holder(holders, grant, position)
        == (1 <= position <= at and by_author[position - 1].has(grant))
    }

    invariant every _, positions in holders { rise_up_to(positions, at) }

    add_holder(edit holders, grants, at + 1)
  }

  first_appearances(by_author.flatten()).map(grant => Credit {
    grant,
    holders: holders.get(grant) else panic("each grant has a holder"),
  })
}

fn add_holder(edit holders: Map<Grant, List<Int>>, grants: [Grant], position: Int) {
  proved require every _, positions in holders { rise_up_to(positions, position) }
  claim every _, positions in holders { rise_up_to(positions, position) }
  claim every grant: Grant, holder: Int {
    is_holder(holders, grant, holder)
      == (is_holder(old holders, grant, holder) or (holder == position and grants.has(grant)))
  }

  for grant in grants { _ = holders.get_or_insert(grant, []).push_unique(position) }
}

spec fn is_holder(holders: Map<Grant, List<Int>>, grant: Grant, position: Int) -> Bool {
  holders.get(grant) is some(positions) and positions.has(position)
}

// Whether each of the authors' grants is credited once, to all who hold it and to nobody else. Its
// holders are named once each, in the order of the author list.
pub spec fn credits_exactly(credits: [Credit], by_author: [List<Grant>]) -> Bool {
  are_first_appearances(credits.map(credit => credit.grant), by_author.flatten())
    and every credit in credits { are_holders(credit.holders, credit.grant, by_author) }
}

spec fn are_holders(holders: [Int], grant: Grant, by_author: [List<Grant>]) -> Bool {
  rise_up_to(holders, by_author.size) and every position: Int {
    holders.has(position)
      == (1 <= position <= by_author.size and by_author[position - 1].has(grant))
  }
}

spec fn rise_up_to(positions: [Int], limit: Int) -> Bool {
  every later in 0..positions.size {
    positions[later] <= limit
      and every earlier in 0..later { positions[earlier] < positions[later] }
  }
}
