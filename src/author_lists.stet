// Who is on a draft: those whom the lead has placed, in order, and the rest, in no order.
// lineups.stet turns that into the order that the draft shows.
import ./appearances { are_first_appearances, first_appearances }
import ./team { PersonId }

pub type AuthorList {
  pub readonly placed: List<PersonId>,
  pub readonly alphabetical: List<PersonId>,
}
  claim @placed.all_distinct(id => id) and @alphabetical.all_distinct(id => id)
  claim every id in @alphabetical { not @placed.has(id) }

// Someone who is in both groups is placed.
pub fn AuthorList.new(placed: [PersonId], alphabetical: [PersonId]) -> AuthorList {
  claim are_first_appearances(result.placed, placed)
  claim every id: PersonId {
    result.alphabetical.has(id) == (alphabetical.has(id) and not placed.has(id))
  }

  with_place = Set.of(placed)
  AuthorList {
    placed: first_appearances(placed),
    alphabetical: first_appearances(alphabetical.filter(id => not with_place.has(id))),
  }
}

pub fn AuthorList.everyone(self) -> List<PersonId> {
  claim result[..@placed.size] == @placed and result[@placed.size..] == @alphabetical

  @placed + @alphabetical
}

pub fn AuthorList.has(self, id: PersonId) -> Bool {
  claim result == @everyone().has(id)

  @placed.has(id) or @alphabetical.has(id)
}
