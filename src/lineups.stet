// Puts a draft's authors in the order that it shows, and builds its credits in that order.
import ./alphabet { sort_key }
import ./appearances { are_first_appearances, position_in }
import ./credits { Credits }
import ./team { PersonId, Profile }
import ./wording { MarkStyle }

// All that's needed to print a paper's credits. A draft stores only an AuthorList, which is the ids
// that its lead chose, and gets a new Lineup from their profiles each time. Submitting stores that
// Lineup for good, and a Submission is the row that holds it.
//
// `alphabetical_from` is the first alphabetical author's position, counted from one. A draft always
// has today's `mark_style`, but a submitted paper has to go on printing its marks as it did then.
pub data Lineup { credits: Credits, alphabetical_from: Int?, mark_style: MarkStyle }

pub fn build(placed: [Profile], alphabetical: [Profile]) -> Lineup {
  proved require team.are_consistent(placed + alphabetical)
  claim result.credits == credits.build(placed + alphabet.sorted(alphabetical))
  claim result.mark_style == :in_runs

  // The placed authors come first, in the lead's order, and `alphabetical_from` is just after them.
  claim if result.alphabetical_from is some(from) { 1 <= from <= result.ids().size }
  claim are_first_appearances(
    result.ids()[..result.placed_count()],
    placed.map(person => person.id),
  )

  // Everyone else follows once each, in alphabetical order.
  claim result.ids().all_distinct(id => id)
  claim every id: PersonId {
    result.ids().has(id) == (placed + alphabetical).any(person => person.id == id)
  }

  claim every one in alphabetical {
    every other in alphabetical {
      if result.placed_count()
          <= position_in(result.ids(), one.id)
          < position_in(result.ids(), other.id) {
        sort_key(one) < sort_key(other)
      }
    }
  }

  placed_ids = placed.map(person => person.id)
  built = credits.build(placed + alphabet.sorted(alphabetical))
  ids = built.authors.map(author => author.person_id)
  first_unplaced = ids.find_where(id => not placed_ids.has(id))

  spec sorted = alphabet.sorted(alphabetical)
  spec sorted_ids = sorted.map(person => person.id)
  prove (placed + sorted).map(person => person.id) == placed_ids + sorted_ids
  proof appearances.of_joined(ids, placed_ids, sorted_ids, first_unplaced else ids.size)
  prove every one in alphabetical {
    sorted_ids.has(one.id) and sorted[position_in(sorted_ids, one.id)] == one
  }

  prove every one in alphabetical {
    every other in alphabetical {
      if (first_unplaced else ids.size) <= position_in(ids, one.id) < position_in(ids, other.id) {
        position_in(sorted_ids, one.id) < position_in(sorted_ids, other.id)
      }
    }
  }

  Lineup {
    credits: built,
    alphabetical_from: first_unplaced.map(at => at + 1),
    mark_style: :in_runs,
  }
}

spec fn Lineup.ids(self) -> [PersonId] { @credits.authors.map(author => author.person_id) }

spec fn Lineup.placed_count(self) -> Int {
  if @alphabetical_from is some(from) { from - 1 } else { @credits.authors.size }
}
