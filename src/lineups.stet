// Puts a draft's authors in the order that it shows, and builds its credits in that order.
import ./alphabet { sort_key }
import ./appearances { are_first_appearances, first_appearances }
import ./credits { Credits }
import ./team { Profile }

// `alphabetical_from` is the first alphabetical author's position, counted from one.
pub data Lineup { credits: Credits, alphabetical_from: Int? }

pub fn build(placed: [Profile], alphabetical: [Profile]) -> Lineup {
  proved require team.are_consistent(placed + alphabetical)

  built = credits.build(placed + alphabetical.sorted_by(sort_key))
  placed_count = first_appearances(placed.map(person => person.id)).size
  Lineup {
    alphabetical_from: if built.authors.size > placed_count { placed_count + 1 } else { none },
    credits: built,
  }
}
