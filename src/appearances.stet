// The order that authors, affiliations and grants all follow.

// Returns each item once, in the earliest of its positions.
pub fn first_appearances<T: Key + Copy + Owned>(items: [T]) -> List<T> {
  claim are_first_appearances(result, items)

  var seen = Set<T>(), firsts = List<T>()
  for at, item in items {
    invariant every any_item: T { seen.has(any_item) == firsts.has(any_item) }
    invariant every earlier in items[..at] { firsts.has(earlier) }
    invariant every first in firsts { position_in(items, first) < at }
    invariant follow_order_of(firsts, items)

    if seen.add(item) { firsts.push(item) }
  }

  firsts
}

pub spec fn are_first_appearances<T: Exact>(firsts: [T], items: [T]) -> Bool {
  (every item in items { firsts.has(item) })
    and (every first in firsts { items.has(first) })
    and firsts.all_distinct(first => first)
    and follow_order_of(firsts, items)
}

// If one key gives one item, first appearances are the same by key as by value.
pub proof fn same_by_key<T: Exact, K: Exact>(firsts: [T], items: [T], key: fn(T) -> K) {
  require are_first_appearances(firsts, items)
  require every a in items {
    every b in items { (key(a) == key(b)) == (a == b) }
  }

  claim are_first_appearances(firsts.map(key), items.map(key))

  prove every first in firsts {
    position_in(items.map(key), key(first)) == position_in(items, first)
  }
}

// The first appearances of two joined lists are those of the front one, and then the rest in the
// order of the back one.
pub proof fn of_joined<T: Exact>(firsts: [T], front: [T], back: [T], split: Int) {
  require are_first_appearances(firsts, front + back)
  require split == (firsts.find_where(first => not front.has(first)) else firsts.size)
  claim are_first_appearances(firsts[..split], front)
  claim every later in split..firsts.size {
    every earlier in split..later {
      position_in(back, firsts[earlier]) < position_in(back, firsts[later])
    }
  }

  prove every first in firsts {
    position_in(front + back, first)
      == if front.has(first) {
        position_in(front, first)
      } else {
        front.size + position_in(back, first)
      }
  }
}

spec fn follow_order_of<T: Exact>(firsts: [T], items: [T]) -> Bool {
  every later in 0..firsts.size {
    every earlier in 0..later {
      position_in(items, firsts[earlier]) < position_in(items, firsts[later])
    }
  }
}

pub spec fn position_in<T: Exact>(items: [T], item: T) -> Int { items.find(item) else items.size }

expect first_appearances([3, 1, 3, 2, 1]) == [3, 1, 2]
expect first_appearances(List<Int>()) == []
