// Helpers that make up the inputs of tests.
import random

pub fn one_of<T: Copy + Owned>(edit rng: random.Rng, items: [T]) -> T {
  items[rng.below(items.size)]
}

// Returns those that a line may have.
pub fn every_char(is_wanted: fn(Char) -> Bool) -> List<Char> {
  var found = List<Char>()
  for code in 0..=0x10ffff {
    char = Char.of(u32(code)) else continue
    if not char.is_unsafe_to_print() and is_wanted(char) { found.push(char) }
  }

  found
}
