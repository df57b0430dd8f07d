// Declarations for the tests of several modules.

import random
import ./order { Reads }

// Returns up to six attributes that read each other at random. About half of these are circular.
pub fn random_reads(edit rng: random.Rng) -> List<Reads> {
  count = 1 + rng.below(6)
  var reads = List.filled(count, Reads {})
  for _ in 0..rng.below(2 * count + 2) {
    edit reader = reads[rng.below(count)]
    read = rng.below(count)
    match rng.below(7) {
      0 => reader.own.push(read)
      1..=2 => reader.parent.push(read)
      3..=4 => reader.previous.push(read)
      else => reader.children.push(read)
    }
  }

  reads
}
