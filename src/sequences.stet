// The numbers by which a sender orders its events that have the same time.
must only panic explicitly

import json { Tree }

pub type Sequence = Int where 0 <= it <= 999_999_999_999_999_999

const max_digits = 18

// Returns none unless the part is 1 to 18 digits, in quotes or not. Normalizing a message has
// already spelled 10.0 and 1e1 as 10.
pub fn read_number(part: Tree) -> Sequence? {
  digits: Str = match part {
    :text(text) => text
    :number(number) => number.source
    else => return none
  }

  if digits.size > max_digits { return none }
  Sequence.of(try digits.to_u64())
}

// A message that has no number sorts below all that have one. NOTES.md says why.
pub fn sort_key(sequence: Sequence?) -> Int { sequence else -1 }

pub fn from_sort_key(key: Int) -> Sequence? { Sequence.of(key) }
