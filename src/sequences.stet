// The numbers by which a sender orders its events that have the same time.
must only panic explicitly

import json { Tree }
import ./fitting

pub type Sequence = Int where 0 <= it <= 999_999_999_999_999_999

const max_digits = 18

// Returns none unless the part is 1 to 18 digits, in quotes or not. Normalizing a message has
// already spelled 10.0 and 1e1 as 10.
pub fn read_number(part: Tree) -> Sequence? {
  claim result == fitting.number_in(part)

  digits: Str = match part {
    :text(text) => text
    :number(number) => number.source
    else => return none
  }

  if digits.size > max_digits { return none }
  number = try digits.to_u64()
  proof few_digits_are_small(digits, max_digits)
  Sequence.of(number)
}

proof fn few_digits_are_small(digits: [u8], count: Int) {
  require digits.size <= count, every byte in digits { digit_of(byte) < 10 }
  decreases count

  claim value_of_digits(digits, 10) <= nines(count)

  if digits.size > 0 { few_digits_are_small(digits[..digits.size - 1], count - 1) }
}

spec fn nines(count: Int) -> Int {
  decreases count
  claim result >= 0

  if count <= 0 { 0 } else { nines(count - 1) * 10 + 9 }
}

// A message that has no number sorts below all that have one. If such a pair were left to their
// ids, three messages could go in a circle and none would win: 2 beats 1, 1 beats the unnumbered
// one by its id, and that beats 2 by its id.
pub fn sort_key(sequence: Sequence?) -> Int { sequence else -1 }
