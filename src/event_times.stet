// Reads the time at which a sender says that something happened.
must only panic explicitly

import json { Tree }
import time { Timestamp }

pub type TimeFormat = rfc3339 | unix_seconds | unix_milliseconds

// Returns none unless the part is a time in that format, no later than the year 9999. A Unix time
// may be in quotes.
pub fn read_time(part: Tree, time_format: TimeFormat) -> Timestamp? {
  match (time_format, part) {
    (:rfc3339, :text(text)) => Timestamp.parse(text) catch _ { none }
    (:unix_seconds, _) => read_unix(part, places: 9)
    (:unix_milliseconds, _) => read_unix(part, places: 6)
    (:rfc3339, _) => none
  }
}

// Normalizing a message spells 0.0000001 as 1e-7, so a number may have an exponent.
fn read_unix(part: Tree, places: Size) -> Timestamp? {
  :number(number) = part else return from_unix(try part.as_text(), places, shift: 0)
  (digits, exponent) = number.source.cut_text("e-")

  // An exponent that's too large to read leaves less than a nanosecond, as the largest u64 does.
  from_unix(digits, places, shift: (exponent else "0").to_u64() else u64.max_value())
}

const nanos_per_second = 1_000_000_000

// The unit is 10^(places - shift) nanoseconds. This avoids floats, which could round two times to
// one.
fn from_unix(number: Str, places: Size, shift: u64) -> Timestamp? {
  (whole, after_point) = number.cut('.')
  fraction = after_point else "0"
  if not is_digits(whole) or not is_digits(fraction) { return none }

  unshifted = whole.size + places
  kept = if shift < unshifted { unshifted - Int(shift) } else { 0 }
  digits = "{whole}{fraction}".first_bytes(kept).pad_end(kept, '0')
  nanos = i128.parse("0{digits}") catch _ { return none }

  seconds = try Int.of(nanos / nanos_per_second)
  Timestamp.from_stand_in((seconds, Int(nanos % nanos_per_second)))
}

fn is_digits(text: Str) -> Bool {
  not text.is_empty() and text.bytes.all(byte => byte.is_digit())
}
