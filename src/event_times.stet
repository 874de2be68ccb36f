// Reads the time at which a sender says that something happened.
must only panic explicitly

import json { Tree }
import time { Timestamp }

pub type TimeFormat = rfc3339 | unix_seconds | unix_milliseconds

// Returns none unless the part is a time in that format, no later than the year 9999. A Unix time
// may be in quotes.
pub fn read_time(part: Tree, time_format: TimeFormat) -> Timestamp? {
  match (time_format, part) {
    (:rfc3339, :text(text)) => Timestamp.parse(text) catch _ { none }
    (:unix_seconds, _) => from_unix(try digits_of(part), places: 9)
    (:unix_milliseconds, _) => from_unix(try digits_of(part), places: 6)
    (:rfc3339, _) => none
  }
}

fn digits_of(part: Tree) -> Str? {
  if part is :number(number) { number.source } else { part.as_text() }
}

const nanos_per_second = 1_000_000_000

// The unit is 10^places nanoseconds. This avoids floats, which could round two times to one.
fn from_unix(number: Str, places: Size) -> Timestamp? {
  (whole, after_point) = number.cut('.')
  fraction = after_point else "0"
  if not is_digits(whole) or not is_digits(fraction) { return none }

  nanos = i128.parse("{whole}{fraction.first_bytes(places).pad_end(places, '0')}") catch _ {
    return none
  }

  seconds = try Int.of(nanos / nanos_per_second)
  Timestamp.from_stand_in((seconds, Int(nanos % nanos_per_second)))
}

fn is_digits(text: Str) -> Bool {
  not text.is_empty() and text.bytes.all(byte => byte.is_digit())
}
