fn read_as(time_format: TimeFormat, part: Str) -> Text? {
  "{try read_time(json.parse(part).tree(), time_format)}"
}

test "each format reads the same instant" {
  expected = "2023-11-14T22:13:20.5Z"
  expect read_as(:rfc3339, `"2023-11-15T00:13:20.500+02:00"`) == expected
  expect read_as(:unix_seconds, each("1700000000.5", `"1700000000.50"`)) == expected
  expect read_as(:unix_milliseconds, "1700000000500") == expected
}

test "a time is exact to the nanosecond" {
  expect read_as(:unix_seconds, "1700000000.1234567899") == "2023-11-14T22:13:20.123456789Z"
  expect read_as(:unix_milliseconds, "1700000000123.456789") == "2023-11-14T22:13:20.123456789Z"
}

test "a Unix time runs from 1970 to the end of 9999" {
  expect read_as(:unix_seconds, "0") == "1970-01-01T00:00:00Z"
  expect read_as(:unix_seconds, "253402300799") == "9999-12-31T23:59:59Z"
  expect read_as(:unix_seconds, each("-1", "253402300800", "9".repeat(60))) is none
}

test "a number that's normalized to an exponent is still a time" {
  expect read_as(:unix_seconds, json.normalize("0.000000001")) == "1970-01-01T00:00:00.000000001Z"
  expect read_as(:unix_seconds, "1.259e-7") == "1970-01-01T00:00:00.000000125Z"
  expect read_as(:unix_milliseconds, each("9e-7", "1e-" + "9".repeat(30))) == "1970-01-01T00:00:00Z"
  expect read_as(:unix_seconds, each("-1e-7", "1e+21", `"1e-7"`)) is none
}

test "milliseconds aren't taken for seconds" {
  expect read_as(:unix_seconds, "1700000000500") is none
}

test "anything else isn't a time" {
  expect read_as(:rfc3339, each(`"2023-11-14"`, `"2023-11-14T22:13:20"`, "1700000000")) is none
  expect read_as(:unix_seconds, each(`""`, `"1."`, `".5"`, `"+1"`, `"1.2.3"`, "null", "[1]"))
    is none
}

type Seconds = Int where 0 <= it <= 253_402_300_799
type Nanos = Int where 0 <= it <= 999_999_999

// A message is normalized before it's read, so these are too.
test "any time since 1970 reads back from each format" (seconds: Seconds, nanos: Nanos) {
  expected = "{Timestamp.from_stand_in((seconds, nanos)) else panic("it's in range")}"
  expect read_as(:rfc3339, json.quote(expected)) == expected

  in_seconds = "{seconds}.{nanos.zero_pad(9)}"
  in_milliseconds = "{seconds * 1000 + nanos / 1_000_000}.{(nanos % 1_000_000).zero_pad(6)}"
  for (time_format, number) in [
    (TimeFormat.unix_seconds, in_seconds),
    (TimeFormat.unix_milliseconds, in_milliseconds),
  ] {
    expect read_as(time_format, json.normalize(number)) == expected
    expect read_as(time_format, json.quote(number)) == expected
  }
}
