fn candidate(inbox: Str, nanos: Int, message: Str, sequence: Sequence? = none) -> Candidate {
  Candidate { inbox, event_time: Timestamp.from_nanos(nanos), sequence, message }
}

fn wins(high: Candidate, low: Candidate) -> Bool {
  ranks: Ranks = Map.of_pairs([("billing", 2), ("signup", 1), ("support", 1)])
  winner([high, low], ranks) == high and winner([low, high], ranks) == high
}

test "rank comes before time, and an inbox with no rank comes last" {
  expect wins(candidate("billing", 1, "a"), candidate("support", Int.max_value(), "z"))
  expect wins(candidate("support", 1, "a"), candidate("unranked", 2, "z"))
}

test "at equal rank, the latest event wins" {
  expect wins(candidate("signup", 2, "a"), candidate("support", 1, "z"))
  expect wins(candidate("signup", 0, "a"), candidate("signup", -1, "z"))
}

test "a tie goes to the greater inbox name, and then the greater message id" {
  expect wins(candidate("support", 1, "a"), candidate("signup", 1, "z"))
  expect wins(candidate("signup", 1, "b"), candidate("signup", 1, "a"))
}

test "within an inbox and an event time, the higher number wins, and any number beats none" {
  expect wins(candidate("signup", 1, "a", sequence: 10), candidate("signup", 1, "z", sequence: 9))
  expect wins(candidate("signup", 1, "a", sequence: 0), candidate("signup", 1, "z"))
  expect wins(candidate("signup", 1, "b", sequence: 5), candidate("signup", 1, "a", sequence: 5))
}

test "a number overrules no rank, event time or other inbox" (own: Sequence?, other: Sequence?) {
  expect wins(candidate("billing", 1, "a", own), candidate("support", 1, "z", other))
  expect wins(candidate("signup", 2, "a", own), candidate("signup", 1, "z", other))
  expect wins(candidate("support", 1, "a", own), candidate("signup", 1, "z", other))
}

expect winner([], Map()) is none
