fn candidate(inbox: Str, nanos: Int, message: Str) -> Candidate {
  Candidate { inbox, event_time: Timestamp.from_nanos(nanos), message }
}

fn wins(high: Candidate, low: Candidate) -> Bool {
  ranks: Ranks = Map.of_pairs([("billing", 2), ("signup", 1), ("support", 1)])
  winner([high, low], ranks) == high and winner([low, high], ranks) == high
}

test "rank comes before time, and an inbox with no rank comes last" {
  expect wins(candidate("billing", 1, "a"), candidate("support", Int.max_value(), "z"))
  expect wins(candidate("support", 1, "a"), candidate("unranked", 2, "z"))
}

test "at equal rank, the latest event wins" {
  expect wins(candidate("signup", 2, "a"), candidate("support", 1, "z"))
  expect wins(candidate("signup", 0, "a"), candidate("signup", -1, "z"))
}

test "a tie goes to the greater inbox name, and then the greater message id" {
  expect wins(candidate("support", 1, "a"), candidate("signup", 1, "z"))
  expect wins(candidate("signup", 1, "b"), candidate("signup", 1, "a"))
}

expect winner([], Map()) is none
