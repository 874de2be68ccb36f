// Decides which message a field takes its value from.
must only panic explicitly

import time { Timestamp }
import ./sequences { Sequence }

// A message that has a value for one field of one customer's record.
pub data Candidate { inbox: Text, event_time: Timestamp, sequence: Sequence?, message: Text }

pub type Rank = Int where 0 <= it <= 1_000_000

// Each inbox's authority over one field. A higher rank wins.
pub type Ranks = Map<Text, Rank>

pub fn rank_of(ranks: Ranks, inbox: Str) -> Rank {
  claim if ranks.has(inbox) { result == ranks[inbox] } else { result == 0 }

  ranks.get(inbox) else 0
}

pub fn winner(candidates: [Candidate], ranks: Ranks) -> Candidate? {
  claim (result is none) == candidates.is_empty()
  claim if result is some(chosen) {
    candidates.has(chosen) and every other in candidates { not beats(other, chosen, ranks) }
  }

  // Nobody overrules a sender with more authority, and a late message never undoes a newer one.
  claim if result is some(chosen) {
    every other in candidates {
      rank_of(ranks, other.inbox) <= rank_of(ranks, chosen.inbox)
        and (other.inbox != chosen.inbox or other.event_time <= chosen.event_time)
    }
  }

  // The inbox comes before the number, so two inboxes' numbers are never compared.
  candidates.max_by(it => {
    number = sequences.sort_key(it.sequence)
    (rank_of(ranks, it.inbox), it.event_time, it.inbox[..], number, it.message[..])
  })
}

// The spec's rule. The tiebreak is the inbox's name, then the sender's number and then the
// message's id, since none of those depends on when a message arrived.
pub spec fn beats(a: Candidate, b: Candidate, ranks: Ranks) -> Bool {
  (rank_a, rank_b) = (rank_of(ranks, a.inbox), rank_of(ranks, b.inbox))
  if rank_a != rank_b { return rank_a > rank_b }
  if a.event_time != b.event_time { return a.event_time > b.event_time }
  if a.inbox != b.inbox { return a.inbox > b.inbox }
  wins_tie(a, b)
}

// For two messages that have the same inbox and event time.
pub spec fn wins_tie(a: Candidate, b: Candidate) -> Bool {
  if a.sequence == b.sequence { return a.message > b.message }
  a.sequence is some(own) and if b.sequence is some(other) { own > other }
}

pub proof fn order_and_repeats_are_ignored(a: [Candidate], b: [Candidate], ranks: Ranks) {
  require every candidate in a { b.has(candidate) }
  require every candidate in b { a.has(candidate) }

  claim winner(a, ranks) == winner(b, ranks)
}

// So a record can be made from each inbox's latest message, without reading the earlier ones.
pub proof fn each_latest_is_enough(everything: [Candidate], latest: [Candidate], ranks: Ranks) {
  require every kept in latest { everything.has(kept) }
  require every candidate in everything {
    any kept in latest { is_no_earlier(kept, candidate) }
  }

  claim winner(latest, ranks) == winner(everything, ranks)
}

pub spec fn is_no_earlier(a: Candidate, b: Candidate) -> Bool {
  a.inbox == b.inbox
    and (a.event_time > b.event_time or (a.event_time == b.event_time and not wins_tie(b, a)))
}
