// Decides which message a field takes its value from.
must only panic explicitly

import time { Timestamp }
import ./sequences { Sequence }

// A message that has a value for one field of one customer's record.
pub data Candidate { inbox: Text, event_time: Timestamp, sequence: Sequence?, message: Text }

pub type Rank = Int where 0 <= it <= 1_000_000

// Each inbox's authority over one field. A higher rank wins.
pub type Ranks = Map<Text, Rank>

pub fn rank_of(ranks: Ranks, inbox: Str) -> Rank {
  claim if ranks.has(inbox) { result == ranks[inbox] } else { result == 0 }

  ranks.get(inbox) else 0
}

pub fn winner(candidates: [Candidate], ranks: Ranks) -> Candidate? {
  claim (result is none) == candidates.is_empty()
  claim if result is some(chosen) {
    candidates.has(chosen) and every other in candidates { not beats(other, chosen, ranks) }
  }

  // Nobody overrules a sender with more authority, and a late message never undoes a newer one.
  claim if result is some(chosen) {
    every other in candidates {
      rank_of(ranks, other.inbox) <= rank_of(ranks, chosen.inbox)
        and (other.inbox != chosen.inbox or other.event_time <= chosen.event_time)
    }
  }

  // An event never undoes a higher-numbered one that has the same inbox and event time.
  claim if result is some(chosen) {
    every other in candidates {
      if other.inbox == chosen.inbox and other.event_time == chosen.event_time {
        if other.sequence is some(number) { chosen.sequence is some(own) and own >= number }
      }
    }
  }

  // The inbox comes before the number, so two inboxes' numbers are never compared.
  candidates.max_by(it => (rank_of(ranks, it.inbox), it.event_time, it.inbox[..], it.order()))
}

// Of one inbox's messages, the latest has the greatest of these.
pub fn Candidate.order(self) -> (Timestamp, Int, Str) {
  (@event_time, sequences.sort_key(@sequence), @message)
}

// The spec's rule. The tiebreak is the inbox's name, then the sender's number and then the
// message's id, since none of those depends on when a message arrived.
pub spec fn beats(a: Candidate, b: Candidate, ranks: Ranks) -> Bool {
  (rank_a, rank_b) = (rank_of(ranks, a.inbox), rank_of(ranks, b.inbox))
  if rank_a != rank_b { return rank_a > rank_b }
  if a.event_time != b.event_time { return a.event_time > b.event_time }
  if a.inbox != b.inbox { return a.inbox > b.inbox }
  wins_tie(a, b)
}

// For two messages that have the same inbox and event time.
pub spec fn wins_tie(a: Candidate, b: Candidate) -> Bool {
  if a.sequence == b.sequence { return a.message > b.message }
  a.sequence is some(own) and if b.sequence is some(other) { own > other }
}

// However the messages are numbered, the winner has the same inbox, so the same rank, and the same
// event time. A number only ever chooses among one inbox's messages of one time.
pub proof fn numbers_overrule_nothing(a: [Candidate], b: [Candidate], ranks: Ranks) {
  require a.size == b.size
  require every at in 0..a.size {
    a[at].inbox == b[at].inbox and a[at].event_time == b[at].event_time
  }

  claim if winner(a, ranks) is some(first) {
    winner(b, ranks) is some(second)
      and first.inbox == second.inbox
      and first.event_time == second.event_time
  }
}

pub spec fn is_no_earlier(a: Candidate, b: Candidate) -> Bool {
  a.inbox == b.inbox
    and (a.event_time > b.event_time or (a.event_time == b.event_time and not wins_tie(b, a)))
}
