// A field's value with the message that supplied it, as a record and its sources both show it.
import json { RawJson }
import time { Timestamp }
import ./paging { bytes_beside_a_value }
import ./precedence { Candidate, Ranks }
import ./state { Message, MessageKey, State }

pub data Sourced {
  value: RawJson,
  inbox: Text,
  message: Text,
  event_time: Timestamp,
  rank: Int,
  mapping_version: Int,
}

// About how many bytes it takes in a reply.
pub fn Sourced.size(self) -> Int { @value.text().size + bytes_beside_a_value }

pub fn ranks_for(state: State, field: Str) -> Ranks { state.rankings.get(field)?.ranks else Map() }

pub fn sourced(key: MessageKey, message: Message, field: Str, ranks: Ranks) -> Sourced {
  claim (result.inbox, result.message) == key and is_value_of(result, message, field, ranks)

  (inbox, id) = key
  :applied(update) = message.outcome else panic("only an applied message fills a field")
  Sourced {
    value: update.value_of(field),
    inbox,
    message: id,
    event_time: update.event_time,
    rank: precedence.rank_of(ranks, inbox),
    mapping_version: message.mapping_version,
  }
}

pub spec fn is_value_of(shown: Sourced, message: Message, field: Str, ranks: Ranks) -> Bool {
  message.outcome is :applied(update)
    and update.values.get(field) is some(value)
    and identical(RawJson.read_json(value), some(shown.value))
    and shown.event_time == update.event_time
    and shown.rank == (ranks.get(shown.inbox) else 0)
    and shown.mapping_version == message.mapping_version
}

// A value doesn't show its sequence number, so that's taken from the message that it names.
pub spec fn Sourced.candidate(self, state: State) -> Candidate {
  outcome = state.messages.row((@inbox, @message))?.outcome
  sequence = if outcome is some(:applied(update)) { update.sequence } else { none }
  Candidate { inbox: @inbox, event_time: @event_time, sequence, message: @message }
}
