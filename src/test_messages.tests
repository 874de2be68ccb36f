// Saves messages straight into a State, for the tests that read one without running the server.
import time { Timestamp }
import ./reading { Outcome, Reason, Update }
import ./sequences { Sequence }
import ./state { Message, MessageKey, State }

pub fn time_at(seconds: Int, nanos: Int = 0) -> Timestamp {
  Timestamp.from_stand_in((seconds, nanos)) else panic("it's in range")
}

// Each of the fields gets a null.
pub fn applied(
  customer: Str,
  fields: [Text] = [],
  links: [Text] = [],
  event_time: Timestamp = time_at(0),
  sequence: Sequence? = none,
) -> Outcome {
  values: Map<Text, Text> = Map.of(fields, field => (copy field, "null"))
  :applied(Update { customer, event_time, values, links: Set.of(links).keys().sorted(), sequence })
}

pub fn held() -> Outcome { :held(Reason { code: :no_fields, detail: "it has none" }) }

// It replaces any message that has this key, as a replay does.
pub fn put_message(edit state: State, key: MessageKey, take outcome: Outcome) {
  state.messages.put(key, Message { received_at: Moment.epoch(), mapping_version: 1, outcome })
}
