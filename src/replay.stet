// Switches an inbox to another mapping, and reads its history again by that mapping.
//
// The work is done in the background, in small changes, so that senders aren't held up. It keeps no
// place of its own: what's left is whichever messages were last read before it began. So a replay
// goes on after a crash, and one can be started while another is running.
import error
import json { Json }
import server/http { Request, Response }
import server/jobs
import server/saved_state { Tx }
import server/verbs { Verbs }
import ./access { Admin }
import ./inboxes
import ./names { Name }
import ./reading { Content }
import ./state { Inbox, MessageKey, Replay, State, database }

pub fn add_routes(edit router: http.Router<Text>) {
  router.write("POST /inboxes/:inbox/replay", start_replay)
  router.background(() => jobs.when_due(database, state => state.replays.times(it => it.due), step))
}

// The version is named, so that nobody switches to a mapping that a colleague has just saved.
data Wanted is Json { version: Int }

fn start_replay(admin: Admin, request: Request, inbox: Name, wanted: Wanted) -> Response {
  database.write(request, admin, (state, _) => {
    row = begin(edit state, inbox, wanted.version)
    http.json_of(202, inboxes.view_of(state, inbox, row))
  })
}

fn begin(edit state: State, inbox: Str, version: Int) -> Inbox {
  var row = error.found(state.inboxes.get(inbox))
  if not state.mappings.has((inbox, version)) {
    fail error.bad_request("the inbox has no mapping with that version", code: "unknown_version")
  }

  // Even a message that this version has read is read again, since an earlier release of the
  // program may have read it differently.
  row.replay_number += 1
  row.mapping_version = version
  state.inboxes.put(inbox, row)
  queue_step(edit state, inbox)
  row
}

// Puts the inbox's next step behind those of the other replays, so that they take turns. The times
// count up from 1970, so each step is due even if the machine's clock is set back.
fn queue_step(edit state: State, inbox: Str) {
  last = state.replays.all().values().map(running => running.due).max() else Moment.epoch()
  state.replays.put(inbox, Replay { due: last + 1ms })
}

// One step ends after this many messages, or this many bytes of them.
const step_messages = 50
const step_bytes = 1 << 18

fn step(edit state: State, edit _tx: Tx, inbox: Str) {
  (row, mapping) = state.mapping_in_use(inbox)
  var bytes = 0
  for (_, id) in next_to_replay(state, inbox, row) {
    if bytes >= step_bytes { break }
    key = (copy inbox, copy id)
    body = state.bodies.get(key) else panic("a message is never removed")
    bytes += body.bytes.size

    var message = state.messages.get(key) else panic("an indexed message is there")
    message.mapping_version = row.mapping_version
    message.replay_number = row.replay_number
    message.outcome = reading.outcome_of(Content.of(body.bytes), mapping)
    state.messages.put(key, message)
  }

  if state.left_to_replay(inbox) == 0 {
    state.replays.remove(inbox)
  } else {
    queue_step(edit state, inbox)
  }
}

// The version in use may be an old one, if the administrator has gone back to it.
fn next_to_replay(state: State, inbox: Str, row: Inbox) -> List<MessageKey> {
  done = (copy inbox, row.mapping_version, row.replay_number)
  older = state.messages.all_by(it => it.read_by).under(inbox).before(done)
  newer = state.messages.all_by(it => it.read_by).under(inbox).after(done)
  keys = older.limit(step_messages).keys()
  if keys.is_empty() { newer.limit(step_messages).keys() } else { keys }
}
