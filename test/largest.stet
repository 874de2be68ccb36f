// Runs the largest mapping and the largest messages through the built server, on real sockets and
// files, and then kills it during a replay.
import exec
import json
import web
import ./built {
  admin_token, await_replay, client, create_inbox, largest_sequence, rule, send, send_to, start,
  start_replay, timed_get, timed_list,
}

const largest_body = 1 << 20
const most_fields = 100
const customers = 500
const each_read = 10s

fn field_name(field: Int) -> Text { "f{field}".pad_end(64, 'x') }

// A part is found at the last of the eight paths that it may have. The others are as long as a path
// may be.
fn found_last(path: Text) -> json.Writer {
  rule(List.filled_by(7, at => "/absent{at}".pad_end(256, 'x')) + [path])
}

fn mapping(customer_path: Text) -> json.Writer {
  var fields = json.object()
  for field in 0..most_fields {
    fields = fields.object(field_name(field), found_last("/f{field}").put("type", "json"))
  }

  json
    .object()
    .object("customer", rule([customer_path]))
    .object("event_time", rule(["/at"]).put("format", "unix_seconds"))
    .object("sequence", found_last("/seq"))
    .object("fields", fields)
}

fn value_for(number: Int, field: Int) -> Text { "{number} {field}".pad_end(653, 'v') }

// It fills every field, and its values come to nearly 64 KiB. The later its event time, the lower
// its sequence number, which mustn't count.
fn full_message(number: Int) -> Text {
  var message = json.object().put("id", "wrong").put("owner", number).put("at", number)
  message = message.put("seq", largest_sequence - number)
  for field in 0..most_fields { message = message.put("f{field}", value_for(number, field)) }
  message.finish()
}

// It's as long as a body may be, and its one value is as deep as JSON may be.
fn longest_message(filler: Str) -> Text {
  head = `{"id":"wrong","owner":"long","at":0,"f0":` + deepest_value() + `,"rest":[0`
  items = filler.repeat((largest_body - head.size - 2) / filler.size)
  (head + items + "]}").pad_end(largest_body)
}

fn deepest_value() -> Text { "[".repeat(99) + "]".repeat(99) }

fn main() {
  var server = start()
  admin = client(admin_token)
  sender = create_inbox(admin, "big", mapping("/id"))
  for filler in [",0", `,{}`, ",1e20"] { send(sender, "big", longest_message(filler)) }
  send_to(sender, "big", customers, full_message)

  // The wrong mapping gives every message to one customer, so the latest has to win among them all.
  (wrong, _) = timed_get(admin, "/record?customer=wrong", each_read)
  check_record(wrong.root(), customers - 1, version: 1)

  start_replay(admin, "big", mapping("/owner"))
  _ = exec.stop(server, :kill, 0s)
  server = start()
  await_replay(admin, "big", allowed: 45s)

  if count_records(admin) != customers + 1 { panic("a record is missing, or one was left behind") }
  (long, _) = timed_get(admin, "/record?customer=long", each_read)
  if long.at("fields").at(field_name(0)).at("value").json() != deepest_value() {
    panic("a value changed")
  }

  built.stop(server)
}

// Every field has to be from the full message with this number.
fn check_record(record: json.Node, number: Int, version: Int) {
  for field in 0..most_fields {
    shown = record.at("fields").at(field_name(field))
    if shown.at("value").text() != value_for(number, field) { panic("the wrong message won") }
    if shown.at("mapping_version").int() != version { panic("the wrong mapping read it") }
  }
}

// Checks each full message's record on the way.
fn count_records(admin: web.Client) -> Int {
  var count = 0
  _ = timed_list(admin, "/records?limit=200", forever, each_read, record => {
    count += 1
    if record.at("customer").text().to_int() is some(number) {
      check_record(record, number, version: 2)
    }
  })

  count
}
