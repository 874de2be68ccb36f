// Runs the largest mapping and the largest messages through the built server, on real sockets and
// files, and then kills it during a replay.
import exec
import json
import tasks
import web
import ./built { admin_token, client, largest_sequence, rule, start }

const largest_body = 1 << 20
const most_fields = 100
const customers = 500

fn field_name(field: Int) -> Text { "f{field}".pad_end(64, 'x') }

// A part is found at the last of the eight paths that it may have. The others are as long as a path
// may be.
fn found_last(path: Text) -> json.Writer {
  rule(List.filled_by(7, at => "/absent{at}".pad_end(256, 'x')) + [path])
}

fn mapping(customer_path: Text) -> json.Writer {
  var fields = json.object()
  for field in 0..most_fields {
    fields = fields.object(field_name(field), found_last("/f{field}").put("type", "json"))
  }

  json
    .object()
    .object("customer", rule([customer_path]))
    .object("event_time", rule(["/at"]).put("format", "unix_seconds"))
    .object("sequence", found_last("/seq"))
    .object("fields", fields)
}

fn value_for(number: Int, field: Int) -> Text { "{number} {field}".pad_end(653, 'v') }

// It fills every field, and its values come to nearly 64 KiB. The later its event time, the lower
// its sequence number, which mustn't count.
fn full_message(number: Int) -> Text {
  var message = json.object().put("id", "wrong").put("owner", number).put("at", number)
  message = message.put("seq", largest_sequence - number)
  for field in 0..most_fields { message = message.put("f{field}", value_for(number, field)) }
  message.finish()
}

// It's as long as a body may be, and its one value is as deep as JSON may be.
fn longest_message(filler: Str) -> Text {
  head = `{"id":"wrong","owner":"long","at":0,"f0":` + deepest_value() + `,"rest":[0`
  items = filler.repeat((largest_body - head.size - 2) / filler.size)
  (head + items + "]}").pad_end(largest_body)
}

fn deepest_value() -> Text { "[".repeat(99) + "]".repeat(99) }

fn send(sender: web.Client, message: Text) {
  receipt = sender.post_json<json.Tree>("/inboxes/big/messages", message)
  if receipt.at("status").text() != "applied" { panic("a message was held") }
}

fn main() {
  var server = start()
  admin = client(admin_token)
  new = json.object().put("name", "big").object("mapping", mapping("/id")).finish()
  sender = client(admin.post_json<json.Tree>("/inboxes", new).at("token").text())

  for filler in [",0", `,{}`, ",1e20"] { send(sender, longest_message(filler)) }
  _ = tasks.map_index(
    10,
    lane => for number in lane..customers by 10 { send(sender, full_message(number)) },
  )

  // The wrong mapping gives every message to one customer, so the latest has to win among them all.
  check_record(
    json.parse(admin.get("/record?customer=wrong").body).root(),
    customers - 1,
    version: 1,
  )

  _ = admin.post_json<json.Tree>("/inboxes/big/mappings", mapping("/owner").finish())
  _ = admin.post_json<json.Tree>("/inboxes/big/replay", `{"version":2}`)
  _ = exec.stop(server, :kill, 0s)
  server = start()

  deadline = Clock.monotonic() + 45s
  while admin.get_json<json.Tree>("/inboxes/big").at("left_to_replay").int() > 0 {
    if Clock.monotonic() > deadline { panic("the replay didn't finish") }
    _ = tasks.sleep(100ms)
  }

  if count_records(admin) != customers + 1 { panic("a record is missing, or one was left behind") }
  long = json.parse(admin.get("/record?customer=long").body)
  if long.at("fields").at(field_name(0)).at("value").json() != deepest_value() {
    panic("a value changed")
  }

  if exec.stop(server, :term, 10s) is not :exited(0) { panic("the server didn't stop cleanly") }
}

// Every field has to be from the full message with this number.
fn check_record(record: json.Node, number: Int, version: Int) {
  for field in 0..most_fields {
    shown = record.at("fields").at(field_name(field))
    if shown.at("value").text() != value_for(number, field) { panic("the wrong message won") }
    if shown.at("mapping_version").int() != version { panic("the wrong mapping read it") }
  }
}

// Checks each full message's record on the way.
fn count_records(admin: web.Client) -> Int {
  var count = 0, from = ""
  loop {
    page = json.parse(admin.get("/records?limit=200&from={from}").body)
    for record in page.at("items").items() {
      count += 1
      if record.at("customer").text().to_int() is some(number) {
        check_record(record, number, version: 2)
      }
    }

    from = page.at("next").opt_text() else return count
  }
}
