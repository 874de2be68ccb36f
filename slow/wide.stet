// Reads a record of 25,001 ids that have 100 fields each, after it was read at 10,001.
import json { Tree }
import web
import ../test/built {
  admin_token, client, create_inbox, link_to, mapping_of, numbered_fields, send_all, send_to, start,
  timed_get, timed_list,
}

fn wide_message(number: Int) -> Text {
  var message = json.object().put("id", "c{number}").put("t", 700).put("email", "none@example.com")
  for field in 0..100 { message = message.put("f{field}", 1) }
  message.finish()
}

// Returns the wide record, which both routes have to give alike.
fn read_both_ways(admin: web.Client, ids: Int) -> Tree {
  (record, took) = timed_get(admin, "/record?customer=billing:c5")
  if record.at("ids").items().count() != ids { panic("the record has the wrong number of ids") }

  var listed = List<Tree>()
  listing = timed_list(admin, "/records?limit=50", 30s, item => listed.push(item.tree()))
  [wide, zoe] = listed else panic("there aren't two records")
  if wide != record.tree() { panic("the routes disagree") }
  if zoe.at("fields").at("status").at("value").text() != "a" { panic("zoe has no status") }

  Console.print("{ids} ids: {took} for the record, and {listing} for the list")
  if took > 30s { panic("the record took over 30 seconds") }
  wide
}

fn has_every_field(record: Tree) -> Bool {
  record.get("too_large") is none and record.at("fields").entries().count() == 100
}

fn main() {
  server = start()
  admin = client(admin_token)
  links = [link_to("email").finish()]
  send_all(admin, "support", mapping_of("support", links), [`{"id":"zoe","t":1,"status":"a"}`])
  billing =
    create_inbox(admin, "billing", mapping_of("billing", links, numbered_fields("f", "number")))

  send_to(billing, "billing", 10_000, wide_message)
  if not has_every_field(read_both_ways(admin, 10_001)) { panic("a field is missing") }

  send_to(billing, "billing", 15_000, number => wide_message(10_000 + number))
  record = read_both_ways(admin, 25_001)
  is_too_large = record.at("too_large").opt_bool() == true and record.get("fields") is none
  if not is_too_large and not has_every_field(record) { panic("the record is in neither form") }
  built.stop(server)
}
