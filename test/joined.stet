// Runs three large records through the built server: a chain of 5,001 ids, one whose messages all
// repeat the most and the longest links that a mapping can give, and one whose messages are all
// from the same second.
import json
import random
import web
import ./built {
  admin_token, client, column, largest_sequence, mapping_of, rule, send_all, start, timed_get,
}

const chain_links = 5_000
const repeats = 2_000
const numbered = 2_000

// Records of a few thousand ids or messages should be quick to read. So each read here, of a record
// or of one page of a list, has to come within this time.
const quickly = 2s

fn check_chain(admin: web.Client) {
  var messages = List.filled_by(chain_links, at => {
    n = at + 1
    json.object().put("id", n).put("next", n + 1).put("t", n).put("status", "n{n}").finish()
  })

  var rng = random.new(7)
  rng.shuffle(edit messages)
  send_all(admin, "chain", mapping_of(none, [rule(["/next"]).finish()]), messages)

  (record, _) = timed_get(admin, "/record?customer=5001", quickly)
  ids = List.filled_by(chain_links + 1, at => "{at + 1}").sorted()
  if record.at("ids").json() != json.encode(ids) { panic("the record has the wrong ids") }
  status = record.at("fields").at("status").at("value").text()
  if status != "n5000" { panic("the wrong message won") }
  if column(admin, "/records?limit=200", "customer", quickly) != ["1"] {
    panic("there isn't just one record")
  }

  sources = "/record/sources?customer=5001&field=status&limit=200"
  statuses = List.filled_by(chain_links, at => "n{chain_links - at}")
  if column(admin, sources, "value", quickly) != statuses {
    panic("the sources aren't the latest first")
  }

  linking = column(admin, "/record/links?customer=5001&limit=200", "customer", quickly)
  if linking != ids.filter(id => id != "5001") { panic("the links aren't in order") }
}

fn namespace(link: Int) -> Text { "{link}".pad_end(64, 'n') }

fn check_repeats(admin: web.Client) {
  id = "i".repeat(256)
  placeholders = List.filled_by(100, at => "{at}".pad_start(256, 'i'))
  links = List.filled_by(8, link => {
    other = rule(["/id"]).put("namespace", namespace(link)).put("lowercase", true)
    other.put("except", placeholders).finish()
  })

  messages = List.filled_by(repeats, t => json.object().put("id", id).put("t", t).finish())
  send_all(admin, "repeats", mapping_of(none, links), messages)

  linked = List.filled_by(8, link => "{namespace(link)}:{id}")
  (record, _) = timed_get(admin, "/record?customer={linked[7]}", quickly)
  if record.at("ids").json() != json.encode(linked + [id]) { panic("the record has the wrong ids") }

  if column(admin, "/record/links?customer={id}&limit=200", "linked", quickly) != linked {
    panic("a link is missing, or repeated")
  }
}

// The numbers go up to the largest, and are spread over ten ids that are linked to one.
fn check_numbered(admin: web.Client) {
  var messages = List.filled_by(numbered, at => {
    message = json.object().put("id", "s{at % 10}").put("hub", "hub").put("t", 700)
    message.put("seq", largest_sequence - at).put("status", "n{at}").finish()
  })

  var rng = random.new(7)
  rng.shuffle(edit messages)
  rules = mapping_of(none, [rule(["/hub"]).finish()]).object("sequence", rule(["/seq"]))
  send_all(admin, "numbered", rules, messages)

  (record, _) = timed_get(admin, "/record?customer=hub", quickly)
  status = record.at("fields").at("status").at("value").text()
  if status != "n0" { panic("the highest number didn't win") }

  sources = "/record/sources?customer=hub&field=status&limit=200"
  statuses = List.filled_by(numbered, at => "n{at}")
  if column(admin, sources, "value", quickly) != statuses {
    panic("the sources aren't the highest-numbered first")
  }

  highest = column(admin, sources, "message", quickly)[..10].sorted()
  if column(admin, "/record/links?customer=hub&limit=200", "message", quickly).sorted() != highest {
    panic("a link doesn't name its highest-numbered message")
  }
}

fn main() {
  server = start()
  admin = client(admin_token)
  check_chain(admin)
  check_repeats(admin)
  check_numbered(admin)
  built.stop(server)
}
