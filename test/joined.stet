// Runs three large records through the built server: a chain of 5,001 ids, one whose messages all
// repeat the most and the longest links that a mapping can give, and one whose messages are all
// from the same second.
import json { Tree }
import random
import web
import ./built { admin_token, client, largest_sequence, rule, send_all, start }

const chain_links = 5_000
const repeats = 2_000
const numbered = 2_000

fn mapping(links: List<Text>) -> json.Writer {
  json
    .object()
    .object("customer", rule(["/id"]))
    .object("event_time", rule(["/t"]).put("format", "unix_seconds"))
    .raw("links", "[{links.join(",")}]")
    .object("fields", json.object().object("name", rule(["/name"]).put("type", "text")))
}

// The ticket for links gives each read 2 seconds.
fn read(admin: web.Client, path: Str) -> Tree {
  began = Clock.monotonic()
  url = Url.inside("/", path) else panic("it's a path")
  reply = admin.get_json<Tree>(url)
  if Clock.monotonic() - began > 2s { panic("a read took over 2 seconds") }
  reply
}

// Returns one text from each item of a list, on all of its pages.
fn column(admin: web.Client, path: Str, name: Str) -> List<Text> {
  var texts = List<Text>(), from = ""
  loop {
    page = read(admin, "{path}limit=200&from={from}")
    for item in page.at("items").items() { texts.push(item.at(name).text()) }
    from = page.at("next").opt_text() else return texts
  }
}

fn check_chain(admin: web.Client) {
  var messages = List.filled_by(chain_links, at => {
    n = at + 1
    json.object().put("id", n).put("next", n + 1).put("t", n).put("name", "n{n}").finish()
  })

  var rng = random.new(7)
  rng.shuffle(edit messages)
  send_all(admin, "chain", mapping([rule(["/next"]).finish()]), messages)

  record = read(admin, "/record?customer=5001")
  ids = List.filled_by(chain_links + 1, at => "{at + 1}").sorted()
  if record.at("ids").json() != json.encode(ids) { panic("the record has the wrong ids") }
  name = record.at("fields").at("name").at("value").text()
  if name != "n5000" { panic("the wrong message won") }
  if column(admin, "/records?", "customer") != ["1"] { panic("there isn't just one record") }

  names = List.filled_by(chain_links, at => "n{chain_links - at}")
  if column(admin, "/record/sources?customer=5001&field=name&", "value") != names {
    panic("the sources aren't the latest first")
  }

  if column(admin, "/record/links?customer=5001&", "customer") != ids.filter(id => id != "5001") {
    panic("the links aren't in order")
  }
}

fn namespace(link: Int) -> Text { "{link}".pad_end(64, 'n') }

fn check_repeats(admin: web.Client) {
  id = "i".repeat(256)
  placeholders = List.filled_by(100, at => "{at}".pad_start(256, 'i'))
  links = List.filled_by(8, link => {
    other = rule(["/id"]).put("namespace", namespace(link)).put("lowercase", true)
    other.put("except", placeholders).finish()
  })

  messages = List.filled_by(repeats, t => json.object().put("id", id).put("t", t).finish())
  send_all(admin, "repeats", mapping(links), messages)

  linked = List.filled_by(8, link => "{namespace(link)}:{id}")
  if read(admin, "/record?customer={linked[7]}").at("ids").json() != json.encode(linked + [id]) {
    panic("the record has the wrong ids")
  }

  if column(admin, "/record/links?customer={id}&", "linked") != linked {
    panic("a link is missing, or repeated")
  }
}

// The numbers go up to the largest, and are spread over ten ids that are linked to one.
fn check_numbered(admin: web.Client) {
  var messages = List.filled_by(numbered, at => {
    message = json.object().put("id", "s{at % 10}").put("hub", "hub").put("t", 700)
    message.put("seq", largest_sequence - at).put("name", "n{at}").finish()
  })

  var rng = random.new(7)
  rng.shuffle(edit messages)
  rules = mapping([rule(["/hub"]).finish()]).object("sequence", rule(["/seq"]))
  send_all(admin, "numbered", rules, messages)

  name = read(admin, "/record?customer=hub").at("fields").at("name").at("value").text()
  if name != "n0" { panic("the highest number didn't win") }

  names = List.filled_by(numbered, at => "n{at}")
  if column(admin, "/record/sources?customer=hub&field=name&", "value") != names {
    panic("the sources aren't the highest-numbered first")
  }

  highest = column(admin, "/record/sources?customer=hub&field=name&", "message")[..10].sorted()
  if column(admin, "/record/links?customer=hub&", "message").sorted() != highest {
    panic("a link doesn't name its highest-numbered message")
  }
}

fn main() {
  server = start()
  admin = client(admin_token)
  check_chain(admin)
  check_repeats(admin)
  check_numbered(admin)
  built.stop(server)
}
