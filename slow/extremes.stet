// Makes a record that's as large as can be in each way that costs time or memory, with at most
// 250,000 ids. Each has to be given by /record, and alike by /records. Its links and its sources
// may each take ten times as long.
import json { Tree }
import web
import ../test/built {
  admin_token, check_list, client, create_inbox, link_to, mapping_of, numbered_fields, rule,
  send_to, start, timed_get, timed_list,
}

// `needs_fields` is for those that no limit may refuse.
table Extreme | ids: Int | needs_fields: Bool | links: Int | field: Str    | sources: Int {
  heavy       | 10_001   | true               | 10_000     | "f0"          | 10_000
  valuable    | 1        | false              | 0          | "valuable0-0" | 1
  long        | 250_000  | false              | 249_999    | "status"      | 249_999
  wide        | 250_000  | false              | 249_999    | "f0"          | 249_999
  dense       | 250_000  | false              | 1_999_936  | "status"      | 249_992
}

fn message(id: Str) -> json.Writer { json.object().put("id", id).put("t", 700) }

fn with_every_field(id: Str, value: Str) -> Text {
  var full = message(id).put("hub", "hub")
  for field in 0..100 { full = full.put("f{field}", value) }
  full.finish()
}

// Each has the id 0, in the namespace that's named after it.
fn Extreme.post(self, admin: web.Client) {
  (name, hub) = (@name, [rule(["/hub"]).put("namespace", @name).finish()])
  fields = numbered_fields("f", "text")
  match self {
    // Each message's values come to nearly 64 KiB.
    :heavy => {
      sender = create_inbox(admin, name, mapping_of(name, hub, fields))
      send_to(sender, name, @ids - 1, n => with_every_field("{n}", "v".repeat(650)))
    }

    // One id has 4,000 fields of nearly 64 KiB.
    :valuable => for number in 0..40 {
      inbox = "{name}{number}"
      rules = mapping_of(name, [], numbered_fields("{inbox}-", "text"))
      sender = create_inbox(admin, inbox, rules)
      send_to(sender, inbox, 100, n => message("0").put("f{n}", "v".repeat(65_000)).finish())
    }

    // The ids are as long as can be, and twice that as JSON.
    :long => {
      sender = create_inbox(admin, name, mapping_of(name, hub))
      send_to(sender, name, @ids - 1, n => {
        id = "{n}".pad_end(if n == 0 { 1 } else { 256 }, '"')
        message(id).put("hub", "hub").put("status", "a").finish()
      })
    }

    :wide => {
      sender = create_inbox(admin, name, mapping_of(name, hub, fields))
      send_to(sender, name, @ids - 1, n => with_every_field("{n}", "v"))
    }

    // Every message has the same eight placeholders.
    :dense => {
      links = List.filled_by(8, at => rule(["/hub"]).put("namespace", "{name}{at}").finish())
      sender = create_inbox(admin, name, mapping_of(name, links))
      send_to(sender, name, @ids - 8, n => message("{n}").put("hub", 0).put("status", "a").finish())
    }
  }
}

fn main() {
  server = start()
  admin = client(admin_token)
  var records = Set<Text>()
  for extreme in Extreme.all {
    extreme.post(admin)
    (record, took) = timed_get(admin, "/record?customer={extreme.name}:0")
    has_fields = record.tree().get("fields") is not none
    Console.print("{extreme.name}: {took}, {if has_fields { "with" } else { "without" }} fields")
    if record.at("ids").items().count() != extreme.ids { panic("it has the wrong number of ids") }
    if has_fields == (record.at("too_large").opt_bool() == true) { panic("it's in neither form") }
    if extreme.needs_fields and not has_fields { panic("it has no fields") }
    _ = records.add(record.root().json())

    query = "customer={extreme.name}:0"
    check_list(admin, "/record/links?{query}", took * 10, extreme.links)
    check_list(admin, "/record/sources?{query}&field={extreme.field}", took * 10, extreme.sources)
  }

  took = timed_list(admin, "/records?limit=200", 10m, record => {
    if not records.swap_remove(record.json()) { panic("the routes disagree") }
  })

  Console.print("the list: {took}")
  if not records.is_empty() { panic("a record isn't listed") }
  built.stop(server)
}
