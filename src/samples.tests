// The messages and mappings that the model's tests are made from. There are few choices of each, so
// that ties and repeats are common. Of the inboxes, the fields and the customers, one begins
// another, since those sit side by side in an index.
import codec
import json
import sha256

pub table Source | inbox: Str {
  bill           | "bill"
  bill_eu        | "bill-eu"
  billing        | "billing"
}

pub table Field | title: Str {
  plan          | "plan"
  plan_id       | "plan-id"
}

pub table Customer | id: Str | as_json: Str {
  number           | "7"     | `7`
  quoted           | "7"     | `"7"`
  lower            | "7a"    | `"7a"`
  upper            | "7A"    | `"7A"`
}

// As text, the last sorts first in one column, and the second in the other.
pub table Instant | unix: Str | rfc3339: Str {
  early           | "9"       | "1970-01-01T00:00:09Z"
  middle          | "9.5"     | "1970-01-01T00:00:09.5Z"
  late            | "10"      | "1970-01-01T00:00:10Z"
}

pub table Part | as_json: Str {
  absent       | ""
  null         | `null`
  red          | `"red"`
  green        | `"green"`
  number       | `7`
}

// What's at /alias. `id` is what it comes to, if it's usable.
pub table Alias | as_json: Str | id: Str {
  absent        | ""           | ""
  null          | `null`       | ""
  blank         | `" "`        | ""
  unusable      | `true`       | ""
  number        | `7`          | "n:7"
  upper         | `"7A"`       | "n:7a"
  other         | `"x"`        | "n:x"
  placeholder   | `"None"`     | "n:none"
}

// What's at /seq. `number` is what it comes to, if it's usable. As text, 9 would sort last.
pub table Seq | as_json: Str | number: Int? {
  absent      | ""           | none
  null        | `null`       | none
  unusable    | `-1`         | none
  zero        | `0`          | 0
  nine        | `9`          | 9
  ten         | `10`         | 10
  quoted      | `"010"`      | 10
}

// Every id that a message can give, in order.
pub const ids: List<Text> = ["7", "7A", "7a", "n:7", "n:7A", "n:7a", "n:none", "n:x"]

// A flaw in a part that the mapping doesn't read makes no difference until a replay.
pub type Flaw =
  | no_id
  | blank_id
  | no_owner
  | negative_owner
  | no_at
  | negative_at
  | no_seen
  | dateless_seen
  | huge_tier
  | cut_short
  | repeated_name

pub data Sent {
  source: Source,
  id: Customer,
  owner: Customer,
  at: Instant,
  seen: Instant,
  code: Part,
  plan: Part,
  tier: Part,
  flaw: Flaw?,
  alias: Alias = :absent,
  seq: Seq = :absent,
}

// Each part's name and its JSON, in order of name.
fn Sent.members(self) -> List<(Text, Text)> {
  var members = Map<Text, Text>()
  members["alias"] = @alias.as_json
  members["at"] = if @flaw == :negative_at { "-1" } else { @at.unix }
  members["code"] = @code.as_json
  members["id"] = if @flaw == :blank_id { `" "` } else { @id.as_json }
  members["owner"] = if @flaw == :negative_owner { "-7" } else { @owner.as_json }
  members["plan"] = @plan.as_json
  members["seen"] = json.quote(if @flaw == :dateless_seen { "00:00:09Z" } else { @seen.rfc3339 })
  members["seq"] = @seq.as_json
  members["tier"] = if @flaw == :huge_tier { json.quote("t".repeat(65_535)) } else { @tier.as_json }
  members.retain((name, value) => not value.is_empty() and @flaw?.name != "no_{name}")
  members.map((name, value) => (copy name, copy value))
}

pub fn Sent.is_json(self) -> Bool { @flaw is not some(:cut_short | :repeated_name) }

// `plain` is the spelling that an id is made from.
pub type Spelling = plain | reordered | escaped

pub fn Sent.body(self, spelling: Spelling) -> Text {
  var members = @members()
  if @flaw == :repeated_name { members.push(("at", "1")) }
  inside = match spelling {
    :plain => members.map(((name, value)) => "\"{name}\":{value}").join(",")
    :reordered => members.reversed().map(((name, value)) => "\n \"{name}\" : {value} ").join(",")
    :escaped =>
      members.map(((name, value)) => "{escaped(json.quote(name))}:{escaped(value)}").join(",")
  }

  "\{{inside}" + if @flaw == :cut_short { "" } else { "}" }
}

fn escaped(value: Str) -> Text {
  if value is "null" | "true" { return value }
  if value.starts_with(`"`) { "\"\\u{value[1].hex(4)}{value[2..]}" } else { "{value}E+0" }
}

// Only JSON has more than one spelling.
pub fn Sent.message_id(self, spelling: Spelling) -> Text {
  content = @body(if @is_json() { :plain } else { spelling })
  codec.hex(sha256.sha256("{@source.inbox}\n{content}"))
}

// The choices in a mapping. `has_limit` holds a message that's from after `Instant.middle`.
pub data Rules {
  by_owner: Bool = false,
  lowercase: Bool = false,
  by_seen: Bool = false,
  has_limit: Bool = false,
  prefers_tier: Bool = false,
  needs_plan: Bool = false,
  has_namespace: Bool = false,
  links_owner: Bool = false,
  links_alias: Bool = false,
  lists_placeholder: Bool = false,
  has_sequence: Bool = false,
}

pub fn Rules.customer_path(self) -> Text {
  if @by_owner { "/owner" } else { "/id" }
}

pub fn Rules.time_path(self) -> Text {
  if @by_seen { "/seen" } else { "/at" }
}

pub fn Rules.as_json(self) -> Text {
  var event_time =
    reads([@time_path()]).put("format", if @by_seen { "rfc3339" } else { "unix_seconds" })
  if @has_limit {
    event_time = event_time.put("not_after", Instant.middle.rfc3339)
  }

  plan = reads(if @prefers_tier { ["/tier", "/plan"] } else { ["/plan"] })
  fields = json
    .object()
    .object("plan", plan.put("type", "text").put("required", @needs_plan))
    .object("plan-id", reads(["/code"]).put("type", "json"))

  var customer = reads([@customer_path()]).put("lowercase", @lowercase)
  if @has_namespace { customer = customer.put("namespace", "n") }

  var links = List<Text>(), alias = reads(["/alias"]).put("namespace", "n").put("lowercase", true)
  if @lists_placeholder { alias = alias.put("except", ["NONE"]) }
  if @links_alias { links.push(alias.finish()) }
  if @links_owner { links.push(reads(["/owner"]).finish()) }

  var mapping = json.object()
  if @has_sequence { mapping = mapping.object("sequence", reads(["/seq"])) }

  mapping
    .object("customer", customer)
    .object("event_time", event_time)
    .raw("links", "[{links.join(",")}]")
    .object("fields", fields)
    .finish()
}

fn reads(paths: List<Text>) -> json.Writer { json.object().put("paths", paths) }
