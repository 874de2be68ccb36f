// Decides what a message says. That depends on its content and the mapping alone, and never on the
// clock or on other messages, which is what makes arrival order irrelevant and replay repeatable.
must only panic explicitly

import codec
import json { RawJson, Tree }
import sha256
import time { Timestamp }
import ./event_times
import ./fitting {
  gives_link, has_field_problem, has_problem, is_absent, is_invalid_link, is_unlinked, is_missing,
  is_wrong_type, part_at, size_of, value_at,
}
import ./mappings {
  CustomerRule, FieldRule, FieldRules, Kind, LinkRule, Mapping, Paths, SequenceRule, TimeRule,
}
import ./names { Name }
import ./pointers
import ./sequences { Sequence }

pub type Outcome = applied(Update) | held(Reason)

// `values` has each field's value as JSON. `links` has the customer's other ids, sorted and each
// once.
pub data Update {
  customer: Text,
  event_time: Timestamp,
  values: Map<Text, Text>,
  links: List<Text> = [],
  sequence: Sequence? = none,
}

pub fn Update.value_of(self, field: Str) -> RawJson {
  value = @values.get(field) else panic("the update has this field")
  RawJson.read_json(value) else panic("a value is saved as JSON")
}

// `code` is for programs, and `detail` is for whoever fixes the mapping.
pub data Reason { code: Problem, detail: Text }

pub type Problem =
  | not_json
  | missing_customer
  | invalid_customer
  | missing_event_time
  | invalid_event_time
  | missing_field
  | wrong_type
  | too_large
  | no_fields
  | invalid_link
  | invalid_sequence

// Of a customer's id or a link's, before its namespace.
pub const max_id_bytes = 256

const max_update_bytes = 65_536

// A message's body with one spelling for each JSON value. Both its id and its outcome come from
// this, so deliveries that share an id can't differ in what they say.
pub type Content { bytes: List<u8> }

// A body that repeats a name is left as it is, to be held, since normalizing would pick one value.
pub fn Content.of(body: [u8]) -> Content {
  normal = {
    _ = json.parse_with(body, json.Options {})
    json.normalize(body)
  } catch _ {
    return Content { bytes: copy body }
  }

  Content { bytes: normal.into_bytes() }
}

// The same content in two inboxes is two messages, so it has two ids.
pub fn Content.id_in(self, inbox: Str) -> Text {
  codec.hex(sha256.sha256(concat(["{inbox}\n", @bytes])))
}

// A message is applied whole or not at all.
pub fn outcome_of(content: Content, mapping: Mapping) -> Outcome {
  claim if result is :applied(update) { fits(update.values, mapping.fields) }
  claim if result is :applied(update) { update.values.size > 0 or update.links.size > 0 }

  // A message that fits is applied, and gives just what it says. Any other has a true reason.
  claim if parse(content) returns message {
    match result {
      :applied(update) => fitting.is_said_by(update, message, mapping)
        and every problem: Problem { not has_problem(message, mapping, problem) }
      :held(reason) => has_problem(message, mapping, reason.code)
    }
  }

  claim if parse(content) fails { result is :held(reason) and reason.code is :not_json }

  :applied(read_update(content, mapping) catch reason { return :held(reason) })
}

// These two say what a saved message has to agree with. They leave out only a body on which the
// code would panic, and such a message is never saved.
pub spec fn has_id(inbox: Str, body: [u8], id: Str) -> Bool {
  opaque
  if Content.of(body) returns content {
    if content.id_in(inbox) returns made { made == id }
  }
}

pub spec fn reads_as(body: [u8], mapping: Mapping, outcome: Outcome) -> Bool {
  opaque
  if Content.of(body) returns content {
    if outcome_of(content, mapping) returns read { identical(read, outcome) }
  }
}

// The values fill only mapped fields, including all that are required.
spec fn fits(values: Map<Text, Text>, rules: FieldRules) -> Bool {
  (every field, _ in values { rules.has(field) })
    and (every field, rule in rules {
      if rule.required { values.has(field) }
    })
}

fn read_update(content: Content, mapping: Mapping) -> Update {
  claim if succeeds { fits(result.values, mapping.fields) }

  message = parse(content) catch e { fail Reason { code: :not_json, detail: e.public_message() } }

  customer = read_customer(message, mapping.customer)
  event_time = read_event_time(message, mapping.event_time)
  sequence = read_sequence(message, mapping.sequence)
  links = read_links(message, mapping.links, customer)
  values = read_values(message, mapping.fields)
  if values.is_empty() and links.is_empty() {
    fail Reason { code: :no_fields, detail: "no mapped field is present" }
  }

  Update { customer, event_time, values, links, sequence }
}

fn parse(content: Content) -> Tree { json.parse_with(content.bytes, json.Options {}).tree() }

fn read_customer(message: Tree, rule: CustomerRule) -> Text {
  claim if succeeds { fitting.customer_of(message, rule) == some(result.bytes) }
  claim if succeeds {
    part_at(message, rule.paths) is some(part) and fitting.is_id(part)
  }

  claim if fails reason {
    if part_at(message, rule.paths) is some(part) {
      reason.code is :invalid_customer and not fitting.is_id(part)
    } else {
      reason.code is :missing_customer
    }
  }

  part = first_part(message, rule.paths) else fail missing(:missing_customer, rule.paths)
  customer = usable_id(part.value)
    else fail Reason { code: :invalid_customer, detail: "{part.path} isn't a usable customer id" }

  whole_id(customer, rule.lowercase, rule.namespace)
}

fn whole_id(id: Str, lowercase: Bool, namespace: Name?) -> Text {
  claim result == fitting.in_full(id, lowercase, namespace)

  cased: Text = if lowercase { id.lower_ascii() } else { id }
  if namespace is some(name) { "{name}:{cased}" } else { cased }
}

// For a customer's id or a link's. 42 and "42" are the same id.
fn usable_id(value: Tree) -> Text? {
  claim result == if fitting.is_id(value) { fitting.id_text(value) } else { none }

  id: Text = match value {
    :text(text) => text
    :number(number) if number.source.bytes.all(byte => byte.is_digit()) => number.source
    else => return none
  }

  // U+FFFD stands for any broken character, so it could merge two customers.
  is_garbled = id.contains("\u{FFFD}") or id.bytes.any(byte => byte < 0x20 or byte == 0x7f)
  if is_garbled or id.is_blank() or id.size > max_id_bytes { none } else { id }
}

fn read_event_time(message: Tree, rule: TimeRule) -> Timestamp {
  part = first_part(message, rule.paths) else fail missing(:missing_event_time, rule.paths)
  event_time = event_times.read_time(part.value, rule.format) else fail Reason {
    code: :invalid_event_time,
    detail: "{part.path} isn't a time in {rule.format}",
  }

  if rule.not_after is some(limit) and event_time > limit {
    fail Reason { code: :invalid_event_time, detail: "{part.path} is after {limit}" }
  }

  event_time
}

// Returns none if the mapping reads no number, or the message has none.
fn read_sequence(message: Tree, rule: SequenceRule?) -> Sequence? {
  claim succeeds == not fitting.is_invalid_sequence(message, rule)
  claim if fails reason { reason.code is :invalid_sequence }
  claim if succeeds { fitting.is_sequence_of(result, message, rule) }

  part = try first_part(message, (try rule).paths)
  if part.value is :null { return none }
  sequences.read_number(part.value) else fail Reason {
    code: :invalid_sequence,
    detail: "{part.path} isn't a whole number of 0 or more, with up to 18 digits",
  }
}

fn read_links(message: Tree, rules: [LinkRule], customer: Str) -> List<Text> {
  claim if succeeds { fitting.are_links_of(result, message, rules, customer) }
  claim if succeeds {
    (every rule in rules { not is_invalid_link(message, rule, customer) })
      and result.is_empty() == every rule in rules { is_unlinked(message, rule, customer) }
  }

  claim if fails reason {
    reason.code is :invalid_link and any rule in rules { is_invalid_link(message, rule, customer) }
  }

  var links = List<Text>()
  for at, rule in rules {
    invariant every link in links {
      any done in rules { gives_link(message, done, customer, link) }
    }

    invariant every done in rules[..at] {
      is_unlinked(message, done, customer)
        or any link in links { gives_link(message, done, customer, link) }
    }

    invariant every done in rules[..at] { not is_invalid_link(message, done, customer) }
    invariant links.is_empty() == every done in rules[..at] { is_unlinked(message, done, customer) }

    if read_link(message, rule, customer) is some(link) { links.push(link) }
  }

  links.sort()
  links.dedup()
  links
}

// Returns none if the message has no other id there.
fn read_link(message: Tree, rule: LinkRule, customer: Str) -> Text? {
  claim succeeds == not is_invalid_link(message, rule, customer)
  claim if fails reason { reason.code is :invalid_link }
  claim if succeeds { (result is none) == is_unlinked(message, rule, customer) }
  claim if succeeds and result is some(link) { gives_link(message, rule, customer, link) }

  part = try first_part(message, rule.paths)
  if gives_no_link(part.value, rule, customer) { return none }
  id = usable_id(part.value)
    else fail Reason { code: :invalid_link, detail: "{part.path} isn't a usable id to link" }

  whole_id(id, rule.lowercase, rule.namespace)
}

fn gives_no_link(value: Tree, rule: LinkRule, customer: Str) -> Bool {
  written: Str = match value {
    :text(text) => text
    :number(number) => number.source
    else => return value is :null
  }

  written.is_blank()
    or is_placeholder(written, is_number: value is :number(_), rule)
    or whole_id(written, rule.lowercase, rule.namespace) == customer
}

// Whether `except` lists it as it's written, or lists any spelling of a number's value. A
// placeholder needn't be a usable id, so that a mapping can list one such as -1.
fn is_placeholder(written: Str, is_number: Bool, rule: LinkRule) -> Bool {
  is_listed_as_written = rule.placeholders.any(listed => {
    if rule.lowercase { listed.equals_no_case_ascii(written) } else { listed == written }
  })

  is_listed_as_written
    or (is_number and rule.placeholders.any(listed => normal_number(listed) == written))
}

// Returns the spelling that a JSON number has in a Content, or none if the text isn't such a
// number.
pub fn normal_number(text: Str) -> Text? {
  number = try json.Number.of(text)
  json.normalize(number.source) catch _ { panic("a JSON number is JSON") }
}

fn read_values(message: Tree, rules: FieldRules) -> Map<Text, Text> {
  claim if succeeds { fits(result, rules) }
  claim if succeeds { fitting.are_values_of(result, message, rules) }
  claim if succeeds {
    every problem: Problem { not has_field_problem(message, rules, problem) }
  }

  claim if succeeds {
    result.is_empty() == every _, rule in rules { is_absent(message, rule) }
  }

  claim if fails reason { has_field_problem(message, rules, reason.code) }

  var values = Map<Text, Text>(), room = max_update_bytes
  for field, rule in rules {
    invariant room >= 0
    invariant max_update_bytes - room
      == size_of(message, rules.entry_list()) - size_of(message, _rest.entry_list())
    invariant every name, _ in values { rules.has(name) and not _rest.has(name) }
    invariant every name, done in rules {
      if not _rest.has(name) { is_read_well(values.get(name), message, done) }
    }

    value = read_value(message, field, rule, room) else continue
    room -= value.size
    values[field] = value
  }

  prove not has_field_problem(message, rules, :missing_field)
  prove not has_field_problem(message, rules, :wrong_type)

  // Any one value shows that the message has a mapped field.
  prove if not values.is_empty() {
    values.has(values.entry_list()[0].key) and rules.has(values.entry_list()[0].key)
  }

  values
}

spec fn is_read_well(value: Text?, message: Tree, rule: FieldRule) -> Bool {
  value == value_at(message, rule)
    and not is_missing(message, rule)
    and not is_wrong_type(message, rule)
    and (value is none) == is_absent(message, rule)
    and if rule.required { value is not none }
}

// Returns none if the message has nothing for a field that isn't required.
fn read_value(message: Tree, field: Str, rule: FieldRule, room: Int) -> Text? {
  claim if succeeds { is_read_well(result, message, rule) }
  claim if succeeds and result is some(value) { value.size <= room }
  claim if fails reason {
    match reason.code {
      :missing_field => is_missing(message, rule)
      :wrong_type => is_wrong_type(message, rule)
      :too_large => value_at(message, rule) is some(value) and value.size > room
      else => false
    }
  }

  part = first_part(message, rule.paths) else {
    if rule.required { fail missing(:missing_field, rule.paths) }
    return none
  }

  if part.value is :null and rule.required {
    fail Reason { code: :missing_field, detail: "{field} is required, but {part.path} is null" }
  }

  if part.value is not :null and not is_of_kind(part.value, rule.kind) {
    fail Reason { code: :wrong_type, detail: "{field} needs {part.path} to be {rule.kind}" }
  }

  value = part.value.json()
  if value.size > room {
    fail Reason { code: :too_large, detail: "{part.path} takes the values past 64 KiB" }
  }

  value
}

fn is_of_kind(value: Tree, kind: Kind) -> Bool {
  match kind {
    :text => value is :text(_)
    :number => value is :number(_)
    :boolean => value is :bool(_)
    :json => true
  }
}

type Part { path: Str, value: read Tree }

fn first_part(message: Tree, paths: Paths) -> Part? {
  claim identical(result?.value, part_at(message, paths))

  for path in paths {
    if pointers.find(message, path) is some(value) { return Part { path, value } }
  }

  none
}

fn missing(code: Problem, paths: Paths) -> Reason {
  Reason { code, detail: "there's nothing at {paths.join(" or ")}" }
}
