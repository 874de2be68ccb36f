// What it means for a message to fit a mapping, in the words of README.md and NOTES.md. Only the
// claims in reading.stet use this, so keep it apart from the code there, however alike they look.
//
// It shares four things with that code, which are only tested: finding what one pointer names,
// reading a time, respelling a number that's in `except`, and the library's JSON.
import json { Tree }
import time { Timestamp }
import ./event_times
import ./mappings {
  CustomerRule, FieldRule, FieldRules, Kind, LinkRule, Mapping, Paths, SequenceRule, TimeRule,
}
import ./names { Name }
import ./pointers
import ./reading { Problem, Update }
import ./sequences { Sequence }

// Whether the problem is true of a message that's JSON. A message fits if none is.
pub spec fn has_problem(message: Tree, mapping: Mapping, problem: Problem) -> Bool {
  match problem {
    :not_json => false
    :missing_customer => part_at(message, mapping.customer.paths) is none
    :invalid_customer => part_at(message, mapping.customer.paths) is some(part) and not is_id(part)
    :missing_event_time => part_at(message, mapping.event_time.paths) is none
    :invalid_event_time => part_at(message, mapping.event_time.paths) is some(part)
      and not is_time(part, mapping.event_time)
    :invalid_sequence => is_invalid_sequence(message, mapping.sequence)
    :invalid_link => customer_of(message, mapping.customer) is some(customer)
      and any rule in mapping.links { is_invalid_link(message, rule, customer) }
    :no_fields => (every _, rule in mapping.fields { is_absent(message, rule) })
      and customer_of(message, mapping.customer) is some(customer)
      and every rule in mapping.links { is_unlinked(message, rule, customer) }
    else => has_field_problem(message, mapping.fields, problem)
  }
}

pub spec fn has_field_problem(message: Tree, rules: FieldRules, problem: Problem) -> Bool {
  match problem {
    :missing_field => any _, rule in rules { is_missing(message, rule) }
    :wrong_type => any _, rule in rules { is_wrong_type(message, rule) }
    :too_large => size_of(message, rules.entry_list()) > 65_536
    else => false
  }
}

// Whether the update has the message's customer, event time and sequence number, and just its
// values and links.
pub spec fn is_said_by(update: Update, message: Tree, mapping: Mapping) -> Bool {
  customer_of(message, mapping.customer) == some(update.customer.bytes)
    and is_time_of(update.event_time, message, mapping.event_time)
    and is_sequence_of(update.sequence, message, mapping.sequence)
    and are_values_of(update.values, message, mapping.fields)
    and are_links_of(update.links, message, mapping.links, update.customer)
}

pub spec fn customer_of(message: Tree, rule: CustomerRule) -> [u8]? {
  part = part_at(message, rule.paths) else return none
  id = id_text(part) else return none
  in_full(id, rule.lowercase, rule.namespace)
}

// The namespace, a colon and the id that was read.
pub spec fn in_full(id: Str, lowercase: Bool, namespace: Name?) -> [u8] {
  prefix: [u8] = if namespace is some(name) { name.bytes + [':'] } else { [] }
  prefix + if lowercase { id.lower_ascii().bytes } else { id.bytes }
}

pub spec fn is_time_of(event_time: Timestamp, message: Tree, rule: TimeRule) -> Bool {
  part_at(message, rule.paths) is some(part)
    and event_times.read_time(part, rule.format) == event_time
}

pub spec fn is_sequence_of(sequence: Sequence?, message: Tree, rule: SequenceRule?) -> Bool {
  opaque
  match sequence_part(message, rule) {
    none | some(:null) => sequence is none
    some(part) => sequence is some(number) and number_in(part) == some(Int(number))
  }
}

pub spec fn is_invalid_sequence(message: Tree, rule: SequenceRule?) -> Bool {
  opaque
  sequence_part(message, rule) is some(part) and part is not :null and number_in(part) is none
}

spec fn sequence_part(message: Tree, rule: SequenceRule?) -> Tree? {
  if rule is some(given) { part_at(message, given.paths) } else { none }
}

// What a text or a number of 1 to 18 digits comes to.
pub spec fn number_in(part: Tree) -> Int? {
  digits = id_text(part) else return none
  is_number = 1 <= digits.size <= 18 and every byte in digits.bytes { '0' <= byte <= '9' }
  if is_number { value_of_digits(digits, 10) } else { none }
}

pub spec fn are_values_of(values: Map<Text, Text>, message: Tree, rules: FieldRules) -> Bool {
  (every field, _ in values { rules.has(field) })
    and (every field, rule in rules { values.get(field) == value_at(message, rule) })
}

// They're sorted, each once, and are just the links that the rules find.
pub spec fn are_links_of(links: [Text], message: Tree, rules: [LinkRule], customer: [u8]) -> Bool {
  (every at in 1..links.size { links[at - 1] < links[at] })
    and (every link in links {
      any rule in rules { gives_link(message, rule, customer, link) }
    })
    and every rule in rules {
      is_unlinked(message, rule, customer)
        or any link in links { gives_link(message, rule, customer, link) }
    }
}

pub spec fn gives_link(message: Tree, rule: LinkRule, customer: [u8], link: Str) -> Bool {
  opaque
  not is_unlinked(message, rule, customer)
    and part_at(message, rule.paths) is some(part)
    and is_id(part)
    and id_text(part) is some(id)
    and link == in_full(id, rule.lowercase, rule.namespace)
}

pub spec fn is_invalid_link(message: Tree, rule: LinkRule, customer: [u8]) -> Bool {
  opaque
  not is_unlinked(message, rule, customer)
    and part_at(message, rule.paths) is some(part)
    and not is_id(part)
}

// The link's part is missing, null, blank, in `except`, or comes to the customer's own id.
pub spec fn is_unlinked(message: Tree, rule: LinkRule, customer: [u8]) -> Bool {
  opaque
  match part_at(message, rule.paths) {
    none | some(:null) => true
    some(:text(text)) => is_no_other_id(text, rule, customer)
    some(:number(number)) => is_no_other_id(number.source, rule, customer)
      or any listed in rule.placeholders { reading.normal_number(listed) == number.source }
    else => false
  }
}

spec fn is_no_other_id(text: Str, rule: LinkRule, customer: [u8]) -> Bool {
  text.is_blank()
    or in_full(text, rule.lowercase, rule.namespace) == customer
    or any listed in rule.placeholders {
      if rule.lowercase { listed.equals_no_case_ascii(text) } else { listed == text }
    }
}

// What's at the first of the paths that the message has.
pub spec fn part_at(message: Tree, paths: [pointers.Pointer]) -> Tree? {
  path = paths.first() else return none
  if pointers.find(message, path) is some(part) { part } else { part_at(message, paths[1..]) }
}

pub spec fn value_at(message: Tree, rule: FieldRule) -> Text? {
  opaque
  if part_at(message, rule.paths) is some(part) { json_of(part) } else { none }
}

// The result is optional so that a proof needn't show that writing JSON returns.
fn json_of(part: Tree) -> Text? { part.json() }

pub spec fn size_of(message: Tree, rules: [MapEntry<Name, FieldRule>]) -> Int {
  claim result >= 0

  rules.sum(entry => size_at(message, entry.value))
}

spec fn size_at(message: Tree, rule: FieldRule) -> Int {
  claim result >= 0

  if value_at(message, rule) is some(value) { value.size } else { 0 }
}

pub spec fn id_text(part: Tree) -> Text? {
  match part {
    :text(text) => text
    :number(number) if every byte in number.source.bytes { '0' <= byte <= '9' } => number.source
    else => none
  }
}

pub spec fn is_id(part: Tree) -> Bool {
  id_text(part) is some(id)
    and id.size <= 256
    and not id.is_blank()
    and not id.contains("\u{FFFD}")
    and every byte in id.bytes { byte >= ' ' and byte != 0x7f }
}

pub spec fn is_time(part: Tree, rule: TimeRule) -> Bool {
  event_times.read_time(part, rule.format) is some(event_time)
    and if rule.not_after is some(limit) { event_time <= limit }
}

pub spec fn is_absent(message: Tree, rule: FieldRule) -> Bool {
  opaque
  part_at(message, rule.paths) is none
}

pub spec fn is_missing(message: Tree, rule: FieldRule) -> Bool {
  opaque
  rule.required and part_at(message, rule.paths) is none | some(:null)
}

pub spec fn is_wrong_type(message: Tree, rule: FieldRule) -> Bool {
  opaque
  part_at(message, rule.paths) is some(part) and match part {
    :null => false
    :text(_) => rule.kind is :number | :boolean
    :number(_) => rule.kind is :text | :boolean
    :bool(_) => rule.kind is :text | :number
    :list(_) | :object(_) => rule.kind is not :json
  }
}
