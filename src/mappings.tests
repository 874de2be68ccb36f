import json
import server/scenarios
import ./helpers { admin, analyst, create_inbox, with_server }
import ./reading

fn most(is_allowed: fn(Size) -> Bool) -> Size {
  var size: Size = 1
  while is_allowed(size + 1) { size += 1 }
  size
}

// No character takes more room in JSON than a control character does.
fn path_of(size: Size) -> Text { "/".pad_end(size, '\u{1}') }

fn longest_name(start: Str) -> Name {
  start.pad_end(most(size => Name.of("f".repeat(size)) is not none), 'f')
}

fn fields_of(count: Size, rule: FieldRule) -> Map<Name, FieldRule> {
  var fields = Map<Name, FieldRule>()
  for number in 0..count { fields[longest_name("{number}")] = rule }
  fields
}

// No character of a usable id takes more room in JSON than a quote does.
fn most_placeholders() -> Placeholders {
  id = `"`.repeat(reading.max_id_bytes)
  List.filled(most(count => Placeholders.of(List.filled(count, id)) is not none), id)
}

// This asks the types for their limits, so it grows if one of them is raised.
fn largest_mapping() -> Mapping {
  path: Pointer = path_of(most(size => Pointer.of(path_of(size)) is not none))
  paths: Paths = List.filled(most(count => Paths.of(List.filled(count, path)) is not none), path)
  rule = FieldRule { paths, kind: :boolean }
  not_after = Timestamp.parse("9999-12-31T23:59:59.999999999Z")
  link = LinkRule { paths, namespace: longest_name("n"), placeholders: most_placeholders() }
  Mapping {
    links: List.filled(most(count => LinkRules.of(List.filled(count, link)) is not none), link),
    customer: CustomerRule { paths, namespace: longest_name("n") },
    event_time: TimeRule { paths, format: :unix_milliseconds, not_after },
    sequence: SequenceRule { paths },
    fields: fields_of(most(count => FieldRules.of(fields_of(count, rule)) is not none), rule),
  }
}

test "the largest mapping that the types allow is saved whole, by either route" with scenarios {
  set_time_limit(120s)
  largest = json.encode(largest_mapping())
  with_server(() => {
    expect create_inbox("billing", json.pretty(largest)).status() == 201
    expect admin().post("/inboxes/billing/mappings", json.pretty(largest)).status() == 201
    for version in 1..=2 {
      expect analyst().get("/inboxes/billing/mappings/{version}").body == largest
    }
  })
}
