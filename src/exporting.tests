import codec
import json { Tree }
import tasks
import server/scenarios
import ./helpers { analyst, listed, new_sender, with_server }
import ./test_mappings { TestMapping, status_mapping }
import ./test_messages { applied, put_message }

with scenarios

test "records are listed once each, in pages" {
  with_server(() => {
    billing = new_sender("billing")
    for id in ["c2", "c10", "c1"] {
      _ = billing.send(
        json.object().put("id", id).put("at", 1).put("plan", "a").put("email", "b").finish()
      )
    }

    first = analyst().get("/records?limit=2")
    expect first.json_at("items.0") == analyst().get("/record?customer=c1").body
    expect first.text_at("items.1.customer") == "c10"
    second = analyst().get("/records?limit=1&from={first.text_at("next")}")
    expect second.text_at("items.0.customer") == "c2" and second.json_at("next") == "null"
    expect analyst().get("/records?from=zz").status() == 400
  })
}

test "a page of large records ends early, and the next one has the rest" {
  with_server(() => {
    billing = new_sender("billing")
    for id in 0..20 {
      _ = billing.send(
        json.object().put("id", id).put("at", 1).put("plan", "a".repeat(65_534)).finish()
      )
    }

    first = analyst().get("/records")
    expect first.int_at("items.size") == 16
    expect analyst().get("/records?from={first.text_at("next")}").int_at("items.size") == 4
  })
}

type Few = Int where 1 <= it <= 3

test "wherever the pages end, each record is on one of them, in order of last ids" (
  saves: List<joins.Saved>,
  limit: Few,
  max_links: Few,
) {
  state = joins.state_after(saves)
  var shown = List<List<Text>>(), last = ""
  loop {
    page = page_after(state, last, limit, max_links)
    expect page.items.size <= limit
    for item in page.items { shown.push(item.ids) }
    last = codec.from_hex(page.next else break)?.into_text() else panic("it's a cursor")
  }

  expect shown == joins.records_after(saves).sorted_by(ids => copy ids[ids.size - 1])
}

test "a page ends early after a record that has many ids" {
  set_time_limit(120s)
  with_server(() => {
    links = List.filled_by(8, at => json.object().put("paths", ["/of/{at}"]).finish())
    billing = new_sender("billing", TestMapping { links })
    for number in 0..300 {
      of = List.filled_by(8, at => "z{number} {at}".pad_end(256, 'z'))
      _ = billing.send(json.object().put("id", "c1").put("at", 1).put("of", of).finish())
    }

    expect analyst().get("/records").json_at("next") == "null"
    _ = billing.send(`{"id":"zz","at":1,"plan":"pro"}`)
    first = analyst().get("/records")
    expect first.int_at("items.size") == 1 and first.int_at("items.0.ids.size") == 2_401
    expect listed("/records").map(it => it.at("customer").text()) == ["c1", "zz"]
  })
}

test "a page ends early after a record that many inboxes fill" {
  set_time_limit(120s)
  var state = State {}
  fields = List.filled_by(100, at => "f{at}")
  for inbox in 0..=page_lookups / 100 {
    customer = if inbox == 0 { "c2" } else { "c1" }
    put_message(edit state, ("i{inbox}", "m"), applied(customer, fields))
  }

  page = page_after(state, "", 50, page_links)
  expect page.items.map(item => copy item.customer) == ["c1"] and page.next == codec.hex("c1")
}

// ## While senders go on posting

// Returns the records of an export in which billing links this id to support's after one page.
fn export_while_linking(id: Str) -> List<Tree> {
  billing = new_sender("billing", status_mapping("billing"))
  _ = billing.send(`{"id":"c5","t":1,"status":"a"}`)
  _ = billing.send(`{"id":"c6","t":1,"status":"a"}`)
  support = new_sender("support", status_mapping("support"))
  _ = support.send(`{"id":"s1","t":1,"email":"z@example.com","status":"open"}`)

  first = json.parse(analyst().get("/records?limit=1").body)
  _ = billing.send(json.object().put("id", id).put("t", 2).put("email", "z@example.com").finish())
  [first.at("items").item(0).tree()] + listed("/records", limit: 1, start: first.at("next").text())
}

fn count_with(records: [Tree], id: Str) -> Int {
  records.count(record => record.at("ids").json().contains(json.quote(id)))
}

test "an export has a customer who is linked to a new, earlier id between its pages" {
  with_server(() => {
    var records = export_while_linking("c1")
    expect count_with(records, "billing:c5") == 1 and count_with(records, "billing:c6") == 1
    records.retain(record => count_with([record], "support:s1") == 1)
    expect records.map(record => record.at("fields").at("status").at("value").text()) == ["open"]
  })
}

test "an export has a customer who is linked to one that it has already listed" {
  with_server(() => {
    records = export_while_linking("c5")
    expect count_with(records, "billing:c6") == 1 and count_with(records, "support:s1") == 1
    expect listed("/records").map(record => record.at("ids").json())
      == [`["billing:c6"]`, `["billing:c5","email:z@example.com","support:s1"]`]
  })
}

test "an export that races with senders who link has every customer" {
  set_time_limit(120s)
  with_server(() => {
    billing = new_sender("billing", status_mapping("billing"))
    support = new_sender("support", status_mapping("support"))
    _ = billing.send(`{"id":"c5","t":1,"email":"a","status":"a"}`)
    _ = support.send(`{"id":"s1","t":1,"email":"b","status":"a"}`)
    _ = support.send(`{"id":"s2","t":1,"email":"c","status":"a"}`)
    (records, _, _) = simulate(
      only: [],
      () => tasks.all(
        () => listed("/records", limit: 1),
        () => billing.send(`{"id":"c1","t":2,"email":"c"}`),
        () => support.send(`{"id":"s1","t":2,"email":"a"}`),
      ),
    )

    for id in ["billing:c5", "support:s1", "support:s2"] { expect count_with(records, id) > 0 }
  })
}

// Here each message is a new one, as it is outside a replay. Few come at first, so that there are
// still records to join.
test "whatever is posted between its pages, a list has every id that had a record at the start" (
  at_start: (joins.Saved, joins.Saved, joins.Saved?, joins.Saved?),
  between: List<(joins.Saved, joins.Saved?)>,
  limit: Few,
  max_links: Few,
) {
  var history = [some(at_start.0), at_start.1, at_start.2, at_start.3].filter_map(it => it)
  first_records = joins.records_from(history)
  var state = State {}, shown = Set<List<Text>>(), last = "", posts = Deque.of(between)
  loop {
    for number, saved in history { saved.save_as(edit state, number) }
    page = page_after(state, last, limit, max_links)
    for item in page.items {
      expect joins.records_from(history).has(item.ids)

      // So a record only comes again if it has gained ids.
      expect shown.add(item.ids)
    }

    last = codec.from_hex(page.next else break)?.into_text() else panic("it's a cursor")
    if posts.pop_front() is some((one, other)) {
      history.extend([some(one), other].filter_map(it => it))
    }
  }

  for ids in first_records {
    for id in ids { expect shown.any(record => record.has(id)) }
  }
}
