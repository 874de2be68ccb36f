// An analyst pages through /records while senders go on posting.
import json { Tree }
import tasks
import server/scenarios
import ./helpers { analyst, listed, new_sender, with_server }
import ./test_mappings { status_mapping }

with scenarios

// Returns the records of an export in which billing links this id to support's after one page.
fn export_while_linking(id: Str) -> List<Tree> {
  billing = new_sender("billing", status_mapping("billing"))
  _ = billing.send(`{"id":"c5","t":1,"status":"a"}`)
  _ = billing.send(`{"id":"c6","t":1,"status":"a"}`)
  support = new_sender("support", status_mapping("support"))
  _ = support.send(`{"id":"s1","t":1,"email":"z@example.com","status":"open"}`)

  first = json.parse(analyst().get("/records?limit=1").body)
  _ = billing.send(json.object().put("id", id).put("t", 2).put("email", "z@example.com").finish())
  [first.at("items").item(0).tree()] + listed("/records", limit: 1, start: first.at("next").text())
}

fn count_with(records: [Tree], id: Str) -> Int {
  records.count(record => record.at("ids").json().contains(json.quote(id)))
}

test "an export has a customer who is linked to a new, earlier id between its pages" {
  with_server(() => {
    var records = export_while_linking("c1")
    expect count_with(records, "billing:c5") == 1 and count_with(records, "billing:c6") == 1
    records.retain(record => count_with([record], "support:s1") == 1)
    expect records.map(record => record.at("fields").at("status").at("value").text()) == ["open"]
  })
}

test "an export has a customer who is linked to one that it has already listed" {
  with_server(() => {
    records = export_while_linking("c5")
    expect count_with(records, "billing:c6") == 1 and count_with(records, "support:s1") == 1
    expect listed("/records").map(record => record.at("ids").json())
      == [`["billing:c6"]`, `["billing:c5","email:z@example.com","support:s1"]`]
  })
}

test "an export that races with senders who link has every customer" {
  set_time_limit(120s)
  with_server(() => {
    billing = new_sender("billing", status_mapping("billing"))
    support = new_sender("support", status_mapping("support"))
    _ = billing.send(`{"id":"c5","t":1,"email":"a","status":"a"}`)
    _ = support.send(`{"id":"s1","t":1,"email":"b","status":"a"}`)
    _ = support.send(`{"id":"s2","t":1,"email":"c","status":"a"}`)
    (records, _, _) = simulate(
      only: [],
      () => tasks.all(
        () => listed("/records", limit: 1),
        () => billing.send(`{"id":"c1","t":2,"email":"c"}`),
        () => support.send(`{"id":"s1","t":2,"email":"a"}`),
      ),
    )

    for id in ["billing:c5", "support:s1", "support:s2"] { expect count_with(records, id) > 0 }
  })
}
