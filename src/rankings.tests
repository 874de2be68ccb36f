import server/scenarios
import ./helpers { analyst, create_inbox, rank, with_server }

with scenarios

test "a field's ranking replaces the one before" {
  with_server(() => {
    for name in ["billing", "support"] { _ = create_inbox(name) }
    expect rank("email", `{"billing":2,"support":1}`).status() == 200
    expect rank("email", `{"support":3}`).status() == 200
    expect analyst().get("/rankings").json_at("items")
      == `[{"field":"email","ranks":{"support":3}}]`
  })
}

test "a rank has to be in range, and for an inbox that exists" {
  with_server(() => {
    _ = create_inbox("billing")
    expect rank("email", `{"billing":1,"biling":2}`).text_at("error") == "unknown_inbox"
    expect rank("email", `{"` + "a".repeat(10_000) + `":1}`).text_at("error") == "unknown_inbox"
    expect rank("email", `{"billing":-1}`).status() == 400
    expect rank("email", `{"billing":1000001}`).status() == 400
    expect analyst().get("/rankings").int_at("items.size") == 0
  })
}

test "a thousand inboxes with the longest names can be ranked" {
  set_time_limit(120s)
  names = List.filled_by(1000, number => "{number}".pad_end(64, 'i'))
  ranks = json.encode(Map.of(names, name => (copy name, 1_000_000)))
  with_server(() => {
    for name in names { _ = create_inbox(name) }
    expect rank("email", ranks).status() == 200
    expect analyst().get("/rankings").json_at("items.0.ranks") == ranks
  })
}
