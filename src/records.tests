import server/scenarios { Reply }
import ./helpers { analyst, new_sender, rank, with_server }

with scenarios

fn record() -> Reply { analyst().get("/record?customer=c1") }

test "each field has its own ranking, and names the message that it came from" {
  with_server(() => {
    (billing, support) = (new_sender("billing"), new_sender("support"))
    _ = rank("email", `{"support":2,"billing":1}`)
    _ = rank("plan", `{"billing":5}`)
    from_billing = billing.send(`{"id":"c1","at":20,"email":"b@example.com","plan":"pro"}`)
    from_support = support.send(`{"id":"c1","at":10,"email":"s@example.com","plan":"free"}`)

    expect record().json_at("fields.email")
      == `{"value":"s@example.com","inbox":"support","message":"`
        + from_support.text_at("id")
        + `","event_time":"1970-01-01T00:00:10Z","rank":2,"mapping_version":1}`
    expect record().text_at("fields.plan.value") == "pro"
    expect record().text_at("fields.plan.message") == from_billing.text_at("id")
  })
}

test "a late message only fills what no newer one has" {
  with_server(() => {
    billing = new_sender("billing")
    _ = billing.send(`{"id":"c1","at":10.000000002,"plan":"pro"}`)
    _ = billing.send(`{"id":"c1","at":10.000000001,"plan":"free","email":"a@example.com"}`)
    expect record().text_at("fields.plan.value") == "pro"
    expect record().text_at("fields.email.value") == "a@example.com"
  })
}

test "a null clears a field, and a late message doesn't bring it back" {
  with_server(() => {
    billing = new_sender("billing")
    _ = billing.send(`{"id":"c1","at":20,"plan":null}`)
    _ = billing.send(`{"id":"c1","at":10,"plan":"pro"}`)
    expect record().json_at("fields.plan.value") == "null"
  })
}

test "new ranks apply at once to the messages that have already come" {
  with_server(() => {
    _ = new_sender("billing").send(`{"id":"c1","at":10,"plan":"pro"}`)
    _ = new_sender("support").send(`{"id":"c1","at":20,"plan":"free"}`)
    expect record().text_at("fields.plan.value") == "free"
    _ = rank("plan", `{"billing":1}`)
    expect record().text_at("fields.plan.value") == "pro"
  })
}

test "neither a held message nor another customer's makes a record" {
  with_server(() => {
    billing = new_sender("billing")
    _ = billing.send(`{"id":"c1","at":10,"plan":"pro","email":5}`)
    _ = billing.send(`{"id":"c10","at":10,"plan":"pro"}`)
    expect record().status() == 404
    expect analyst().get("/record?customer=" + "a".repeat(257)).status() == 400
  })
}

test "a record can be asked for, whatever is in the customer's id" {
  with_server(() => {
    billing = new_sender("billing")
    for id in [
      ".",
      "..",
      "../x",
      "..;",
      "a\\b",
      "%2e",
      "a+b c",
      " a",
      "?&#",
      "ë\u{85}\u{202e}",
      "é".repeat(128),
    ] {
      _ = billing.send(json.object().put("id", id).put("at", 1).put("plan", "pro").finish())
      expect analyst().get("/record?customer={id.percent_encode()}").text_at("customer") == id
    }
  })
}
