// Reads a record whose ids have as many fields between them as a record may, and then one more.
import json
import ../test/built {
  admin_token, check_list, client, create_inbox, link_to, mapping_of, numbered_fields, send,
  send_to, start, timed_get, timed_list,
}

const customers = 12_500
const query = "customer=billing:c5"

fn message(number: Int, t: Int, fields: Int, value: Int) -> Text {
  var body = json.object().put("id", "c{number}").put("t", t).put("email", "none@example.com")
  for field in 0..fields { body = body.put("f{field}", value) }
  body.finish()
}

fn check_too_large(record: json.Node) {
  if record.at("ids").items().count() != customers + 2 { panic("it has the wrong number of ids") }
  if record.at("too_large").opt_bool() != true or record.tree().get("fields") is not none {
    panic("it isn't given as too large")
  }
}

fn main() {
  server = start()
  admin = client(admin_token)
  rules = mapping_of("billing", [link_to("email").finish()], numbered_fields("f", "number"))
  billing = create_inbox(admin, "billing", rules)
  send_to(billing, "billing", customers, number => message(number, t: 700, fields: 100, value: 1))
  send(billing, "billing", message(5, t: 701, fields: 100, value: 2))

  (full, took) = timed_get(admin, "/record?{query}")
  Console.print("at the limit: {took}")
  if full.at("ids").items().count() != customers + 1 { panic("it has the wrong number of ids") }
  for field in 0..100 {
    if full.at("fields").at("f{field}").at("value").int() != 2 { panic("the wrong message won") }
  }

  send(billing, "billing", message(customers, t: 700, fields: 1, value: 1))
  check_too_large(timed_get(admin, "/record?{query}").0.root())
  var listed = 0
  _ = timed_list(admin, "/records?limit=50", forever, record => {
    check_too_large(record)
    listed += 1
  })

  if listed != 1 { panic("there isn't just one record") }
  check_list(admin, "/record/links?{query}", took * 10, customers + 1)
  check_list(admin, "/record/sources?{query}&field=f0", took * 10, customers + 2)
  built.stop(server)
}
