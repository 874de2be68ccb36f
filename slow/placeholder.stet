// Lists 200,000 customers, a tenth of whom share a placeholder, and then again once they're split.
import json
import web
import ../test/built { admin_token, client, link_to, mapping_of, send_all, start, timed_list }

const customers = 200_000

fn time_to_list(admin: web.Client, expected: Int) -> Duration {
  var seen = Set<Text>()
  took = timed_list(admin, "/records?limit=200", 10m, record => {
    if not seen.add(record.at("customer").text()) { panic("a record came twice") }
  })

  if seen.size != expected { panic("the list has the wrong number of records") }
  took
}

fn main() {
  server = start()
  admin = client(admin_token)
  messages = List.filled_by(customers, n => {
    email = if n % 10 == 0 { "none@example.com" } else { "u{n}@example.com" }
    message = json.object().put("id", "s{n}").put("t", 700).put("billing", "c{n}")
    message.put("email", email).put("status", "a").finish()
  })

  billing = link_to("billing").finish()
  send_all(admin, "support", mapping_of("support", [link_to("email").finish(), billing]), messages)
  joined = time_to_list(admin, 180_001)

  email = link_to("email").put("except", ["none@example.com"]).finish()
  built.start_replay(admin, "support", mapping_of("support", [email, billing]))
  built.await_replay(admin, "support", allowed: forever)

  split = time_to_list(admin, customers)
  Console.print("joined: {joined}, split: {split}")
  if joined > split * 2 { panic("the large record made the list over twice as slow") }
  built.stop(server)
}
