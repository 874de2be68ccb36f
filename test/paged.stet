// Pages through the links and the sources of a record that has 40,001 ids.
import json
import ./built { admin_token, client, link_to, mapping_of, send_all, start, timed_get, timed_list }

const customers = 40_000

fn main() {
  server = start()
  admin = client(admin_token)
  messages = List.filled_by(customers, n => {
    message = json.object().put("id", "c{n}").put("t", 700)
    message.put("email", "none@example.com").put("status", "a").finish()
  })

  send_all(admin, "billing", mapping_of("billing", [link_to("email").finish()]), messages)
  query = "customer=billing:c5&limit={built.largest_limit}"
  allowed = timed_get(admin, "/record?customer=billing:c5").1 * 10

  var linking = List<Text>(), by_link = List<Text>()
  _ = timed_list(admin, "/record/links?{query}", allowed, link => {
    linking.push(link.at("customer").text())
    by_link.push(link.at("message").text())
  })

  if linking != List.filled_by(customers, n => "billing:c{n}").sorted() {
    panic("the links aren't each there once, in order")
  }

  // They all have the same inbox and event time, so their ids decide the order.
  var by_source = List<Text>()
  _ = timed_list(admin, "/record/sources?{query}&field=status", allowed, source => {
    by_source.push(source.at("message").text())
  })

  if by_source != by_link.sorted().reversed() {
    panic("the sources aren't each there once, in order")
  }

  built.stop(server)
}
