import server/scenarios
import ./helpers { analyst, new_sender, rank, with_server }
import ./test_mappings { status_mapping }

with scenarios

test "a from that isn't a cursor gets the first page of any list but /records" {
  with_server(() => {
    billing = new_sender("billing", status_mapping("billing"))
    _ = rank("status", `{"billing":1}`)
    _ = billing.send(`{"id":"c1","t":1,"email":"z@example.com","status":"a"}`)
    in_a_list = billing.send(`[{"id":"c2","t":1,"status":"a"}]`)
    expect in_a_list.status() == 201 and in_a_list.text_at("reason.code") == "missing_customer"

    for (path, count) in [
      ("/inboxes?", 1),
      ("/rankings?", 1),
      ("/held?", 1),
      ("/inboxes/billing/messages?", 2),
      ("/record/links?customer=billing:c1&", 1),
    ] {
      page = analyst().get("{path}from=zz")
      expect page.int_at("items.size") == count and page.body == analyst().get("{path}from=").body
      expect analyst().get("{path}limit=0").status() == 400
    }

    refused = analyst().get("/records?from=ff")
    expect refused.status() == 400 and refused.text_at("field") == "from"
  })
}
