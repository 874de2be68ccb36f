import server/scenarios { anonymous, kill, start }
import ./helpers { admin, bearer, with_server }

with scenarios

test "an inbox survives a crash, and its name can't be used again" {
  with_server(() => {
    expect admin().post("/inboxes", `{"name":"billing"}`).status() == 201
    kill()
    start([])
    expect admin().post("/inboxes", `{"name":"billing"}`).text_at("error") == "name_taken"
  })
}

test "creating an inbox takes an administrator's token and a valid name" {
  with_server(() => {
    expect anonymous().post("/inboxes", `{"name":"billing"}`).status() == 401
    expect bearer("eve", "a-guess").post("/inboxes", `{"name":"billing"}`).status() == 401
    expect admin().post("/inboxes", `{"name":"Billing"}`).text_at("field") == "name"
  })
}
