// The routes by which administrators set up inboxes.
import error
import json { Json }
import server/http { Created, Reply, Request, Response }
import server/verbs { Verbs }
import ./access { Admin }
import ./names { Name }
import ./state { Inbox, database }

pub fn add_routes(edit router: http.Router<Text>) { router.write("POST /inboxes", create) }

data InboxView is Json { name: Text, created_at: Moment }

data NewInbox is Json { name: Name }

fn create(admin: Admin, request: Request, new: NewInbox) -> Response {
  database.write(request, admin, (state, tx) => {
    if state.inboxes.has(new.name) { fail error.conflict(code: "name_taken") }
    state.inboxes.insert(new.name, Inbox { created_at: tx.now })
    Created(InboxView { name: new.name, created_at: tx.now }).respond()
  })
}
