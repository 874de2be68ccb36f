// Starts the server. NOTES.md lists the rules that must always hold, and README.md says what checks
// each of them.
import cores
import settings
import system
import server/config
import server/http
import server/saved_state
import server/saved_state_disk
import ./access
import ./exporting
import ./inboxes
import ./links
import ./messages
import ./rankings
import ./records
import ./replay
import ./sources
import ./state { database }

// The largest mapping takes 1.8 MB as JSON. This also has room to rank over 25,000 inboxes.
const setting_up = http.Options { max_body: 2 << 20 }

// 250,000 of the longest ids take 160 MB as JSON, and a record's values may take 100 MB more.
// Writing that out is one stretch of work, and finding it may take 40 times `cpu` on a busy core.
const reading_records = http.Options { memory: 1 << 30, cpu: 5s }

fn add_routes(edit router: http.Router<Text>) {
  router.with(setting_up, group => {
    inboxes.add_routes(edit group)
    rankings.add_routes(edit group)
  })

  router.with(reading_records, group => {
    records.add_routes(edit group)
    links.add_routes(edit group)
    sources.add_routes(edit group)
    exporting.add_routes(edit group)
  })

  messages.add_routes(edit router)
  replay.add_routes(edit router)
  router.health("/healthz", () => true)
}

pub fn main() {
  system.private_file_modes()
  host = settings.host("HOST") else "127.0.0.1"
  port = settings.port("PORT") else 8080
  people = access.People.from_settings()

  // Finding 250,000 ids that have eight links each takes over a minute. The time limit is set here
  // because a route that has its own is slower for every request.
  http_config = http.Config {
    max_body: 65_536,
    staff_role: access.admin_role,
    time_limit: 3m,
    queue_timeout: 30s,
  }

  // Check the settings first, since opening the data may upgrade it, and that can't be undone.
  http_config.validate(host)
  with saved_state.Store = saved_state_disk.open(database) {
    cores.each(config.core_count(port), _ => {
      http.serve(
        host,
        port,
        http_config,
        request => access.sign_in(people, request),
        http.coded_errors,
        add_routes,
        store: database.upkeep(),
      )
    })
  }
}
