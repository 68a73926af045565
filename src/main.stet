// A download service for forms, which remembers how long it has let caches keep each file.
// NOTES.md lists what must always hold, and `State.rules` in state/rules.stet holds every route to
// it.
import cores
import settings
import system
import server/auth
import server/config
import server/http
import server/saved_state
import server/saved_state_disk
import ./caches
import ./changes
import ./circulation
import ./clearings
import ./contents
import ./downloads
import ./forms
import ./queries
import ./release_schedule
import ./releases
import ./spare_room
import ./state { database }
import ./versions

// No other route can end a promise early, so the claims on these functions cover every clearing.
claim never uses circulation.Circulation.clear except [clearings.record_clearing]

claim never uses clearings.record_clearing except [
  changes.record_clearing,
  release_schedule.record_clearing,
]

claim never uses release_schedule.record_clearing except [releases.record_clearing]

// Nor can another send a file, which it might do without saving a promise.
claim never uses contents.send except [downloads.send_file, versions.preview]

fn add_routes(edit router: http.Router<Text>) {
  forms.add_routes(edit router)
  versions.add_routes(edit router)
  changes.add_routes(edit router)
  releases.add_routes(edit router)
  caches.add_routes(edit router)
  downloads.add_routes(edit router)
  router.background(spare_room.keep_refilled)
  router.health("/healthz", () => true)
}

fn main() {
  system.private_file_modes()  // Drafts aren't for this machine's other users.
  host = settings.host("HOST") else "127.0.0.1"
  port = settings.port("PORT") else 8080
  editors = config.tokens_from_env("EDITOR_TOKENS")

  // Any request about a form, even a download, may have to apply changes to all of its versions,
  // and one that's stopped would be stopped again at every try. A full form takes up to about 1 s
  // and 200 MiB, so these leave room for a slow machine, and for data from when the limits were
  // higher.
  http_config = http.Config {
    max_body: 65_536,
    cpu: 10s,
    memory: 1 << 30,
    logged_params: ["form", "file", "id", "cache"],
  }

  // Check the settings first, since opening the data may upgrade it, and that can't be undone.
  http_config.validate(host)
  with saved_state.Store = saved_state_disk.open(database) {
    cores.each(config.core_count(port), _ => {
      http.serve(
        host,
        port,
        http_config,
        request => auth.by_token(request.bearer(), editors),
        http.coded_errors,
        add_routes,
        store: database.upkeep(),
        order: queries.NoQueryOnEdits {},
      )
    })
  }
}
