// A service where rice farmers book and trade turns at canal gates. NOTES.md lists what must always
// hold, and README.md says what's proved and what's only tested.

import cores
import keys { Keys }
import semaphore
import settings
import system
import server/config
import server/http
import server/saved_state
import ./access { Role }
import ./bookings
import ./line
import ./ordering
import ./people
import ./privacy
import ./records
import ./reports
import ./seasons
import ./state { database }
import ./trading
import ./waterworks

fn add_routes(edit router: http.Router<Text>) {
  people.add_routes(edit router)
  waterworks.add_routes(edit router)
  seasons.add_routes(edit router)
  bookings.add_routes(edit router)
  ordering.add_routes(edit router)
  records.add_routes(edit router)
  trading.add_routes(edit router)
  reports.add_routes(edit router)
  router.health("/healthz", () => true)
}

fn manager_token() -> keys.Key {
  token = Keys.get("MANAGER_TOKEN") else fail settings.invalid("MANAGER_TOKEN", "is required")
  if not keys.has_min_size(token, 16) {
    fail settings.invalid("MANAGER_TOKEN", "needs at least 16 bytes")
  }

  token
}

fn main() {
  system.private_file_modes()  // so that this machine's other users can't read what it saves
  host = settings.host("HOST") else "127.0.0.1"
  port = settings.port("PORT") else 8080
  token = manager_token()
  http_config = http.Config {
    max_body: 65_536,
    cpu: 2s,  // That's enough to book a week that has about 100,000 turns, on the largest canal.
    time_limit: line.short_route_time,
    logged_params: ["id", "name", "season", "farmer", "gate"],
    // Gatekeepers and the manager may use the store's reserve, once its disk or memory is full.
    staff_role: Role.gatekeeper.rank,
  }

  // Check the settings first, since opening the data may upgrade it, and that can't be undone.
  http_config.validate(host)
  with saved_state.Store = database.open(),
      line.Front = semaphore.Semaphore.new(1),
      line.Running = line.ShortWrites.new() {
    cores.each(config.core_count(port), _ => {
      http.serve(
        host,
        port,
        http_config,
        request => people.sign_in(token, request),
        http.coded_errors,
        add_routes,
        store: database.upkeep(),
      )
    })
  }
}
