// The line in which writes wait for the store. Once a change has run for 10 s, the store lets any
// other writer go first, and throws that change away. So one that may be long runs alone, and the
// rest wait here until it's over. Short ones still go together, and share their syncs to the disk.
import error
import semaphore
import tasks
import server/http { Request, Response, SignedIn }
import server/saved_state { Edit }
import ./state { database, State }

// Writes come to the front in the order that they arrived. One that runs alone stays there.
pub locked port Front = semaphore.Semaphore

// The short writes that have passed the front, and aren't over yet.
pub locked port Running = ShortWrites { add, remove, is_empty }

pub type ShortWrites { ids: Set<Int> = Set(), last_id: Int = 0 }

pub fn ShortWrites.new() -> ShortWrites { ShortWrites {} }

// A short write holds this until it's over, however it ends.
unique type Pass { id: Int } cleanup Running.remove(id)

const none_running = tasks.Notify.new()

fn ShortWrites.add(edit self) -> Pass {
  @last_id += 1
  @ids.add(@last_id)
  Pass { id: @last_id }
}

fn ShortWrites.remove(edit self, id: Int) {
  @ids.swap_remove(id)
  if @ids.is_empty() { none_running.wake_all() }
}

fn ShortWrites.is_empty(self) -> Bool { @ids.is_empty() }

// That's longer than any one write may run.
const max_wait = 2m
const short_write_time = 30s

// The time limit of a short write's route, which has to cover its wait too.
pub const short_route_time = max_wait + short_write_time

fn busy() -> error.Error {
  refusal = error.unavailable("it gave up waiting for the writes ahead of it")
  error.with_client_message(refusal, "Other writes took too long. Nothing was changed.")
}

inline fn run_short<R>(work: fn() -> R fails error.Error) -> R {
  _pass = semaphore.with_permit(Front, max_wait, () => Running.add()) catch tasks.CancelReason(_) {
    fail busy()
  }

  tasks.limit_waits(short_write_time, work)
}

inline fn run_alone<R>(limit: Duration, work: fn() -> R fails error.Error) -> R {
  semaphore.with_permit(Front, () => {
    if not none_running.wait_until(() => Running.is_empty()) { fail busy() }
    tasks.limit_waits(limit, work)
  }) catch tasks.CancelReason(_) {
    fail busy()
  }
}

// Makes a change whose route gives it at most 10 s of CPU.
pub inline fn write(
  request: Request,
  caller: SignedIn<Text>,
  change: Edit<State, Response>,
) -> Response {
  run_short(() => database.write(request, caller, change))
}

// The changes that may take over 10 s, and their limits. `time` begins once the writes ahead are
// over. With no `max_body`, it's the server's usual one.
pub table LongWrite | time: Duration | cpu: Duration | max_body: Int? {
  // A new canal or supply may have to look at every turn that's still to come.
  waterworks        | 90s            | 60s           | 1 << 20
  // Each turn that's placed is checked against every turn that it overlaps.
  placing           | 90s            | 60s           | 1 << 20
  // A gate that was forgotten for weeks has many turns to flag.
  record            | 30s            | 30s           | none
  // A thief may have left 2,000 offers from each of the farmer's allotments.
  new_token         | 30s            | 30s           | none
}

// Adds the routes that make this change. They have no time limit of their own, so that the writes
// ahead of them can't use it up.
pub fn LongWrite.add_routes(
  self,
  edit router: http.Router<Text>,
  routes: fn(edit http.Router<Text>),
) {
  options = http.Options { max_body: @max_body, cpu: @cpu, time_limit: forever, memory: 1 << 30 }
  router.with(options, routes)
}

// Makes this change alone.
pub inline fn LongWrite.write(
  self,
  request: Request,
  caller: SignedIn<Text>,
  change: Edit<State, Response>,
) -> Response {
  // This stops any route that `add_routes` didn't add, the first time that it's tested.
  require request.time_limit_ms() > short_route_time.ms()

  run_alone(@time, () => database.write(request, caller, change))
}
