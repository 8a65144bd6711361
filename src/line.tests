// Work takes no time in a test, so these writes sleep instead. test/long_writes.py has a real one.
import sim

with Front = semaphore.Semaphore.new(1), Running = ShortWrites.new()

type Seconds = Int where 1 <= it <= 29

// A long write takes three times as many seconds.
data Write { is_long: Bool, seconds: Seconds }

// When a write began and ended, or none if it got 503.
fn Write.send(self) -> (MonotonicTime, MonotonicTime)? {
  run = if @is_long {
    run_alone(90s, () => work_for(3s * @seconds))
  } else {
    run_short(() => work_for(1s * @seconds)) catch error.Error { status: 503, .. } { return none }
  }

  run
}

fn work_for(time: Duration) -> (MonotonicTime, MonotonicTime) {
  began = Clock.monotonic()
  expect tasks.sleep(time) is :woke
  (began, Clock.monotonic())
}

// Sends them a second apart.
fn send_all(writes: [Write]) -> List<(MonotonicTime, MonotonicTime)?> {
  sim.set_max_delay(0ms)
  tasks.map_index(writes.size, n => {
    _ = tasks.sleep(1s * n)
    writes[n].send()
  })
}

test "a long write always runs, alone, in its place in line and for all of its time" (
  writes: [Write; 12],
) {
  runs = send_all(writes)
  for n, sent in writes {
    if not sent.is_long { continue }
    (began, ended) = runs[n] else panic("a long write is never refused")
    expect runs[..n].all(run => if run is some((_, other_ended)) {
      other_ended <= began
    } else {
      true
    })

    expect runs[n + 1..].all(run => if run is some((other_began, _)) {
      ended <= other_began
    } else {
      true
    })
  }
}

// The second at which each write began, or none if it got 503.
fn starts_of(writes: [Write]) -> List<Int?> {
  first = Clock.monotonic()
  send_all(writes).map(run => run.map(((began, _)) => (began - first).seconds()))
}

const short = Write { is_long: false, seconds: 10 }
const minute = Write { is_long: true, seconds: 20 }

test "short writes run together, and wait up to two minutes for long ones" {
  expect starts_of([short, short, minute, short, short]) == [0, 1, 11, 71, 71]
  expect starts_of([minute, minute, short, minute, short, minute]) == [0, 60, 120, 130, none, 190]
}

test "a write that fails, panics or runs out of time doesn't hold up the line" {
  sim.allow_panics(1)
  (is_long, ending) = (each(false, true), each(0..3))
  _ = tasks.isolated(() => {
    if is_long {
      run_alone(90s, () => end_badly(ending))
    } else {
      run_short(() => end_badly(ending))
    }
  }) catch _ {}

  expect starts_of([minute, short]) == [0, 60]
}

fn end_badly(ending: Int) {
  if ending == 0 { panic("a bug") }
  if ending == 1 { expect tasks.sleep(91s) is not :woke }
  fail error.unavailable()
}
