// A record works out the flags of every overrun at its time, while other writes wait. These tests
// limit that work. A test's CPU time is a count of its steps, so they don't depend on the machine.
import tasks
import ./account { Account, AccountId }
import ./canal { Canal, Gate, Stretch }
import ./flagging
import ./span { Span }
import ./state { State, empty_state }
import ./supply { Period }
import ./turn { Run, Turn, TurnMinutes }
import ./units { Flow }

const handover = Moment.epoch() + 24h
const now = handover + 240h

// The largest canal, as one long line with no losses. Each gate draws 10 L/s.
fn district(flow: Flow) -> State {
  stretches = List.filled_by(canal.max_stretches, at => {
    Stretch { name: "s{at}", parent: Size.of(at - 1), share: 1, loss: 0, minimum: 0 }
  })

  gates = List.filled_by(canal.max_gates, at => Gate { name: "g{at}", stretch: at / 4, draw: 10 })
  var state = empty_state()
  state.set_canal(Canal { stretches, gates })
  state.supply.set(Period { span: Span { from: handover - 24h, until: handover + 240h }, flow })
  state
}

fn add_turn(edit state: State, id: Str, gate: Int, start: Moment, minutes: TurnMinutes) {
  account = AccountId { season: "dry", farmer: "ann", gate: "g{gate}" }
  if not state.accounts.has(account) { state.accounts.put(account, Account {}) }
  state.add_turn(id, Turn { account, start, minutes })
}

fn run(opened: Moment, closed: Moment?) -> Run {
  Run { opened, closed, draw: 10, recorded_by: "kim" }
}

// The even gates' turns end at the handover, and the odd gates' turns begin. The even gates closed
// one after another over the next 20 minutes, but for the first, which is still open.
fn busy_handover(flow: Flow) -> State {
  var state = district(flow)
  for n in 0..1_000 {
    add_turn(edit state, "late-{n}", 2 * n, handover - 1h, 60)
    add_turn(edit state, "next-{n}", 2 * n + 1, handover, 60)
    closed = if n == 0 { none } else { some(handover + 1.2s * n) }
    _ = state.record_run("late-{n}", run(handover - 1h, closed))
  }

  state
}

fn record_within(limit: Duration, state: State, id: Text, new: Run?) -> State {
  tasks.isolated(limits: tasks.Limits { cpu: :total(limit) }, () => {
    var after = copy state
    _ = flagging.save_record(edit after, state.canal(), id, new, now)
    after
  })
}

test "the last late closing of a handover at every gate is recorded within a second" {
  after = record_within(1s, busy_handover(20_000), "late-0", run(handover - 1h, handover + 20m))
  expect after.turns.get("late-0")?.charge() == 80 and after.flags.size() == 0
}

// 120 gates were left open from the handover until the next day, but for the first, which is still
// open. Each of the others has a turn meanwhile.
fn forgotten_gates(flow: Flow) -> State {
  var state = district(flow)
  for n in 0..120 {
    add_turn(edit state, "late-{n}", n, handover - 1h, 60)
    closed = if n == 0 { none } else { some(handover + 24h + 10s * n) }
    _ = state.record_run("late-{n}", run(handover - 1h, closed))
  }

  for n in 0..1_880 {
    add_turn(edit state, "next-{n}", 1_999 - n, handover + 40s * n, 240)
  }

  state
}

type Crowd = at_handover | forgotten

// Each kind of record that can change the flags of every overrun around it.
table Entry     | id: Str  | opened: Duration | closed: Duration? {
  late_closing  | "late-0" | -1h              | 20m
  late_opening  | "next-1" | 10m              | none
  early_closing | "next-1" | 0s               | 1s
  correction    | "late-1" | -1h              | 15m
}

fn Crowd.state(self, is_short: Bool) -> State {
  match self {
    :at_handover => busy_handover(if is_short { 19_500 } else { 20_000 })
    :forgotten => forgotten_gates(if is_short { 4_700 } else { 20_000 })
  }
}

fn Entry.run(self) -> Run {
  run(handover + @opened, @closed.map(after => handover + after))
}

// No flags are saved, so where the water is short, it's as if a lower supply was entered afterward.
test "a record is made or taken back within a second, however many overruns it's among, and however long" {
  (crowd, entry, is_short) = (each(Crowd.all), each(Entry.all), each(false, true))
  after = record_within(1s, crowd.state(is_short), entry.id, entry.run())
  expect after.flags.size() == if is_short { after.flags.count_under(entry.id) } else { 0 }

  taken_back = record_within(1s, after, entry.id, none)
  expect taken_back.flags.count_under(entry.id) == 0
}

test "it's within two seconds when they have up to 180,000 flags that follow it" {
  (crowd, entry) = (each(Crowd.all), each(Entry.all))
  var busy = crowd.state(is_short: true)
  flagging.flag_every_overrun(edit busy, now)

  after = record_within(2s, busy, entry.id, entry.run())
  expect after.flags.size() > 25_000

  taken_back = record_within(2s, after, entry.id, none)
  expect taken_back.flags.count_under(entry.id) == 0
}
