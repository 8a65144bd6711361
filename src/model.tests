// Compares the server with a plain model of a small canal, which calls none of the server's code.
// Time is cut into slots. Bookings, windows, supply and records keep to those, and the model works
// everything out afresh at each moment that something could change.
import json { Json }
import server/scenarios { Reply, TestClient, kill, move_clock, start }
import ./scene {
  add_farmer, allot_minutes, balance, manager, offer_minutes, refusal, set_up_district, with_server,
}

with scenarios

// Each gate has one farmer, of the same name.
table Gate | label: Str {
  top      | "top"
  east_1   | "east-1"
  east_2   | "east-2"
  west_1   | "west-1"
}

type Reach = main | east | west

// The canals that the manager may enter. `main_loss` is in tenths.
table Works | main_loss: Int | east_share: Int | east_minimum: Int | top_draw: Int | east_2: Reach {
  original  | 1              | 1               | 5                 | 40            | :east
  leaky     | 3              | 1               | 5                 | 40            | :east
  new_weir  | 1              | 3               | 5                 | 20            | :east
  strict    | 1              | 1               | 16                | 50            | :east
  moved     | 0              | 1               | 5                 | 40            | :west
}

fn Works.reach_of(self, gate: Gate) -> Reach {
  match gate {
    :top => :main
    :east_1 => :east
    :east_2 => @east_2
    :west_1 => :west
  }
}

fn Works.draws_from(self, gate: Gate, reach: Reach) -> Bool {
  gate is :top or @reach_of(gate) == reach
}

fn Works.draw(self, gate: Gate) -> Int { [@top_draw, 20, 10, 10][Int(gate)] }

fn Works.loss(self, reach: Reach) -> Int { [@main_loss, 2, 5][Int(reach)] }

fn Works.minimum(self, reach: Reach) -> Int { [10, @east_minimum, 2][Int(reach)] }

fn Works.share(self, reach: Reach) -> Int {
  if reach is :east { @east_share } else { 1 }
}

// The tenths of the water in main that would survive the way to this gate.
fn Works.survives(self, gate: Gate) -> Int {
  if gate is :top { 10 } else { 10 - @loss(@reach_of(gate)) }
}

fn Works.layout(self) -> Text {
  stretches = Reach.all.map(reach => {
    parent = if reach is :main { "null" } else { `"main"` }
    """
      \{"name": "{reach.name}", "parent": {parent}, "share": {@share(reach)},
      "loss": 0.{@loss(reach)}, "minimum_flow": {@minimum(reach)}}
      """
  })

  var gates = Gate.all.map(gate => {
    entry = json.object().put("name", gate.label).put("stretch", @reach_of(gate).name)
    entry.put("draw", @draw(gate)).finish()
  })

  gates.swap(0, Int(self) % gates.size)  // A turn mustn't depend on where its gate is listed.
  "\{\"stretches\": [{stretches.join(",")}], \"gates\": [{gates.join(",")}]}"
}

// Three of the widest make the longest turn that can be booked.
table Width | minutes: Int {
  half_hour | 30
  minute    | 1
  short     | 4
  long      | 257
  days      | 3_360
}

type Slot = Int where 0 <= it <= 5
type Length = Int where 1 <= it <= 3
type Which = Int where 0 <= it <= 7
type Level = Int where 0 <= it <= 6

type Plan =
  | book(Gate, Slot, Length)
  | book_pair(Gate, Gate, Slot, Length)  // one straight after the other, so that overruns matter
  | cancel(Which)
  | supply(Slot, Length, Level)
  | canal(Works)
  | trade(Gate, Gate, Length)
  | crash

type Plans = List<Plan> where it.size <= 14
type Records = List<(Which, Slot, Length)> where it.size <= 8

type Ago = Int where 0 <= it <= 2

// What can happen once the slots have begun. A record is of a time some slots ago.
type Event =
  | plan(Plan)
  | hand_over(Gate, Gate, Length)  // a pair of turns that starts in the next slot
  | open(Which, Ago)
  | close(Which, Ago)
  | correct_opening(Which, Ago)
  | write_up(Which, Ago, Length)
  | take_back(Which)
  | manager_cancels(Which)
  | correct_supply(Length, Level)

const slots = 18

// Rounded down to a second.
fn moment_at(reply: Reply, path: Str) -> Moment {
  Moment.from_seconds(json.decode<Moment>(reply.json_at(path)).seconds())
}

fn millilitres_at(reply: Reply, path: Str) -> Int? { reply.json_at(path).replace(".", "").to_int() }

// In the order of booking.
fn ids_at(reply: Reply, path: Str) -> List<Text> {
  json.decode<List<Text>>(reply.json_at(path)).sorted()
}

type Flags = List<(Text, Moment)>

data ModelTurn {
  id: Text,
  gate: Gate,
  from: Moment,
  until: Moment,
  withdrawn: Moment? = none,
  gave_way: Bool = false,
  opened: Moment? = none,
  closed: Moment? = none,
  // By the other turn, each flag or lack of one that the canal and supply now judge differently.
  out_of_date_flags: Map<Text, Moment?> = Map(),
}

fn ModelTurn.is_waiting(self) -> Bool { @withdrawn is none and @opened is none }

fn ModelTurn.is_open(self) -> Bool { @opened is not none and @closed is none }

fn ModelTurn.is_due(self, at: Moment) -> Bool {
  @from <= at < @until and at < (@withdrawn else @until) and at < (@closed else @until)
}

fn ModelTurn.overran(self, at: Moment) -> Bool {
  @opened is some(from) and @closed is some(until) and from <= at < until and not @is_due(at)
}

// A gate that's open outside its turn is taken to stay open for one more hour.
fn ModelTurn.reserves(self, at: Moment, now: Moment) -> Bool {
  expected_closing = if @is_due(now) { @until } else { now + 1h }
  @is_due(at) or (@opened is some(from) and from <= at < (@closed else expected_closing))
}

fn ModelTurn.was_shut(self, at: Moment) -> Bool {
  (@opened is some(from) and at < from) or (@closed is some(until) and until <= at)
}

fn ModelTurn.had_gate(self, at: Moment, now: Moment) -> Bool {
  @opened is some(from) and from <= at <= now and not (@closed is some(until) and until <= at)
}

fn ModelTurn.cost(self) -> Int {
  if @opened is some(from) and @closed is some(until) { return (until - from) / 1m }
  if @is_waiting() or @is_open() { (@until - @from) / 1m } else { 0 }
}

data Window is Json { from: Moment, until: Moment }

data ModelOrder {
  id: Text,
  gate: Gate,
  minutes: Int,
  windows: List<Window>,
  turns: List<Int> = [],  // positions among the model's turns
  is_cancelled: Bool = false,
}

data Model {
  farmers: List<TestClient>,
  keeper: TestClient,
  now: Moment,
  edges: List<Moment>,  // Each slot's start, and then the last one's end.
  minutes: [Int; 4],    // What each farmer has been allotted and traded.
  works: Works = :original,
  supplies: List<(Moment, Moment, Int)> = [],  // In the order that they were entered.
  turns: List<ModelTurn> = [],
  orders: List<ModelOrder> = [],
}

// Sets up a district whose slots take these widths in rotation, from 10:00.
fn Model.new(widths: [Width], allotted: Int) -> Model {
  set_up_district()
  farmers = Gate.all.map(gate => add_farmer(gate.label, gate.label))
  for gate in Gate.all {
    expect allot_minutes(gate.label, gate.label, allotted).status() == 200
  }

  var edges: List<Moment> = [json.decode<Moment>(json.encode(scene.today("10:00")))]
  for slot in 0..slots {
    edges.push(edges[slot] + 1m * widths[slot % widths.size].minutes)
  }

  keeper = scene.add_person("kim", "gatekeeper")
  var model = Model { farmers, keeper, now: edges[0] - 1h, edges, minutes: [allotted; 4] }
  model.set_supply(edges[0], edges[slots], 100)
  model
}

// The server's clock runs on while it answers, but stays within this second.
fn Model.move_to(edit self, now: Moment) {
  move_clock(now - Moment.from_ms(scenarios.checkpoint().at) + 10ms)
  @now = now
}

// For a test whose requests would otherwise take more than that second between them.
fn Model.tick(edit self) { @move_to(@now + 1s) }

fn Model.moments(self) -> List<Moment> {
  var moments = Set.of(@edges + [@now])
  for turn in @turns {
    moments.extend([turn.from, turn.until, turn.withdrawn else turn.from])
  }

  moments.keys().sorted()
}

// The slot that began this many slots ago, or else the first.
fn Model.slot_ago(self, ago: Int) -> Int { max(@edges.count(edge => edge <= @now) - 1 - ago, 0) }

// What a booking has to fit beside.
fn Model.reserved(self, at: Moment) -> List<Gate> {
  @turns.filter(turn => turn.reserves(at, @now)).map(turn => turn.gate)
}

// What the flows and the flags go by.
fn Model.drawing(self, at: Moment) -> List<Gate> {
  @turns.filter(turn => turn.reserves(at, @now) and not turn.was_shut(at)).map(turn => turn.gate)
}

// What a waiting turn has to fit beside.
fn Model.due(self, at: Moment) -> List<Gate> {
  @turns.filter(turn => turn.is_due(at)).map(turn => turn.gate)
}

// In millilitres a second.
fn Model.flow(self, reach: Reach, at: Moment, open: [Gate]) -> Int {
  (above, shares) = if reach is :main {
    (1_000 * (@supplies.last_where(((from, until, _)) => from <= at < until)?.2 else 0), 1)
  } else {
    (max(@flow(:main, at, open), 0), @works.east_share + 1)
  }

  open_gates = Gate.all.filter(gate => @works.reach_of(gate) == reach and open.has(gate))

  above * @works.share(reach) * (10 - @works.loss(reach)) / (shares * 10)
    - 1_000 * open_gates.sum(gate => @works.draw(gate))
}

fn Model.is_short(self, reach: Reach, at: Moment, open: [Gate]) -> Bool {
  @flow(reach, at, open) < 1_000 * @works.minimum(reach)
}

fn Model.leaves_short(self, gate: Gate, at: Moment, open: [Gate]) -> Bool {
  Reach.all.any(reach => @works.draws_from(gate, reach) and @is_short(reach, at, open))
}

fn Model.balance(self, gate: Gate) -> Int {
  @minutes[Int(gate)] - @turns.filter(turn => turn.gate == gate).sum(turn => turn.cost())
}

fn Model.shorts(self, cause: ModelTurn, other: ModelTurn, at: Moment) -> Bool {
  reach = @works.reach_of(other.gate)
  cause.overran(at)
    and other.is_due(at)
    and (cause.gate == other.gate
      or (@works.draws_from(cause.gate, reach)
        and @is_short(reach, at, @drawing(at) + [other.gate])))
}

// The first moment that it shorted each of the turns, by the canal and the supply as they now are.
fn Model.judge(self, cause: ModelTurn) -> List<Moment?> {
  overrun = @moments().filter(at => cause.overran(at))
  @turns.map(other => overrun.first_where(at => @shorts(cause, other, at)))
}

// Its flag for each of the turns.
fn Model.flags_of(self, cause: ModelTurn) -> List<Moment?> {
  var flags = @judge(cause)
  for which, other in @turns {
    if cause.out_of_date_flags.get(other.id) is some(kept) { flags[which] = kept }
  }

  flags
}

fn Model.shorted_by(self, cause: ModelTurn) -> Flags {
  flags = @flags_of(cause)
  List
    .filled_by(@turns.size, which => Int(which))
    .filter_map(which => (@turns[which].id, try flags[which]))
}

// Notes which of a turn's `flags` would now be judged differently.
fn Model.keep_flags(edit self, which: Int, flags: [Moment?]) {
  var kept = Map<Text, Moment?>()
  for other, judged in @judge(@turns[which]) {
    if flags[other] != judged { kept[@turns[other].id] = flags[other] }
  }

  @turns[which].out_of_date_flags = kept
}

// `reply` is a refusal for the water that this gate would take.
fn Model.check_shortage(self, reply: Reply, gate: Gate, at: Moment, open: [Gate]) {
  expect moment_at(reply, "at") == at
  expect Reach.from_name(reply.text_at("stretch")) is some(reach)
    and @works.draws_from(gate, reach)
    and @is_short(reach, at, open)
    and millilitres_at(reply, "flow") == @flow(reach, at, open)
}

fn Model.book(edit self, gate: Gate, slot: Int, length: Int) {
  (from, until) = (@edges[slot], @edges[slot + length])
  new = ModelTurn { id: "", gate, from, until }
  body = json.object().put("gate", gate.label).put("start", from).put("minutes", new.cost())
  reply = @farmers[Int(gate)].post("/turns", body.finish())
  if from < @now {
    expect reply.text_at("error") == "in_the_past"
    return
  }

  if @balance(gate) < new.cost() {
    expect reply.text_at("error") == "not_enough_minutes"
    return
  }

  wanted = @moments().filter(at => new.is_due(at))
  if wanted.any(at => @reserved(at).has(gate)) {
    expect reply.text_at("error") == "gate_taken"
    return
  }

  trial = Model { ..self, turns: @turns + [new] }
  if wanted.first_where(at => trial.leaves_short(gate, at, trial.reserved(at))) is some(at) {
    @check_shortage(reply, gate, at, trial.reserved(at))
    return
  }

  @turns.push(ModelTurn { ..new, id: reply.text_at("id") })
}

fn Model.cancel(edit self, which: Int, by_manager: Bool) {
  turn = @turns.get(which) else return
  caller = if by_manager { manager() } else { @farmers[Int(turn.gate)] }
  reply = caller.post("/turns/{turn.id}/cancel", "")
  if turn.from <= @now and not by_manager {
    expect refusal(reply) == "409 started"
  } else if not turn.is_waiting() {
    expect refusal(reply) == "409 not_booked"
  } else {
    expect reply.status() == 200
    @turns[which].withdrawn = @now
  }
}

// Whether a turn is short of water, not counting any gate that's open outside its turn.
fn Model.lacks_water(self, turn: ModelTurn, at: Moment) -> Bool {
  turn.is_due(at) and @leaves_short(turn.gate, at, @due(at))
}

// `reply` is the answer to a new supply or canal, which applies between these times.
fn Model.give_way(edit self, reply: Reply, from: Moment, until: Moment) {
  times = @moments().filter(at => max(from, @now) <= at < until)
  can_give_way = @turns.map(turn => turn.is_waiting() and @now < turn.from)
  var kept = List<ModelTurn>(), gave_way = List<Text>()
  for which, turn in @turns {
    if not can_give_way[which] { kept.push(turn) }
  }

  for which in 0..@turns.size {
    if not can_give_way[which] { continue }
    trial = Model { ..self, turns: kept + [@turns[which]] }
    if times.any(at => trial.lacks_water(@turns[which], at)) {
      @turns[which].withdrawn = @now
      @turns[which].gave_way = true
      gave_way.push(@turns[which].id)
    } else {
      kept = trial.turns
    }
  }

  expect ids_at(reply, "gave_way") == gave_way
  must_close = @turns.filter(turn => times.any(at => {
    @lacks_water(turn, at)
      or (turn.is_open()
        and not turn.is_due(@now)
        and at < @now + 1h
        and @leaves_short(turn.gate, at, @reserved(at)))
  }))

  expect ids_at(reply, "must_close") == must_close.map(turn => turn.id)
}

// A new canal or supply alone doesn't change the flags.
fn Model.keep_flags_of(edit self, earlier: Model) {
  for which, cause in earlier.turns { @keep_flags(which, earlier.flags_of(cause)) }
}

// Previews a new supply or canal, which has to change nothing and give the answer that it then
// gets.
fn enter_after_preview(method: Str, path: Str, body: Str) -> Reply {
  rows = scenarios.stored_rows()
  preview = manager().post("{path}/preview", body)
  expect scenarios.stored_rows() == rows

  reply = manager().call(method, path, body)
  expect preview.status() == 200 and preview.body == reply.body
  reply
}

fn Model.set_supply(edit self, from: Moment, until: Moment, flow: Int) {
  body = json.object().put("from", from).put("until", until).put("flow", flow)
  earlier = self
  @supplies.push((from, until, flow))
  @keep_flags_of(earlier)
  @give_way(enter_after_preview("POST", "/supply", body.finish()), from, until)
}

fn Model.set_canal(edit self, works: Works) {
  earlier = self
  @works = works
  @keep_flags_of(earlier)
  @give_way(enter_after_preview("PUT", "/canal", works.layout()), @edges[0], @edges[slots])
}

fn Model.trade(edit self, giver: Gate, taker: Gate, minutes: Int) {
  offered = offer_minutes(@farmers[Int(giver)], giver.label, minutes, taker.label, taker.label)
  expect (offered.status() == 201) == (giver != taker and minutes <= @balance(giver))
  if offered.status() != 201 { return }
  expect @farmers[Int(taker)].post("/trades/{offered.text_at("id")}/accept", "").status() == 200
  @minutes[Int(giver)] -= minutes
  @minutes[Int(taker)] += minutes * @works.draw(giver) * @works.survives(taker)
    / (@works.draw(taker) * @works.survives(giver))
}

// A plan's slots are counted from the one that's under way.
fn Model.follow(edit self, plan: Plan) {
  base = @slot_ago(0)
  match plan {
    :book(gate, slot, length) => @book(gate, base + slot, length)
    :book_pair(first, second, slot, length) => {
      @book(first, base + slot, 1)
      @book(second, base + slot + 1, length)
    }
    :cancel(which) => @cancel(which, by_manager: false)
    :supply(slot, length, level) =>
      @set_supply(@edges[base + slot], @edges[base + slot + length], level * 25)
    :canal(works) => @set_canal(works)
    :trade(giver, taker, length) => @trade(giver, taker, 49 * length)
    :crash => {
      kill()
      start([])
    }
  }
}

// `reply` is the answer to a record that would give a turn these times.
fn Model.record(edit self, reply: Reply, which: Int, opened: Moment, closed: Moment?) {
  was = @turns[which]
  new = ModelTurn { ..was, opened, closed }
  held_times = @edges.filter(at => new.had_gate(at, @now))
  others = @turns.filter(other => other.id != new.id and other.gate == new.gate)
  if (closed else opened) < opened {
    expect refusal(reply) == "409 bad_times"
  } else if new.from - opened > 24h {
    expect refusal(reply) == "409 too_early"
  } else if others.any(other => held_times.any(at => other.had_gate(at, @now))) {
    expect refusal(reply) == "409 gate_was_open"
  } else {
    expect reply.status() == 200
    @change_record(which, new)
  }
}

// Only the turn's own out-of-date flags go. Any other stays, and is no longer out of date if it now
// happens to agree.
fn Model.change_record(edit self, which: Int, new: ModelTurn) {
  @turns[which] = ModelTurn { ..new, out_of_date_flags: Map() }
  for cause in 0..@turns.size { @keep_flags(cause, @flags_of(@turns[cause])) }
}

fn Model.take_back(edit self, which: Int) {
  was = @turns[which]
  gate = was.gate
  reply = scene.take_record_back("/turns/{was.id}")
  new = ModelTurn { ..was, opened: none, closed: none }
  var trial = copy self
  trial.change_record(which, new)

  to_come = @moments().filter(at => @now <= at and new.is_due(at))
  regained = to_come.filter(at => not was.is_due(at))
  if was.opened is none {
    expect refusal(reply) == "409 no_record"
  } else if not regained.is_empty() and trial.balance(gate) < min(@balance(gate), 0) {
    expect refusal(reply) == "409 not_enough_minutes"
  } else if regained.any(at => @reserved(at).has(gate)) {
    expect refusal(reply) == "409 gate_taken"
  } else if regained.first_where(at => @leaves_short(gate, at, trial.reserved(at))) is some(at) {
    @check_shortage(reply, gate, at, trial.reserved(at))
  } else if @now < new.from and to_come.first_where(at => trial.lacks_water(new, at)) is some(at) {
    @check_shortage(reply, gate, at, trial.due(at))
  } else {
    expect reply.text_at("status")
      == if new.gave_way { "gave_way" } else if new.is_waiting() { "booked" } else { "cancelled" }
    self = trial
  }
}

// The gatekeeper sends a turn's closing, and then the manager does if it's only theirs to record.
fn Model.send_closing(self, turn: ModelTurn, send: fn(TestClient) -> Reply) -> Reply {
  reply = send(@keeper)
  if turn.closed is none and (turn.from <= @now or turn.withdrawn is not none) { return reply }
  expect refusal(reply) == "403 not_allowed"
  send(manager())
}

// Records both times at once.
fn Model.write_up(edit self, which: Int, from: Moment, until: Moment) {
  path = "/turns/{@turns[which].id}/record"
  body = json.object().put("opened", from).put("closed", until).finish()
  @record(@send_closing(@turns[which], person => person.put(path, body)), which, from, until)
}

fn Model.correct_opening(edit self, which: Int, opened: Moment) {
  body = json.object().put("opened", opened).finish()
  reply = manager().put("/turns/{@turns[which].id}/record", body)
  if @turns[which].is_open() {
    @record(reply, which, opened, none)
  } else {
    expect refusal(reply) == "409 not_open"
  }
}

// Opens a turn's gate, or closes it if it's open.
fn Model.move_gate(edit self, which: Int, ago: Int) {
  (turn, at) = (@turns[which], @edges[@slot_ago(ago)])
  body = json.object().put("at", at).finish()
  match turn.opened {
    none => @record(@keeper.post("/turns/{turn.id}/open", body), which, at, none)
    some(opened) => {
      reply = @send_closing(turn, person => person.post("/turns/{turn.id}/close", body))
      @record(reply, which, opened, at)
    }
  }
}

// The position of one of the turns that suit an event, so that few events come to nothing.
fn Model.pick(self, which: Int, suits: fn(ModelTurn) -> Bool) -> Int? {
  found = List.filled_by(@turns.size, at => Int(at)).filter(at => suits(@turns[at]))
  if found.is_empty() { none } else { found[which % found.size] }
}

fn Model.play(edit self, event: Event) {
  next = @edges[@slot_ago(0) + 1]
  match event {
    :plan(plan) => @follow(plan)
    :hand_over(first, second, length) => @follow(:book_pair(first, second, 1, length))
    :open(which, ago) =>
      @move_gate(@pick(which, turn => turn.opened is none and turn.from <= next) else return, ago)
    :close(which, ago) => @move_gate(@pick(which, turn => turn.is_open()) else return, ago)
    :correct_opening(which, ago) =>
      @correct_opening(@pick(which, turn => turn.is_open()) else return, @edges[@slot_ago(ago)])
    :write_up(which, ago, length) => @write_up(
      @pick(which, turn => turn.from <= next) else return,
      @edges[@slot_ago(ago + length)],
      @edges[@slot_ago(ago)],
    )
    :take_back(which) => @take_back(@pick(which, turn => turn.opened is not none) else return)
    :manager_cancels(which) =>
      @cancel(@pick(which, turn => @now < turn.until) else return, by_manager: true)
    :correct_supply(length, level) => @set_supply(@edges[@slot_ago(length)], next, level * 25)
  }
}

fn Model.has_room(self, order: ModelOrder) -> Bool {
  order.windows.any(window => window.until - 1m * order.minutes >= @now)
}

fn Model.latest_turn(self, order: ModelOrder) -> ModelTurn? { @turns[try order.turns.last()] }

fn Model.status_of(self, order: ModelOrder) -> Str {
  if order.is_cancelled { return "cancelled" }
  if @latest_turn(order) is some(turn) and not turn.gave_way {
    return if turn.withdrawn is none { "placed" } else { "cancelled" }
  }

  if order.turns.any(which => @turns[which].opened is not none) { return "placed" }
  if @has_room(order) { "waiting" } else { "expired" }
}

// Gives an order a turn at the first of these starts that fits. Its id is left for `learn_turn`.
fn Model.place(edit self, which: Int, starts: [Moment]) -> Bool {
  (order, moments) = (@orders[which], @moments())
  gate = order.gate
  for from in starts {
    new = ModelTurn { id: "", gate, from, until: from + 1m * order.minutes }
    if @now <= from
        and order.windows.any(window => window.from <= from and new.until <= window.until)
        and order.minutes <= @balance(gate)
        and ([from] + moments.filter(at => new.is_due(at))).all(at => {
          not @reserved(at).has(gate) and not @leaves_short(gate, at, @reserved(at) + [gate])
        }) {
      @orders[which].turns.push(@turns.size)
      @turns.push(new)
      return true
    }
  }

  false
}

fn Model.learn_turn(edit self, which: Int) {
  order = @orders[which]
  id = manager().get("/orders/{order.id}").text_at("turn.id")
  @turns[order.turns[order.turns.size - 1]].id = id
}

fn ModelOrder.every_minute(self) -> List<Moment> {
  @windows.flat_map(
    window => List.filled_by((window.until - window.from) / 1m, n => window.from + 1m * n)
  )
}

fn Model.order(edit self, gate: Gate, minutes: Int, windows: List<Window>) {
  body = json.object().put("gate", gate.label).put("minutes", minutes).put("windows", windows)
  reply = @farmers[Int(gate)].post("/orders", body.finish())
  new = ModelOrder { id: "", gate, minutes, windows }
  if windows.any(window => window.until - window.from < 1m * minutes) {
    expect reply.status() == 400
  } else if not @has_room(new) {
    expect refusal(reply) == "409 in_the_past"
  } else if @balance(gate) < minutes {
    expect refusal(reply) == "409 not_enough_minutes"
  } else {
    @orders.push(ModelOrder { ..new, id: reply.text_at("id") })
    if @place(@orders.size - 1, new.every_minute()) { @learn_turn(@orders.size - 1) }
    @check_order(@orders[@orders.size - 1], reply)
  }
}

fn Model.cancel_order(edit self, which: Int) {
  order = @orders[which]
  reply = @farmers[Int(order.gate)].post("/orders/{order.id}/cancel", "")
  if @status_of(order) == "waiting" {
    expect reply.status() == 200
    @orders[which].is_cancelled = true
  } else {
    expect refusal(reply) == "409 not_waiting"
  }
}

// Places all of the orders, or all but those at one gate.
fn Model.place_orders(edit self, left_out: Gate?) {
  named = List.filled_by(@orders.size, at => Int(at)).filter(at => @orders[at].gate != left_out)
  ids = if left_out is none { none } else { some(named.reversed().map(at => @orders[at].id)) }
  reply = manager().post("/seasons/dry/orders/place", json.object().put("orders", ids).finish())

  tried = named.filter(at => @status_of(@orders[at]) == "waiting")
  var placed = List<Int>()
  for lost in 0..@turns.size {
    which = tried.first_where(at => @orders[at].turns.last() == lost) else continue
    if @place(which, [@turns[lost].from]) { placed.push(which) }
  }

  for which in tried {
    starts = @orders[which].every_minute().filter(from => from >= @now + 1h)
    if not placed.has(which) and @place(which, starts) { placed.push(which) }
  }

  waiting = tried.filter(at => not placed.has(at))
  expect reply.json_at("placed") == json.encode(placed.map(at => @orders[at].id))
  expect reply.json_at("waiting") == json.encode(waiting.map(at => @orders[at].id))
  for which in placed { @learn_turn(which) }
}

fn Model.check_order(self, order: ModelOrder, shown: Reply) {
  expect shown.text_at("status") == @status_of(order)
  if @latest_turn(order) is some(turn) {
    expect shown.text_at("turn.id") == turn.id
    expect (moment_at(shown, "turn.start"), moment_at(shown, "turn.end")) == (turn.from, turn.until)
  } else {
    expect shown.json_at("turn") == "null"
  }
}

fn flags_at(shown: Reply, path: Str) -> Flags {
  List.filled_by(shown.int_at("{path}.size"), i => {
    (shown.text_at("{path}.{i}.turn"), moment_at(shown, "{path}.{i}.at"))
  })
}

fn Model.check(self) {
  for gate in Gate.all { expect balance(@farmers[Int(gate)]) == @balance(gate) }
  for order in @orders { @check_order(order, manager().get("/orders/{order.id}")) }
  flags = @turns.map(cause => (cause.id, @shorted_by(cause)))
  for which, turn in @turns {
    shown = manager().get("/turns/{turn.id}")
    expect shown.int_at("charged") == turn.cost()
    expect flags_at(shown, "shorted") == flags[which].1
    expect flags_at(shown, "shorted_by") == flags.filter_map(((cause_id, shorted)) => {
      (cause_id, (try shorted.first_where(flag => flag.0 == turn.id)).1)
    })
  }

  for at in @edges[@slot_ago(2)..slots].first_items(6) {
    shown = manager().get("/flows?at={at}")
    for i, reach in Reach.all {
      expect millilitres_at(shown, "stretches.{i}.flow") == @flow(reach, at, @drawing(at))
    }
  }
}

// Makes all of the plans before the first slot, and all of the records after the last.
fn plan_then_record(widths: [Width], allotted: Int, plans: [Plan], records: Records) {
  with_server(() => {
    var model = Model(widths, allotted)
    for plan in plans { model.follow(plan) }
    model.check()

    model.move_to(model.edges[slots])
    for (which, slot, length) in records {
      if model.turns.is_empty() { break }
      model.write_up(which % model.turns.size, model.edges[slot], model.edges[slot + length])
    }

    model.check()
  })
}

test "the server agrees with a plain model" (plans: Plans, records: Records) {
  set_time_limit(5m)
  plan_then_record([:half_hour], 300, plans, records)
}

test "it agrees when turns last from a minute to a week" (
  widths: [Width; 4],
  plans: [Plan; 20],
  records: Records,
) {
  set_time_limit(5m)
  plan_then_record(widths, 20_000, plans, records)
}

test "it agrees when gates are left open, and plans and records come in any order" (
  widths: [Width; 2],
  plans: [Plan; 6],
  events: [[Event; 5]; 10],
) {
  set_time_limit(5m)
  with_server(() => {
    var model = Model(widths, 20_000)
    for plan in plans { model.follow(plan) }
    for slot, happenings in events {
      for i, event in happenings {
        model.move_to(model.edges[slot] + 1s * (i + 1))
        model.play(event)
      }

      model.check()
    }
  })
}

// The tests above seldom have one turn give way beside another. Here the water falls in steps,
// while some turns are under way and some gates are open.
test "it agrees on who gives way and who must close, as a busy day's supply falls" (
  works: Works,
  bookings: [(Gate, Slot, Length); 16],
  steps: [(Which?, Slot); 5],
) {
  set_time_limit(5m)
  with_server(() => {
    var model = Model([Width.half_hour], 20_000)
    model.set_canal(works)
    model.set_supply(model.edges[0], model.edges[slots], 200)
    for (gate, slot, length) in bookings { model.book(gate, slot, length) }
    for i, (opens, slot) in steps {
      model.move_to(model.edges[i / 2] + 1s * (i + 1))
      if opens is some(which) { model.play(:open(which, 0)) }
      model.set_supply(model.edges[slot / 2], model.edges[slots], 110 - 20 * i)
    }

    model.check()
  })
}

type FewSlots = Int where 0 <= it <= 3

// A turn, the slot at which its gate moved, and how long it was open if both times are recorded.
type HandoverRecord = (Which, FewSlots, FewSlots?)

// The top gate has closed two slots late, while every other gate was due.
fn busy_handover(works: Works) -> Model {
  var model = Model([Width.half_hour], 300)
  model.set_canal(works)
  model.book(:top, 0, 1)
  for gate in Gate.all[1..] { model.book(gate, 1, 2) }
  model.book(:top, 3, 1)

  model.move_to(model.edges[3] + 1s)
  model.write_up(0, model.edges[0], model.edges[3])
  model
}

// The tests above seldom have a flag that depends on a third turn's record. Here most do.
test "it agrees after each record of a busy handover, however early or late the gates move" (
  works: Works,
  records: [HandoverRecord; 10],
  corrections: [(Which, FewSlots)?; 10],
  taken_back: [Which; 5],
) {
  set_time_limit(5m)
  with_server(() => {
    var model = busy_handover(works)
    for i, (choice, slot, length) in records {
      model.tick()
      which = choice % model.turns.size
      if length is some(count) {
        model.write_up(which, model.edges[slot], model.edges[min(slot + count, 3)])
      } else if model.turns[which].closed is none {
        model.move_gate(which, ago: 3 - slot)
      }

      model.check()
      if corrections[i] is some((other, opened)) {
        model.correct_opening(other % model.turns.size, model.edges[opened])
        model.check()
      }
    }

    for which in taken_back {
      model.tick()
      model.take_back(which % model.turns.size)
      model.check()
    }
  })
}

type Revision = canal(Works) | supply(FewSlots, Level)

// A turn, and the slot at which its gate opened and for how many, or none to take its record back.
type Rewrite = (Which, (FewSlots, FewSlots)?)

test "it agrees on which flags stay, when the canal and the past supply change between records" (
  works: Works,
  rounds: [(Revision, [Rewrite; 3]); 5],
) {
  set_time_limit(5m)
  with_server(() => {
    var model = busy_handover(works)
    edges = model.edges
    for (revision, rewrites) in rounds {
      match revision {
        :canal(new) => model.set_canal(new)
        :supply(slot, level) => model.set_supply(edges[slot], edges[4], 25 * level)
      }

      for (choice, times) in rewrites {
        model.tick()
        which = choice % model.turns.size
        match times {
          some((slot, count)) => model.write_up(which, edges[slot], edges[min(slot + count, 3)])
          none => model.take_back(which)
        }

        model.check()
      }
    }
  })
}

// A record on the wrong turn, what's booked and supplied before anyone notices, and whether that
// takes until the next slot.
data Slip {
  which: Which,
  is_closed: Bool,
  bookings: [(Gate, Ago, Length); 3],
  level: Level?,
  is_noticed_late: Bool,
}

// The tests above seldom take back a record whose turn is still to come. Here most are.
test "it agrees on which records can be taken back, once others have used what they freed" (
  works: Works,
  bookings: [(Gate, Slot, Length); 6],
  slips: [Slip; 6],
) {
  set_time_limit(5m)
  with_server(() => {
    var model = Model([Width.half_hour], 180)
    model.set_canal(works)
    for (gate, slot, length) in bookings { model.book(gate, slot, length) }
    var slot = 0
    for i, slip in slips {
      model.move_to(model.edges[slot] + 1s * (i + 1))
      which =
        model.pick(slip.which, turn => turn.is_waiting() and model.now < turn.until) else break
      model.move_gate(which, ago: 0)
      if slip.is_closed { model.move_gate(which, ago: 0) }

      booked_slot = model.edges.count(edge => edge < model.turns[which].from)
      for (gate, after, length) in slip.bookings { model.book(gate, booked_slot + after, length) }
      if slip.level is some(level) {
        model.set_supply(model.edges[slot], model.edges[slots], 25 * level)
      }

      if slip.is_noticed_late {
        slot += 1
        model.move_to(model.edges[slot] + 1s * (i + 1))
      }

      model.take_back(which)
      model.check()
    }
  })
}

type OrderMinutes = Int where 1 <= it <= 45

// A gate, the minutes, the first window, and the slots that are left out before a second one.
type NewOrder = (Gate, OrderMinutes, Slot, Length, Ago?)

// What happens in one slot, in this order. The supply falls and then changes again, so that some
// turns give way and some of their starts come free.
data OrderRound {
  orders: [NewOrder; 3],
  events: [Event; 2],
  cancels: Which?,
  levels: (Level, Level),
  left_out: Gate?,
}

test "it agrees on orders, with every minute tried in turn" (
  works: Works,
  rounds: [OrderRound; 5],
) {
  set_time_limit(5m)
  with_server(() => {
    var model = Model([Width.half_hour], 150)
    model.set_canal(works)
    edges = model.edges
    for slot, round in rounds {
      model.move_to(edges[slot] + 1s)
      for (gate, minutes, after, length, gap) in round.orders {
        end = slot + after + length
        var windows: List<Window> = [Window { from: edges[slot + after], until: edges[end] }]
        if gap is some(skipped) {
          windows.push(Window { from: edges[end + skipped], until: edges[end + skipped + 2] })
        }

        model.order(gate, minutes, windows)
      }

      for i, event in round.events {
        model.move_to(edges[slot] + 1s * (i + 2))
        model.play(event)
      }

      model.move_to(edges[slot] + 4s)
      model.set_supply(edges[slot], edges[slots], 15 * round.levels.0)
      if round.cancels is some(which) and not model.orders.is_empty() {
        model.cancel_order(which % model.orders.size)
      }

      model.set_supply(edges[slot], edges[slots], 50 + 15 * round.levels.1)
      model.place_orders(round.left_out)
      model.check()
    }

    report = manager().get("/seasons/dry/report")
    for line in 0..Gate.all.size {
      own = model.orders.filter(order => order.gate.label == report.text_at("items.{line}.gate"))
      expect report.int_at("items.{line}.orders_expired")
        == own.count(order => model.status_of(order) == "expired")
    }
  })
}
