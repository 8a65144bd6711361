// Compares the server with a plain model of a small canal, which calls none of the server's code.
// Time is cut into slots, and the model works everything out afresh at the start of each.
import json
import server/scenarios { Reply, TestClient, kill, move_clock, start }
import ./scene {
  add_farmer, allot_minutes, balance, manager, offer_minutes, refusal, set_up_district, with_server,
}

with scenarios

// Each gate has one farmer, of the same name.
table Gate | label: Str {
  top      | "top"
  east_1   | "east-1"
  east_2   | "east-2"
  west_1   | "west-1"
}

type Reach = main | east | west

// The canals that the manager may enter. `main_loss` is in tenths.
table Works | main_loss: Int | east_share: Int | east_minimum: Int | top_draw: Int | east_2: Reach {
  original  | 1              | 1               | 5                 | 40            | :east
  leaky     | 3              | 1               | 5                 | 40            | :east
  new_weir  | 1              | 3               | 5                 | 20            | :east
  strict    | 1              | 1               | 16                | 50            | :east
  moved     | 0              | 1               | 5                 | 40            | :west
}

fn Works.reach_of(self, gate: Gate) -> Reach {
  match gate {
    :top => :main
    :east_1 => :east
    :east_2 => @east_2
    :west_1 => :west
  }
}

fn Works.draws_from(self, gate: Gate, reach: Reach) -> Bool {
  gate is :top or @reach_of(gate) == reach
}

fn Works.draw(self, gate: Gate) -> Int { [@top_draw, 20, 10, 10][Int(gate)] }

fn Works.loss(self, reach: Reach) -> Int { [@main_loss, 2, 5][Int(reach)] }

fn Works.minimum(self, reach: Reach) -> Int { [10, @east_minimum, 2][Int(reach)] }

fn Works.share(self, reach: Reach) -> Int {
  if reach is :east { @east_share } else { 1 }
}

// The tenths of the water in main that would survive the way to this gate.
fn Works.survives(self, gate: Gate) -> Int {
  if gate is :top { 10 } else { 10 - @loss(@reach_of(gate)) }
}

fn Works.layout(self) -> Text {
  stretches = Reach.all.map(reach => {
    parent = if reach is :main { "null" } else { `"main"` }
    """
      \{"name": "{reach.name}", "parent": {parent}, "share": {@share(reach)},
      "loss": 0.{@loss(reach)}, "minimum_flow": {@minimum(reach)}}
      """
  })

  var gates = Gate.all.map(gate => {
    entry = json.object().put("name", gate.label).put("stretch", @reach_of(gate).name)
    entry.put("draw", @draw(gate)).finish()
  })

  gates.swap(0, Int(self) % gates.size)  // A turn mustn't depend on where its gate is listed.
  "\{\"stretches\": [{stretches.join(",")}], \"gates\": [{gates.join(",")}]}"
}

// Three of the widest make the longest turn that can be booked.
table Width | minutes: Int {
  half_hour | 30
  minute    | 1
  short     | 4
  long      | 257
  days      | 3_360
}

type Slot = Int where 0 <= it <= 5
type Length = Int where 1 <= it <= 3
type Which = Int where 0 <= it <= 7
type Level = Int where 0 <= it <= 6

type Plan =
  | book(Gate, Slot, Length)
  | book_pair(Gate, Gate, Slot, Length)  // one straight after the other, so that overruns matter
  | cancel(Which)
  | supply(Slot, Length, Level)
  | canal(Works)
  | trade(Gate, Gate, Length)
  | crash

type Plans = List<Plan> where it.size <= 14
type Records = List<(Which, Slot, Length)> where it.size <= 8

const slots = 12

fn moment_at(reply: Reply, path: Str) -> Moment { json.decode<Moment>(reply.json_at(path)) }

fn ids_at(reply: Reply, path: Str) -> Set<Text> {
  Set.of(json.decode<List<Text>>(reply.json_at(path)))
}

data ModelTurn {
  id: Text,
  gate: Gate,
  from: Moment,
  until: Moment,
  is_live: Bool = true,
  ran: (Moment, Moment)? = none,
}

fn ModelTurn.is_due(self, at: Moment) -> Bool {
  @is_live and @from <= at < @until and at < (@ran?.1 else @until)
}

fn ModelTurn.is_running(self, at: Moment) -> Bool {
  @ran is some((from, until)) and from <= at < until
}

fn ModelTurn.cost(self) -> Int {
  if @ran is some((from, until)) { return (until - from) / 1m }
  if @is_live { (@until - @from) / 1m } else { 0 }
}

data Model {
  farmers: List<TestClient>,
  edges: List<Moment>,  // Each slot's start, and then the last one's end.
  minutes: [Int; 4],    // What each farmer has been allotted and traded.
  works: Works = :original,
  supplies: List<(Moment, Moment, Int)> = [],  // In the order that they were entered.
  turns: List<ModelTurn> = [],
}

// Sets up a district whose slots take these widths in rotation, from 10:00.
fn Model.new(widths: [Width], allotted: Int) -> Model {
  set_up_district()
  farmers = Gate.all.map(gate => add_farmer(gate.label, gate.label))
  for gate in Gate.all {
    expect allot_minutes(gate.label, gate.label, allotted).status() == 200
  }

  var edges: List<Moment> = [json.decode<Moment>(json.encode(scene.today("10:00")))]
  for slot in 0..slots {
    edges.push(edges[slot] + 1m * widths[slot % widths.size].minutes)
  }

  var model = Model { farmers, edges, minutes: [allotted; 4] }
  model.set_supply(edges[0], edges[slots], 100)
  model
}

// In millilitres a second.
fn Model.flow(self, reach: Reach, at: Moment) -> Int {
  (above, shares) = if reach is :main {
    (1_000 * (@supplies.last_where(((from, until, _)) => from <= at < until)?.2 else 0), 1)
  } else {
    (max(@flow(:main, at), 0), @works.east_share + 1)
  }

  open_gates = Gate.all.filter(gate => {
    @works.reach_of(gate) == reach
      and @turns.any(turn => turn.gate == gate and (turn.is_due(at) or turn.is_running(at)))
  })

  above * @works.share(reach) * (10 - @works.loss(reach)) / (shares * 10)
    - 1_000 * open_gates.sum(gate => @works.draw(gate))
}

fn Model.is_short(self, reach: Reach, at: Moment) -> Bool {
  @flow(reach, at) < 1_000 * @works.minimum(reach)
}

fn Model.leaves_short(self, gate: Gate, at: Moment) -> Bool {
  Reach.all.any(reach => @works.draws_from(gate, reach) and @is_short(reach, at))
}

fn Model.balance(self, gate: Gate) -> Int {
  @minutes[Int(gate)] - @turns.filter(turn => turn.gate == gate).sum(turn => turn.cost())
}

fn Model.shorts(self, cause: ModelTurn, other: ModelTurn, at: Moment) -> Bool {
  reach = @works.reach_of(other.gate)
  cause.is_running(at)
    and not cause.is_due(at)
    and other.is_due(at)
    and (cause.gate == other.gate
      or (@works.draws_from(cause.gate, reach) and @is_short(reach, at)))
}

fn Model.book(edit self, gate: Gate, slot: Int, length: Int) {
  (from, until) = (@edges[slot], @edges[slot + length])
  new = ModelTurn { id: "", gate, from, until }
  body = json.object().put("gate", gate.label).put("start", from).put("minutes", new.cost())
  reply = @farmers[Int(gate)].post("/turns", body.finish())
  if @balance(gate) < new.cost() {
    expect reply.text_at("error") == "not_enough_minutes"
    return
  }

  wanted = @edges.filter(at => new.is_due(at))
  if @turns.any(turn => turn.gate == gate and wanted.any(at => turn.is_due(at))) {
    expect reply.text_at("error") == "gate_taken"
    return
  }

  trial = Model { ..self, turns: @turns + [new] }
  if wanted.first_where(at => trial.leaves_short(gate, at)) is some(at) {
    expect moment_at(reply, "at") == at
    expect Reach.from_name(reply.text_at("stretch")) is some(reach)
      and @works.draws_from(gate, reach)
      and trial.is_short(reach, at)
      and reply.json_at("flow").replace(".", "").to_int() == trial.flow(reach, at)
    return
  }

  @turns.push(ModelTurn { ..new, id: reply.text_at("id") })
}

// `reply` is the answer to a new supply or canal, which applies between these times.
fn Model.give_way(edit self, reply: Reply, from: Moment, until: Moment) {
  var gave_way = Set<Text>()
  for at in @edges.filter(edge => from <= edge < until) {
    while @turns.find_last_where(turn => turn.is_due(at) and @leaves_short(turn.gate, at))
        is some(last) {
      @turns[last].is_live = false
      gave_way.add(@turns[last].id)
    }
  }

  expect ids_at(reply, "gave_way") == gave_way
}

fn Model.set_supply(edit self, from: Moment, until: Moment, flow: Int) {
  body = json.object().put("from", from).put("until", until).put("flow", flow)
  @supplies.push((from, until, flow))
  @give_way(manager().post("/supply", body.finish()), from, until)
}

fn Model.set_canal(edit self, works: Works) {
  @works = works
  @give_way(manager().put("/canal", works.layout()), @edges[0], @edges[slots])
}

fn Model.trade(edit self, giver: Gate, taker: Gate, minutes: Int) {
  offered = offer_minutes(@farmers[Int(giver)], giver.label, minutes, taker.label, taker.label)
  expect (offered.status() == 201) == (giver != taker and minutes <= @balance(giver))
  if offered.status() != 201 { return }
  expect @farmers[Int(taker)].post("/trades/{offered.text_at("id")}/accept", "").status() == 200
  @minutes[Int(giver)] -= minutes
  @minutes[Int(taker)] += minutes * @works.draw(giver) * @works.survives(taker)
    / (@works.draw(taker) * @works.survives(giver))
}

fn Model.follow(edit self, plan: Plan) {
  match plan {
    :book(gate, slot, length) => @book(gate, slot, length)
    :book_pair(first, second, slot, length) => {
      @book(first, slot, 1)
      @book(second, slot + 1, length)
    }
    :cancel(which) => if edit @turns.get(which) is some(turn) {
      reply = @farmers[Int(turn.gate)].post("/turns/{turn.id}/cancel", "")
      expect reply.status() == if turn.is_live { 200 } else { 409 }
      turn.is_live = false
    }
    :supply(slot, length, level) => @set_supply(@edges[slot], @edges[slot + length], level * 25)
    :canal(works) => @set_canal(works)
    :trade(giver, taker, length) => @trade(giver, taker, 49 * length)
    :crash => {
      kill()
      start([])
    }
  }
}

fn Model.record(edit self, which: Int, from: Moment, until: Moment) {
  turn = @turns[which]
  was_open = @turns.any(other => {
    other.id != turn.id
      and other.gate == turn.gate
      and other.ran is some((opened, closed))
      and opened < until
      and from < closed
  })

  body = json.object().put("opened", from).put("closed", until).finish()
  reply = manager().put("/turns/{turn.id}/record", body)
  if turn.from - from > 24h {
    expect refusal(reply) == "409 too_early"
  } else if was_open {
    expect refusal(reply) == "409 gate_was_open"
  } else {
    expect reply.status() == 200
    @turns[which].ran = (from, until)
  }
}

fn Model.check(self) {
  for gate in Gate.all { expect balance(@farmers[Int(gate)]) == @balance(gate) }
  for turn in @turns {
    shown = manager().get("/turns/{turn.id}")
    expect shown.int_at("charged") == turn.cost()
    flags = List.filled_by(shown.int_at("shorted_by.size"), i => {
      (shown.text_at("shorted_by.{i}.turn"), moment_at(shown, "shorted_by.{i}.at"))
    })

    expect flags == @turns.filter_map(cause => {
      (cause.id, try @edges.first_where(at => @shorts(cause, turn, at)))
    })
  }
}

// Makes all of the plans before the first slot, and all of the records after the last.
fn plan_then_record(widths: [Width], allotted: Int, plans: [Plan], records: Records) {
  with_server(() => {
    var model = Model(widths, allotted)
    for plan in plans { model.follow(plan) }
    model.check()

    move_clock(model.edges[slots] - model.edges[0] + 4h)
    for (which, slot, length) in records {
      if model.turns.is_empty() { break }
      model.record(which % model.turns.size, model.edges[slot], model.edges[slot + length])
    }

    model.check()
  })
}

test "the server agrees with a plain model" (plans: Plans, records: Records) {
  set_time_limit(5m)
  plan_then_record([:half_hour], 300, plans, records)
}

test "it agrees when turns last from a minute to a week" (
  widths: [Width; 4],
  plans: [Plan; 20],
  records: Records,
) {
  set_time_limit(5m)
  plan_then_record(widths, 20_000, plans, records)
}
