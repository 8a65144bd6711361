// Compares the server with a plain model of the small canal, which goes half an hour at a time and
// calls none of the server's code. The morning is for planning, and the evening for records.
import server/scenarios { TestClient, kill, move_clock, start }
import ./scene {
  add_farmer, balance, book_turn, enter_supply, manager, offer_minutes, record_run, set_up_district,
  today, with_server,
}

// Each gate has one farmer, of the same name. `head_draw` is its draw over what's left after
// losses, times 1.8.
table Gate | label: Str | head_draw: Int {
  top      | "top"      | 80
  east_1   | "east-1"   | 50
  east_2   | "east-2"   | 25
  west_1   | "west-1"   | 40
}

type Reach = main | east | west
type Slot = Int where 0 <= it <= 5
type Length = Int where 1 <= it <= 3
type Which = Int where 0 <= it <= 7
type Level = Int where 0 <= it <= 6

type Plan =
  | book(Gate, Slot, Length)
  | book_pair(Gate, Gate, Slot, Length)  // one straight after the other, so that overruns matter
  | cancel(Which)
  | supply(Slot, Length, Level)
  | trade(Gate, Gate, Length)
  | crash

type Plans = List<Plan> where it.size <= 14
type Records = List<(Which, Slot, Length)> where it.size <= 8

const slots = 12

fn clock(slot: Int) -> Text { "{10 + slot / 2}:{(slot % 2 * 30).zero_pad(2)}" }

data ModelTurn {
  path: Text,
  gate: Gate,
  from: Int,
  until: Int,
  is_live: Bool = true,
  ran: (Int, Int)? = none,
}

fn ModelTurn.is_due(self, slot: Int) -> Bool {
  @is_live and @from <= slot < @until and slot < (@ran?.1 else slots)
}

fn ModelTurn.is_running(self, slot: Int) -> Bool {
  @ran is some((from, until)) and from <= slot < until
}

fn ModelTurn.cost(self) -> Int {
  if @ran is some((from, until)) { return 30 * (until - from) }
  if @is_live { 30 * (@until - @from) } else { 0 }
}

table reach_of(gate: Gate) -> Reach {
  :top               => :main
  :east_1 or :east_2 => :east
  :west_1            => :west
}

fn draws_from(gate: Gate, reach: Reach) -> Bool { gate is :top or reach_of(gate) == reach }

data Model {
  supply: [Int; slots] = [100; slots],
  traded: [Int; 4] = [0; 4],
  turns: List<ModelTurn> = [],
}

fn Model.drawn(self, gate: Gate, slot: Int, draw: Int) -> Int {
  is_open = @turns.any(turn => turn.gate == gate and (turn.is_due(slot) or turn.is_running(slot)))
  if is_open { draw } else { 0 }
}

fn Model.is_short(self, reach: Reach, slot: Int) -> Bool {
  main_flow = @supply[slot] * 900 - @drawn(:top, slot, 40_000)
  half = max(main_flow, 0) / 2
  match reach {
    :main => main_flow < 10_000
    :east => half * 8 / 10 - @drawn(:east_1, slot, 20_000) - @drawn(:east_2, slot, 10_000) < 5_000
    :west => half / 2 - @drawn(:west_1, slot, 10_000) < 2_000
  }
}

fn Model.leaves_short(self, gate: Gate, slot: Int) -> Bool {
  Reach.all.any(reach => draws_from(gate, reach) and @is_short(reach, slot))
}

fn Model.balance(self, gate: Gate) -> Int {
  300 + @traded[Int(gate)] - @turns.filter(turn => turn.gate == gate).sum(turn => turn.cost())
}

fn Model.shorts(self, cause: ModelTurn, other: ModelTurn, slot: Int) -> Bool {
  reach = reach_of(other.gate)
  cause.path != other.path
    and cause.is_running(slot)
    and not cause.is_due(slot)
    and other.is_due(slot)
    and (cause.gate == other.gate or (draws_from(cause.gate, reach) and @is_short(reach, slot)))
}

fn Model.book(edit self, farmers: [TestClient], gate: Gate, from: Int, length: Int) {
  reply = book_turn(farmers[Int(gate)], gate.label, clock(from), 30 * length)
  wanted = List.filled_by(length, i => from + i)
  if @balance(gate) < 30 * length {
    expect reply.text_at("error") == "not_enough_minutes"
    return
  }

  if @turns.any(turn => turn.gate == gate and wanted.any(slot => turn.is_due(slot))) {
    expect reply.text_at("error") == "gate_taken"
    return
  }

  var trial = copy self
  trial.turns.push(ModelTurn { path: "", gate, from, until: from + length })
  if wanted.first_where(slot => trial.leaves_short(gate, slot)) is some(slot) {
    expect reply.text_at("at") == today(clock(slot))
    expect Reach.from_name(reply.text_at("stretch")) is some(reach) and trial.is_short(reach, slot)
    return
  }

  @turns.push(ModelTurn { path: "/turns/{reply.text_at("id")}", gate, from, until: from + length })
}

fn Model.set_supply(edit self, from: Int, until: Int, flow: Int) {
  expect enter_supply(clock(from), clock(until), flow).status() == 200
  for slot in from..until {
    @supply[slot] = flow
    while @turns.find_last_where(turn => turn.is_due(slot) and @leaves_short(turn.gate, slot))
        is some(at) {
      @turns[at].is_live = false
    }
  }
}

fn Model.trade(edit self, farmers: [TestClient], giver: Gate, taker: Gate, minutes: Int) {
  offered = offer_minutes(farmers[Int(giver)], giver.label, minutes, taker.label, taker.label)
  expect (offered.status() == 201) == (giver != taker and minutes <= @balance(giver))
  if offered.status() != 201 { return }
  expect farmers[Int(taker)].post("/trades/{offered.text_at("id")}/accept", "").status() == 200
  @traded[Int(giver)] -= minutes
  @traded[Int(taker)] += minutes * giver.head_draw / taker.head_draw
}

fn Model.follow(edit self, farmers: [TestClient], plan: Plan) {
  match plan {
    :book(gate, from, length) => @book(farmers, gate, from, length)
    :book_pair(first, second, from, length) => {
      @book(farmers, first, from, 1)
      @book(farmers, second, from + 1, length)
    }
    :cancel(which) => if edit @turns.get(which) is some(turn) {
      reply = farmers[Int(turn.gate)].post("{turn.path}/cancel", "")
      expect reply.status() == if turn.is_live { 200 } else { 409 }
      turn.is_live = false
    }
    :supply(from, length, level) => @set_supply(from, from + length, level * 25)
    :trade(giver, taker, length) => @trade(farmers, giver, taker, 49 * length)
    :crash => {
      kill()
      start([])
    }
  }
}

fn Model.record(edit self, at: Int, from: Int, until: Int) {
  turn = @turns[at]
  was_open = @turns.any(other => {
    other.path != turn.path
      and other.gate == turn.gate
      and other.ran is some((opened, closed))
      and opened < until
      and from < closed
  })

  expect record_run(manager(), turn.path, clock(from), clock(until)).status()
    == if was_open { 409 } else { 200 }
  if not was_open { @turns[at].ran = (from, until) }
}

fn Model.check_against(self, farmers: [TestClient]) {
  for gate in Gate.all { expect balance(farmers[Int(gate)]) == @balance(gate) }
  for turn in @turns {
    shown = manager().get(turn.path)
    expect shown.int_at("charged") == turn.cost()
    flags = List.filled_by(shown.int_at("shorted_by.size"), i => {
      ("/turns/{shown.text_at("shorted_by.{i}.turn")}", shown.text_at("shorted_by.{i}.at"))
    })

    expect flags == @turns.filter_map(cause => {
      first =
        try List.filled_by(slots, slot => Int(slot)).find_where(slot => @shorts(cause, turn, slot))
      (cause.path, today(clock(first)))
    })
  }
}

test "the server agrees with a plain model" (plans: Plans, records: Records) with scenarios {
  set_time_limit(5m)
  with_server(() => {
    set_up_district()
    farmers = Gate.all.map(gate => add_farmer(gate.label, gate.label))
    var model = Model {}
    for plan in plans { model.follow(farmers, plan) }
    model.check_against(farmers)

    move_clock(10h)
    for (which, from, length) in records {
      if not model.turns.is_empty() { model.record(which % model.turns.size, from, from + length) }
    }

    model.check_against(farmers)
  })
}
