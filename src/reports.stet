// The routes that show how a season went for each farmer, and what flows are expected.
import error
import json { Json }
import server/http { Request, SignedIn }
import server/verbs { Verbs }
import ./access { Role }
import ./account { Account, AccountId }
import ./canal { Canal }
import ./paging { Page, Paging }
import ./schedule { Schedule }
import ./span { Span }
import ./state { database, State }
import ./units { Flow, Litres, Time }

pub fn add_routes(edit router: http.Router<Text>) {
  router.read("GET /seasons/:season/report", season_report)
  router.read("GET /flows", flows)
}

pub data Line is Json {
  farmer: Text,
  gate: Text,
  balance: Int,
  turns_closed: Int = 0,
  minutes_used: Int = 0,
  litres_drawn: Int = 0,
  late_closings: Int = 0,
  turns_shorted: Int = 0,
  turns_given_way: Int = 0,
  turns_unrecorded: Int = 0,  // Their time is over, and no closing has been recorded.
  orders_expired: Int = 0,
}

pub fn line_for(state: State, id: AccountId, held: Account, now: Moment) -> Line {
  var line = Line { farmer: id.farmer, gate: id.gate, balance: held.balance() }
  for row in state.turns.all_with_key(it => it.account, id) {
    turn = row.value()
    if state.flags.count_by(it => it.shorted, row.key()) > 0 { line.turns_shorted += 1 }
    match turn.status() {
      :booked | :open => if turn.booked().until <= now { line.turns_unrecorded += 1 }
      :gave_way => line.turns_given_way += 1
      :cancelled | :closed => {}
    }

    if turn.run is some(run) and run.closed is some(closed) {
      line.turns_closed += 1
      line.minutes_used += turn.charge()
      line.litres_drawn += run.draw.units.mul_div((closed - run.opened).ms(), 1_000_000, :half_even)
        else panic("a gate is open for less than a thousand years")
      if closed > turn.booked().until { line.late_closings += 1 }
    }
  }

  line.orders_expired = state.count_orders(id, :expired, now)
  line
}

fn season_report(
  caller: SignedIn<Text>,
  request: Request,
  season: Str,
  paging: Paging,
) -> Page<Line> {
  now = Clock.now()
  database.read(request, state => report_seen_by(state, caller, season, paging, now))
}

pub fn report_seen_by(
  state: State,
  caller: SignedIn<Text>,
  season: Str,
  paging: Paging,
  now: Moment,
) -> Page<Line> {
  // Anyone but the manager is only shown the lines for their own accounts.
  claim if succeeds and caller.role != Role.manager.rank {
    every item in result.items {
      any id: AccountId {
        id.farmer == caller.id
          and state.accounts.row(id) is some(held)
          and item == line_for(state, id, held, now)
      }
    }
  }

  if not state.seasons.has(season) { fail error.not_found("There's no such season.") }
  page = state.accounts_seen_by(caller, season)
    .page(paging.cursor, paging.limit, (id, held) => line_for(state, id, held, now))
  Page { items: page.items, next: page.next }
}

data When is http.Query { at: Time? }
pub data StretchFlow { stretch: Text, flow: Litres, minimum_flow: Flow }
pub data Flows is Json { at: Moment, supply: Flow, stretches: List<StretchFlow> }

fn flows(_: SignedIn<Text>, request: Request, when: When) -> Flows {
  now = Clock.now()
  at = when.at else now
  database.read(request, state => flows_at(state, at, now))
}

pub fn flows_at(state: State, at: Moment, now: Moment) -> Flows {
  claim result.stretches.size == state.canal().stretches.size
  claim if state.is_valid() {
    every position, shown in result.stretches {
      shown.flow.units
        == state.canal().flow(state.supply.at(at), state.open_gates(:drawn, at, now), position)
    }
  }

  network = state.canal()
  plan = state.schedule(network.gate_positions(), :drawn, Span { from: at, until: at + 1ms }, now)
  describe_flows(network, plan, at)
}

fn describe_flows(network: Canal, plan: Schedule, at: Moment) -> Flows {
  var stretches = List<StretchFlow>()
  for position, flow in plan.flows_at(network, at) {
    stretch = network.stretches[position]
    stretches.push(StretchFlow {
      stretch: stretch.name,
      flow: Litres.units(flow),
      minimum_flow: stretch.minimum,
    })
  }

  Flows { at, supply: plan.supply_at(at), stretches }
}
