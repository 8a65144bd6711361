// The routes by which the manager enters the canal and the supply, and everyone reads them.
import error
import json { Json }
import server/http { Request, Response, SignedIn }
import server/verbs { Verbs }
import ./access
import ./layout { Layout }
import ./paging { Page, Paging }
import ./rationing { Demand }
import ./schedule { Opening }
import ./span { Span }
import ./state { database, State }
import ./supply { Period }
import ./turn { Turn, Withdrawal }
import ./turns
import ./units { Flow }

pub fn add_routes(edit router: http.Router<Text>) {
  router.read("GET /canal", show_canal)
  router.read("GET /supply", list_supply)

  // Either of these may have to look at every turn that's still to come.
  router.with(http.Options { max_body: 1 << 20, cpu: 30s, memory: 1 << 30 }, group => {
    group.write("PUT /canal", set_canal)
    group.write("POST /supply", set_supply)
  })
}

// Ids of turns. Those that `must_close` are open now, and there's no longer enough water for them.
data Rationed is Json { gave_way: List<Text>, must_close: List<Text> }

// Withdraws the turns that no longer fit during `window`, and gives back their minutes. It counts
// only the time that turns are due, so nobody loses a turn to a gate that's overdue.
fn make_way(edit state: State, window: Span, now: Moment) -> Response {
  claim every id: Text {
    if (old state).turns.row(id) is none { state.turns.row(id) is none }
  }

  network = state.canal()
  positions = network.gate_positions()
  affected = turns.during(state.turns, window, now).entry_list().sorted_by(entry => entry.key)
  demands = affected.map(entry => Demand {
    opening: Opening { gate: positions.of(entry.value.account.gate), span: entry.value.due() },
    has_opened: entry.value.run is not none,
  })

  outcome = rationing.ration(network, state.supply.during(window), demands, window)
  gave_way = outcome.gave_way.map(at => affected[at].key)
  for id in gave_way {
    _ = state.withdraw_turn(id, Withdrawal { at: now, reason: :gave_way })
  }

  http.json_of(200, Rationed {
    gave_way,
    must_close: outcome.must_close.map(at => affected[at].key),
  })
}

fn show_canal(_: SignedIn<Text>, request: Request) -> Layout {
  database.read(request, state => Layout.of(state.canal()))
}

fn set_canal(caller: SignedIn<Text>, request: Request, given: Layout) -> Response {
  network = given.to_canal()
  database.write(request, caller, (state, tx) => {
    access.permit(tx, :manage)
    kept = Set.of(network.gates.map(gate => gate.name))
    for gate in state.canal().gates {
      if not kept.has(gate.name) and state.accounts.count_by(it => it.gate, gate.name) > 0 {
        fail error.conflict("A gate that has allotments can't be left out.", code: "gate_in_use")
      }
    }

    state.set_canal(network)
    last_end = state.seasons.all().values().map(season => season.until).max() else tx.now
    make_way(edit state, Span { from: tx.now, until: last_end }, tx.now)
  })
}

data SupplyEntry is Json { from: Moment, until: Moment, flow: Flow }

fn list_supply(_: SignedIn<Text>, request: Request, paging: Paging) -> Page<SupplyEntry> {
  database.read(request, state => {
    page = state.supply.page(paging.cursor, paging.limit)
    items = page.items.map(period => SupplyEntry {
      from: period.span.from,
      until: period.span.until,
      flow: period.flow,
    })

    Page { items, next: page.next }
  })
}

fn set_supply(caller: SignedIn<Text>, request: Request, given: SupplyEntry) -> Response {
  span = Span { from: given.from, until: given.until }
  if span.is_empty() {
    fail error.bad_request("It must end after it starts.", code: "bad_times")
  }

  database.write(request, caller, (state, tx) => {
    access.permit(tx, :manage)
    state.supply.set(Period { span, flow: given.flow })
    make_way(edit state, Span { from: max(span.from, tx.now), until: span.until }, tx.now)
  })
}
