// The routes by which the manager enters the canal and the supply, and everyone reads them.
import error
import json { Json }
import server/http { Request, Response, SignedIn }
import server/verbs { Verbs }
import ./access
import ./layout { Layout }
import ./paging { Page, Paging }
import ./span { Span }
import ./state { database }
import ./supply { Period }
import ./units { Flow }

pub fn add_routes(edit router: http.Router<Text>) {
  router.read("GET /canal", show_canal)
  router.read("GET /supply", list_supply)
  router.write("POST /supply", set_supply)
  router.with(http.Options { max_body: 1 << 20 }, group => group.write("PUT /canal", set_canal))
}

fn show_canal(_: SignedIn<Text>, request: Request) -> Layout {
  database.read(request, state => Layout.of(state.canal()))
}

fn set_canal(caller: SignedIn<Text>, request: Request, given: Layout) -> Response {
  access.permit(caller, :manage)
  network = given.to_canal()
  database.write(request, caller, (state, _) => {
    kept = Set.of(network.gates.map(gate => gate.name))
    for gate in state.canal().gates {
      if not kept.has(gate.name) and state.accounts.count_by(it => it.gate, gate.name) > 0 {
        fail error.conflict("A gate that has allotments can't be left out.", code: "gate_in_use")
      }
    }

    state.set_canal(network)
    http.empty(204)
  })
}

data SupplyEntry is Json { from: Moment, until: Moment, flow: Flow }

fn list_supply(_: SignedIn<Text>, request: Request, paging: Paging) -> Page<SupplyEntry> {
  database.read(request, state => {
    page = state.supply.page(paging.cursor, paging.limit)
    items = page.items.map(period => SupplyEntry {
      from: period.span.from,
      until: period.span.until,
      flow: period.flow,
    })

    Page { items, next: page.next }
  })
}

fn set_supply(caller: SignedIn<Text>, request: Request, given: SupplyEntry) -> Response {
  access.permit(caller, :manage)
  span = Span { from: given.from, until: given.until }
  if span.is_empty() {
    fail error.bad_request("It must end after it starts.", code: "bad_times")
  }

  database.write(request, caller, (state, _) => {
    state.supply.set(Period { span, flow: given.flow })
    http.empty(204)
  })
}
