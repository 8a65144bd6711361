// The routes by which the manager previews and enters the canal and the supply, and everyone reads
// them.
import error
import json { Json }
import server/http { Request, Response, SignedIn }
import server/verbs { Verbs }
import ./access
import ./giving_way
import ./layout { Layout }
import ./line { LongWrite }
import ./paging { Page, Paging }
import ./span { Span, end_of_time }
import ./state { database }
import ./supply { Period }
import ./units { Flow, Time }

pub fn add_routes(edit router: http.Router<Text>) {
  router.read("GET /canal", show_canal)
  router.read("GET /supply", list_supply)

  LongWrite.waterworks.add_routes(edit router, group => {
    group.write("PUT /canal", set_canal)
    group.write("POST /canal/preview", preview_canal)
    group.write("POST /supply", set_supply)
    group.write("POST /supply/preview", preview_supply)
  })
}

// A preview is the very same change, with its edits discarded at the end.
type Purpose = save | preview

fn show_canal(_: SignedIn<Text>, request: Request) -> Layout {
  database.read(request, state => Layout.of(state.canal()))
}

fn set_canal(caller: SignedIn<Text>, request: Request, given: Layout) -> Response {
  change_canal(caller, request, given, :save)
}

fn preview_canal(caller: SignedIn<Text>, request: Request, given: Layout) -> Response {
  change_canal(caller, request, given, :preview)
}

fn change_canal(
  caller: SignedIn<Text>,
  request: Request,
  given: Layout,
  purpose: Purpose,
) -> Response {
  network = given.to_canal()
  LongWrite.waterworks.write(request, caller, (state, tx) => {
    access.permit(tx, :manage)
    if purpose is :preview { tx.dry_run() }

    kept = Set.of(network.gates.map(gate => gate.name))
    for gate in state.canal().gates {
      if not kept.has(gate.name) and state.accounts.count_by(it => it.gate, gate.name) > 0 {
        fail error.conflict("A gate that has allotments can't be left out.", code: "gate_in_use")
      }
    }

    state.set_canal(network)
    to_come = Span { from: tx.now, until: end_of_time }
    http.json_of(200, giving_way.make_way(edit state, to_come, tx.now))
  })
}

data SupplyEntry is Json { from: Moment, until: Moment, flow: Flow }

fn list_supply(_: SignedIn<Text>, request: Request, paging: Paging) -> Page<SupplyEntry> {
  database.read(request, state => {
    page = state.supply.page(paging.cursor, paging.limit)
    items = page.items.map(period => SupplyEntry {
      from: period.span.from,
      until: period.span.until,
      flow: period.flow,
    })

    Page { items, next: page.next }
  })
}

data NewSupply is Json { from: Time, until: Time, flow: Flow }

fn set_supply(caller: SignedIn<Text>, request: Request, given: NewSupply) -> Response {
  change_supply(caller, request, given, :save)
}

fn preview_supply(caller: SignedIn<Text>, request: Request, given: NewSupply) -> Response {
  change_supply(caller, request, given, :preview)
}

fn change_supply(
  caller: SignedIn<Text>,
  request: Request,
  given: NewSupply,
  purpose: Purpose,
) -> Response {
  span = Span { from: given.from, until: given.until }
  if span.is_empty() {
    fail error.bad_request("It must end after it starts.", code: "bad_times")
  }

  LongWrite.waterworks.write(request, caller, (state, tx) => {
    access.permit(tx, :manage)
    if purpose is :preview { tx.dry_run() }

    state.supply.set(Period { span, flow: given.flow })
    to_come = Span { from: max(span.from, tx.now), until: span.until }
    http.json_of(200, giving_way.make_way(edit state, to_come, tx.now))
  })
}
