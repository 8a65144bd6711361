// The routes by which the manager enters the canal, and everyone reads it.
import server/http { Request, Response, SignedIn }
import server/verbs { Verbs }
import ./access
import ./layout { Layout }
import ./state { database }

pub fn add_routes(edit router: http.Router<Text>) {
  router.read("GET /canal", show_canal)
  router.with(http.Options { max_body: 1 << 20 }, group => group.write("PUT /canal", set_canal))
}

fn show_canal(_: SignedIn<Text>, request: Request) -> Layout {
  database.read(request, state => Layout.of(state.canal()))
}

fn set_canal(caller: SignedIn<Text>, request: Request, given: Layout) -> Response {
  access.permit(caller, :manage)
  network = given.to_canal()
  database.write(request, caller, (state, _) => {
    state.set_canal(network)
    http.empty(204)
  })
}
