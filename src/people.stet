// Signing in, and the routes by which the manager gives out tokens and takes them back.
import codec
import error
import json { Json }
import keys
import server/auth
import server/http { Created, Reply, Request, Response, SignedIn }
import server/verbs { Verbs }
import ./access { Role }
import ./line { LongWrite }
import ./paging { Page, Paging }
import ./state { database, Person }
import ./units { Name }

pub fn add_routes(edit router: http.Router<Text>) {
  router.read("GET /people", list)
  router.write("POST /people", add)
  router.write("DELETE /people/:name/token", revoke_token)

  LongWrite.new_token.add_routes(edit router, group => {
    group.write("POST /people/:name/token", replace_token)
  })
}

pub fn sign_in(manager_token: keys.Key, request: http.SignInRequest) -> auth.SignIn<Text> {
  manager = auth.verify_key("manager", request.bearer(), manager_token) catch e {
    return auth.key_unavailable(e)
  }

  if manager is not none { return auth.by_proof(manager, Role.manager.rank) }

  auth.by_hash(request.bearer(), hash => {
    (name, person) =
      database.state().people.find(it => it.token, codec.hex(hash)) else return :unknown
    :found(name, person.role.rank)
  })
}

data PersonReply is Json { name: Text, role: Role, has_token: Bool }

fn describe(name: Str, person: Person) -> PersonReply {
  PersonReply { name, role: person.role, has_token: person.token_hash is not none }
}

fn list(_: SignedIn<Text>, request: Request, paging: Paging) -> Page<PersonReply> {
  database.read(request, state => {
    page = state.people.all().page(paging.cursor, paging.limit, describe)
    Page { items: page.items, next: page.next }
  })
}

table NewRole | role: Role {
  farmer      | :farmer
  gatekeeper  | :gatekeeper
}

data NewPerson is Json { name: Name, role: NewRole }

fn add(caller: SignedIn<Text>, request: Request, new: NewPerson) -> Response {
  token = auth.new_token()
  line.write(request, caller, (state, tx) => {
    access.permit(tx, :manage)
    if new.name == access.manager_id or state.people.has(new.name) {
      fail error.conflict("Someone already has that name.", code: "name_taken")
    }

    person = Person { role: new.role.role, token_hash: codec.hex(token.hash) }
    state.people.insert(new.name, person)
    Created(describe(new.name, person)).respond().with_token("token", token)
  })
}

fn replace_token(caller: SignedIn<Text>, request: Request, name: Str) -> Response {
  token = auth.new_token()
  LongWrite.new_token.write(request, caller, (state, tx) => {
    access.permit(tx, :manage)
    earlier = error.found(state.people.get(name))
    person = Person { ..earlier, token_hash: codec.hex(token.hash) }
    if person.token_hash == earlier.token_hash { panic("a random token is never the same twice") }
    state.people.put(name, person)

    // The old token may have been stolen.
    state.withdraw_offers_by(name)
    http.json_of(200, describe(name, person)).with_token("token", token)
  })
}

fn revoke_token(caller: SignedIn<Text>, request: Request, name: Str) -> Response {
  line.write(request, caller, (state, tx) => {
    access.permit(tx, :manage)
    state.people.put(name, Person { ..error.found(state.people.get(name)), token_hash: none })
    http.empty(204)
  })
}
