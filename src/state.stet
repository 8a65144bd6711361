// The stored data, and the rules that every change to it has to follow.
import error
import server/http { SignedIn }
import server/saved_state { Tx }
import server/store
import ./access { Role }
import ./account { Account, AccountId }
import ./canal { Canal, GatePositions }
import ./conversion
import ./schedule { Schedule }
import ./span { Span }
import ./supply { Supply }
import ./trade { Terms, Trade, Trades }
import ./turn { Turn }
import ./turns { Turns }
import ./units { Minutes }

// Someone whose token has been revoked has no hash, and keeps their name and their history.
pub data Person { role: Role, token_hash: Text? }

pub data PersonIndexes { token: store.Index<Text> }

pub PersonIndexes is store.Indexes<Text, Person> {
  fn add_keys(edit self, _name: Text, person: Person) {
    if person.token_hash is some(hash) { @token.add_unique(hash) }
  }
}

pub data AccountIndexes {
  season: store.Index<Text>,
  season_and_farmer: store.Index<(Text, Text)>,
  gate: store.Index<Text>,
}

pub AccountIndexes is store.Indexes<AccountId, Account> {
  fn add_keys(edit self, id: AccountId, _account: Account) {
    @season.add(id.season)
    @season_and_farmer.add((id.season, id.farmer))
    @gate.add(id.gate)
  }
}

pub data FlagIndexes { shorted: store.Index<Text> }

pub FlagIndexes is store.Indexes<(Text, Text), Moment> {
  fn add_keys(edit self, ids: (Text, Text), _at: Moment) { @shorted.add(ids.1) }
}

pub type State {
  pub people: store.Table<Text, Person, store.InMemory, PersonIndexes> = store.Table(),
  // This has one row. As a plain field, the canal would be copied by every change.
  canals: store.Table<Int, Canal> = store.Table(),
  pub supply: Supply = Supply.new(),
  pub seasons: store.Table<Text, Span> = store.Table(),
  pub accounts: store.Table<AccountId, Account, store.InMemory, AccountIndexes> = store.Table(),
  pub readonly turns: Turns = store.Table(),
  // By the turn that overran and the turn that it shorted, the first moment that it did so.
  pub flags: store.Table<(Text, Text), Moment, store.InMemory, FlagIndexes> = store.Table(),
  pub trades: Trades = store.Table(),
}

pub State is store.Tables

pub const database = saved_state.Database<State>.new()

pub fn State.canal(self) -> Canal { @canals.get(0) else Canal {} }

pub fn State.set_canal(edit self, take network: Canal) { @canals.put(0, network) }

pub fn State.season_containing(self, span: Span) -> Text? {
  for season in @seasons.all() {
    if season.value().contains(span) { return season.key() }
  }

  none
}

pub fn State.accounts_seen_by(
  self,
  caller: SignedIn<Text>,
  season: Str,
) -> store.Iter<AccountId, Account, store.InMemory, store.ByIndex<AccountId>> {
  from self
  claim not result.has_started

  if access.sees_every_account(caller) { return @accounts.all_with_key(it => it.season, season) }
  @accounts.all_with_key(it => it.season_and_farmer, (season, caller.id))
}

// All that affects the flows during `span`.
pub fn State.schedule(self, positions: GatePositions, span: Span, now: Moment) -> Schedule {
  Schedule {
    supply: @supply.during(span),
    openings: turns.openings(turns.during(@turns, span, now), positions, now),
  }
}

// Adds or changes a turn, and moves its farmer's balance by the change in its charge.
pub fn State.save_turn(edit self, id: Str, new: Turn) {
  previous = @turns.get(id)
  if previous is some(was) and was.account != new.account { panic("a turn keeps its account") }
  var held = @accounts.get(new.account) else panic("a turn is booked from an account")
  held.charged += new.charge() - (previous?.charge() else 0)
  @accounts.put(new.account, held)
  @turns.put(id, new)
}

// What minutes at one gate are worth at another, as the canal is now.
pub fn State.worth(self, gate: Str, minutes: Minutes, to_gate: Str) -> Minutes? {
  network = @canal()
  positions = network.gate_positions()
  conversion.convert(network, positions.of(gate), minutes, positions.of(to_gate))
}

// A trade begins as the giver's offer, keeps its terms, and is answered once. Only the taker
// accepts.
fn is_agreed_step(was: Trade?, now: Trade?, user_id: Str) -> Bool {
  new = now else return was is none
  earlier = was else return new.status is :offered and new.terms.giver.farmer == user_id
  earlier == new
    or (earlier.status is :offered
      and earlier.terms == new.terms
      and user_id
        == if new.status is :accepted | :declined {
          new.terms.taker.farmer
        } else {
          new.terms.giver.farmer
        })
}

fn balance_of(held: Account?) -> Int { held?.balance() else 0 }

pub State is saved_state.Stored {
  // A token may be revoked while a request that used it is still waiting for its turn.
  fn check_caller(self, user: saved_state.AppUser, _now: Moment) {
    hash = user.key_hash else return
    if @people.get(user.id)?.token_hash != hash { fail error.new(401, code: "token_revoked") }
  }

  fn rules(before: State, after: State, edit tx: Tx) {
    // A new table won't compile until it's listed here.
    State { people, canals, supply, seasons, accounts, turns: all_turns, flags, trades } = after
    is_manager = access.is_manager(tx)
    is_staff = is_manager or tx.role == Role.gatekeeper.rank

    people_managed = people.all_changes(before.people, (_, _, _) => is_manager)
    tx.guard_rule("only the manager changes people", people_managed)

    water_managed = canals.all_changes(before.canals, (_, _, _) => is_manager)
      and (is_manager or supply.is_unchanged(before.supply))
    tx.guard_rule("only the manager changes the canal and the supply", water_managed)

    allotments_managed = seasons.all_changes(before.seasons, (_, _, _) => is_manager)
      and accounts.all_changes(
        before.accounts,
        (_, was, now) => is_manager or was?.allotted == now?.allotted,
      )
    tx.guard_rule("only the manager changes seasons and allotments", allotments_managed)

    // A late closing may overdraw an account.
    no_overdraft = accounts.all_changes(before.accounts, (_, was, now) => {
      is_staff or balance_of(now) >= min(balance_of(was), 0)
    })

    tx.guard_rule("no farmer overdraws an account", no_overdraft)

    charges_add_up = all_turns.totals_match(
      before.turns,
      key: each_turn => each_turn.account,
      amount: each_turn => each_turn.charge(),
      totals: accounts,
      totals_before: before.accounts,
      total: held => held.charged,
    )
    tx.guard_rule("an account is charged for its own turns, and nothing else", charges_add_up)

    staff_record = all_turns.all_changes(
      before.turns,
      (_, was, now) => is_staff or was?.run == now?.run,
    ) and flags.all_changes(before.flags, (_, _, _) => is_staff)
    tx.guard_rule("no farmer records a gate's times or changes a flag", staff_record)

    trades_agreed =
      trades.all_changes(before.trades, (_, was, now) => is_agreed_step(was, now, tx.user_id))
    tx.guard_rule("a trade takes both farmers' agreement", trades_agreed)

    trades_add_up = trades.totals_match(
      before.trades,
      key: row => row.terms.giver,
      amount: row => row.given(),
      totals: accounts,
      totals_before: before.accounts,
      total: held => held.given,
    )
      and trades.totals_match(
        before.trades,
        key: row => row.terms.taker,
        amount: row => row.received(),
        totals: accounts,
        totals_before: before.accounts,
        total: held => held.received,
      )
    tx.guard_rule("minutes only move by accepted trades", trades_add_up)

    trades_converted = trades.all_changes(before.trades, (_, _, now) => {
      row = now else return true
      Terms { giver, minutes, taker, to_minutes } = row.terms
      row.status is not :accepted or after.worth(giver.gate, minutes, taker.gate) == to_minutes
    })

    tx.guard_rule("a trade is accepted at what its minutes are worth", trades_converted)
  }
}
