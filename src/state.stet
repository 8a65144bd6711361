// The stored data, and the rules that every change to it has to follow. `State.rules` lists them,
// and the files in rules/ have what each one tests, by comparing the data before and after a
// change.
//
// Some rules overlap on purpose. One says what the code has to do, and another says what must never
// happen to a farmer, so that a mistake in the first doesn't go unnoticed.
part rules/setup, rules/turns, rules/water, rules/records, rules/orders, rules/minutes

import error
import server/http { SignedIn }
import server/saved_state { Tx }
import server/store
import ./access { Role }
import ./account { Account, AccountId }
import ./canal { Canal, GatePositions }
import ./conversion
import ./order { Order, Orders }
import ./right_flags
import ./schedule { Schedule }
import ./span { Span }
import ./supply { Supply }
import ./trade { Terms, Trade, Trades }
import ./turn { Basis, Run, Turn, Withdrawal }
import ./turns { Turns }
import ./units { Minutes }

// Someone whose token has been revoked has no hash, and keeps their name and their history.
pub data Person { role: Role, token_hash: Text? }

pub data PersonIndexes { token: store.Index<Text> }

pub PersonIndexes is store.Indexes<Text, Person> {
  fn add_keys(edit self, _name: Text, person: Person) {
    if person.token_hash is some(hash) { @token.add_unique(hash) }
  }
}

pub data AccountIndexes {
  season: store.Index<Text>,
  season_and_farmer: store.Index<(Text, Text)>,
  gate: store.Index<Text>,
}

pub AccountIndexes is store.Indexes<AccountId, Account> {
  fn add_keys(edit self, id: AccountId, _account: Account) {
    @season.add(id.season)
    @season_and_farmer.add((id.season, id.farmer))
    @gate.add(id.gate)
  }
}

pub data FlagIndexes { shorted: store.Index<Text> }

pub FlagIndexes is store.Indexes<(Text, Text), Moment> {
  fn add_keys(edit self, ids: (Text, Text), _at: Moment) { @shorted.add(ids.1) }
}

pub type State {
  pub people: store.Table<Text, Person, store.InMemory, PersonIndexes> = store.Table(),
  // This has one row. As a plain field, the canal would be copied by every change.
  canals: store.Table<Int, Canal> = store.Table(),
  pub supply: Supply = Supply.new(),
  pub seasons: store.Table<Text, Span> = store.Table(),
  pub accounts: store.Table<AccountId, Account, store.InMemory, AccountIndexes> = store.Table(),
  pub readonly turns: Turns = store.Table(),
  // By the turn that overran and the turn that it shorted, the first moment that it did so.
  pub flags: store.Table<(Text, Text), Moment, store.InMemory, FlagIndexes> = store.Table(),
  pub trades: Trades = store.Table(),
  pub orders: Orders = store.Table(),
}

pub State is store.Tables

pub const database = saved_state.Database<State>.new()

pub fn State.canal(self) -> Canal { @canals.get(0) else Canal {} }

pub fn State.set_canal(edit self, take network: Canal) { @canals.put(0, network) }

pub fn State.season_containing(self, span: Span) -> Text? {
  claim if result is some(name) { @seasons.row(name) is some(dates) and dates.contains(span) }

  for season in @seasons.all() {
    if season.value().contains(span) { return season.key() }
  }

  none
}

pub fn State.accounts_seen_by(
  self,
  caller: SignedIn<Text>,
  season: Str,
) -> store.Iter<AccountId, Account, store.InMemory, store.ByIndex<AccountId>> {
  from self
  claim not result.has_started
  claim every id: AccountId {
    if result.plan.rows.get(id) is some(held) {
      @accounts.row(id) == held and (caller.role == Role.manager.rank or id.farmer == caller.id)
    }
  }

  if access.sees_every_account(caller) { return @accounts.all_with_key(it => it.season, season) }
  @accounts.all_with_key(it => it.season_and_farmer, (season, caller.id))
}

// What the proofs take for granted about the stored data. `rules` proves that every change keeps it
// true.
pub spec fn State.is_valid(self) -> Bool { @supply.is_valid() }

pub proof fn new_state_is_valid() { claim State {}.is_valid() }

pub spec fn State.open_gates(self, basis: Basis, moment: Moment, now: Moment) -> [Bool] {
  claim result.size == @canal().gates.size

  turns.open_gates(@turns, @canal(), basis, moment, now)
}

// Whether what's reserved leaves a stretch below its minimum.
pub spec fn State.is_short(self, stretch: Int, moment: Moment, now: Moment) -> Bool {
  require 0 <= stretch < @canal().stretches.size

  @canal().flow(@supply.at(moment), @open_gates(:reserved, moment, now), stretch)
    < @canal().stretches[stretch].minimum.units
}

// Whether a booking couldn't have this gate at this moment, as it's taken or lacks water.
pub spec fn State.is_blocked(self, gate: Int, moment: Moment, now: Moment) -> Bool {
  require 0 <= gate < @canal().gates.size

  @canal().is_blocked(@supply.at(moment), @open_gates(:reserved, moment, now), gate)
}

pub spec fn State.blocks_all_that(self, before: State, now: Moment) -> Bool {
  identical(@canal(), before.canal()) and every gate in 0..@canal().gates.size {
    every moment: Moment {
      if before.is_blocked(gate, moment, now) { @is_blocked(gate, moment, now) }
    }
  }
}

pub spec fn State.can_open(self, gate: Int, span: Span, now: Moment) -> Bool {
  require 0 <= gate < @canal().gates.size

  every moment: Moment {
    if span.covers(moment) { not @is_blocked(gate, moment, now) }
  }
}

// The gates whose turns are due, which leaves out any that's open outside its turn.
pub spec fn State.due_gates(self, moment: Moment) -> [Bool] {
  claim result.size == @canal().gates.size

  range_list(0, @canal().gates.size).map(gate => any id: Text {
    @turns.row(id) is some(held)
      and @canal().is_gate(held.account.gate, gate)
      and held.is_due(moment)
  })
}

// Whether a turn is due while the turns that are due leave a flow short at or below its gate.
pub spec fn State.lacks_water(self, held: Turn, moment: Moment) -> Bool {
  held.is_due(moment)
    and @canal().position_of(held.account.gate) is some(gate)
    and @canal().is_short_below(@supply.at(moment), @due_gates(moment), gate)
}

// Whether a schedule has the supply and the open gates that the whole of the stored data gives.
pub spec fn State.agrees_with(self, plan: Schedule, basis: Basis, span: Span, now: Moment) -> Bool {
  every moment: Moment {
    if span.covers(moment) {
      plan.supply_at(moment) == @supply.at(moment)
        and plan.open_gates(@canal(), moment) == @open_gates(basis, moment, now)
    }
  }
}

// All that affects the flows during `span`.
pub fn State.schedule(
  self,
  positions: GatePositions,
  basis: Basis,
  span: Span,
  now: Moment,
) -> Schedule {
  proved require positions.are_for(@canal())
  claim if @is_valid() { @agrees_with(result, basis, span, now) }

  @schedule_of(turns.during(@turns, span, now), positions, basis, span, now)
}

// The same, for a caller that has already found the turns.
pub fn State.schedule_of(
  self,
  found: Map<Text, Turn>,
  positions: GatePositions,
  basis: Basis,
  span: Span,
  now: Moment,
) -> Schedule {
  proved require positions.are_for(@canal()) and turns.are_found(@turns, found, span, now)
  claim if @is_valid() { @agrees_with(result, basis, span, now) }

  plan = Schedule {
    supply: @supply.during(span),
    openings: turns.openings(found, proof_only(@canal()), positions, basis, now),
  }

  prove every moment: Moment {
    every gate in 0..@canal().gates.size {
      if span.covers(moment) {
        schedule.has_open(plan.openings, gate, moment) == @open_gates(basis, moment, now)[gate]
      }
    }
  }

  plan
}

fn State.add_charge(edit self, id: AccountId, minutes: Int) {
  held = @accounts.get(id) else panic("a turn is booked from an account")
  @accounts.put(id, Account { ..held, charged: held.charged + minutes })
}

pub fn State.add_turn(edit self, id: Str, new: Turn) {
  @turns.insert(id, new)
  @add_charge(new.account, new.charge())
}

// Changes a stored turn, charges it afresh, and returns it as it now is.
inline fn State.change_turn(edit self, id: Str, change: fn(edit Turn)) -> Turn {
  var held = @turns.get(id) else panic("the caller has just found that turn")
  was_charged = held.charge()
  change(edit held)
  @turns.put(id, held)
  @add_charge(held.account, held.charge() - was_charged)
  held
}

// Withdraws a turn, which gives back its minutes.
pub fn State.withdraw_turn(edit self, id: Str, withdrawal: Withdrawal) -> Turn {
  @change_turn(id, held => held.withdrawal = withdrawal)
}

// Saves a turn's real times, or takes them back if `run` is none.
pub fn State.record_run(edit self, id: Str, run: Run?) -> Turn {
  @change_turn(id, held => held.run = run)
}

// Whether every turn that an order has had gave way, and has no record.
pub spec fn State.has_lost_all_turns(self, order_id: Text) -> Bool {
  every id: Text {
    if @turns.row(id) is some(held) and held.order == order_id { held.status() is :gave_way }
  }
}

pub fn State.order_status(self, id: Text, ordered: Order, now: Moment) -> order.Status {
  claim (result is :waiting | :expired) == (not ordered.is_cancelled and @has_lost_all_turns(id))

  ordered.status(turns.of_order(@turns, id), now)
}

// How many of an account's orders have this status.
pub fn State.count_orders(self, id: AccountId, status: order.Status, now: Moment) -> Int {
  var count = 0
  for row in @orders.all_with_key(it => it.account, id) {
    if @order_status(row.key(), row.value(), now) == status { count += 1 }
  }

  count
}

pub fn State.withdraw_offers_by(edit self, farmer: Text) {
  claim every id: Text {
    if (old @trades).row(id) is some(row)
        and row.status is :offered
        and row.terms.giver.farmer == farmer {
      @trades.row(id) == Trade { ..row, status: :withdrawn }
    } else {
      @trades.row(id) == (old @trades).row(id)
    }
  }

  ids = @trades.all_with_key(it => it.open_offer_by, farmer).keys()
  for done, id in ids {
    invariant every other: Text {
      if (old @trades).row(other) is some(row) and ids[..done].has(other) {
        @trades.row(other) == Trade { ..row, status: :withdrawn }
      } else {
        @trades.row(other) == (old @trades).row(other)
      }
    }

    held = @trades.get(id) else panic("an index has only the table's rows")
    @trades.put(id, Trade { ..held, status: :withdrawn })
  }
}

// Whether `to_minutes` at `to_gate` take no more water from the head than `minutes` at `gate`.
pub spec fn State.is_covered(self, gate: Str, minutes: Int, to_gate: Str, to_minutes: Int) -> Bool {
  from = @canal().position_of(gate) else return false
  to = @canal().position_of(to_gate) else return false
  conversion.is_covered(@canal(), from, minutes, to, to_minutes)
}

// What minutes at one gate are worth at another, as the canal is now.
pub fn State.worth(self, gate: Str, minutes: Minutes, to_gate: Str) -> Minutes? {
  claim if result is some(received) { @is_covered(gate, minutes, to_gate, received) }

  network = @canal()
  positions = network.gate_positions()
  conversion.convert(network, positions.of(gate), minutes, positions.of(to_gate))
}

pub State is saved_state.Stored {
  // A token may be revoked while a request that used it is still waiting for its turn.
  fn check_caller(self, user: saved_state.AppUser, _now: Moment) {
    hash = user.key_hash else return
    if @people.get(user.id)?.token_hash != hash { fail error.new(401, code: "token_revoked") }
  }

  fn rules(before: State, after: State, edit tx: Tx) {
    // A new table won't compile until it's listed here. Give it a rule in rules/.
    State {
      people: _,
      canals: _,
      supply: _,
      seasons: _,
      accounts: _,
      turns: _,
      flags: _,
      trades: _,
      orders: _,
    } = after

    // The prover only follows the charges through a placing's loop if it comes to them first.
    adds_up = charges_add_up(before, after)
    if not tx.skips_proof {
      proved require adds_up
    }

    managed = tx.keeps_rule(
      "only the manager sets up the district",
      access.is_manager(tx) or is_setup_unchanged(before, after),
    )
    proved require managed

    recorded = tx.keeps_rule(
      "no farmer records a gate's times or changes a flag",
      access.is_staff(tx) or are_records_unchanged(before, after),
    )
    proved require recorded

    own_turns = tx.keeps_rule(
      "farmers book their own turns, and change nobody else's",
      changes_own_turns(before, after, tx),
    )
    proved require own_turns

    as_booked =
      tx.keeps_rule("a turn stays as a farmer booked it", turns_are_as_booked(before, after, tx))
    proved require as_booked

    in_time = tx.keeps_rule(
      "a turn is withdrawn before its start, or the manager cancels it before its opening",
      withdrawals_are_in_time(before, after, tx),
    )
    proved require in_time

    records_kept = tx.keeps_rule(
      "a record is signed and past, and only the manager corrects a closing or takes one back",
      records_are_kept(before, after, tx),
    )
    proved require records_kept

    left_whole = tx.keeps_rule(
      "no gatekeeper ends a turn before its start",
      access.is_manager(tx)
        or access.is_farmer(tx)
        or turns_to_come_are_whole(before, after, tx.now),
    )
    proved require left_whole

    tx.guard_rule("an account is charged for its turns", adds_up)

    covered = tx.keeps_rule(
      "no farmer overdraws an account",
      access.is_staff(tx) or overdraws_nobody(before, after),
    )
    proved require covered

    agreed = tx.keeps_rule("a trade takes both farmers", trades_are_agreed(before, after, tx))
    proved require agreed

    moved = tx.keeps_rule("minutes only move by accepted trades", trades_add_up(before, after))
    proved require moved

    fair =
      tx.keeps_rule("a trade is accepted at its worth", trades_are_at_their_worth(before, after))
    proved require fair

    as_ordered = tx.keeps_rule(
      "an order's turn is as it was ordered, and within its farmer's minutes",
      turns_are_as_ordered(before, after),
    )
    proved require as_ordered

    few_enough =
      tx.keeps_rule("an account has 2,000 turns at most", turns_are_few_enough(before, after))
    proved require few_enough

    as_made =
      tx.keeps_rule("an order stays as its farmer made it", orders_are_as_made(before, after, tx))
    proved require as_made

    // These are about every moment or every row, so they're only proved, and cost nothing as the
    // server runs.
    if not tx.skips_proof {
      proved require if before.is_valid() { after.is_valid() }
      proved require if before.is_valid() { new_turns_have_water(before, after, tx.now) }
      proved require if before.is_valid() { turns_made_way(before, after, tx.now) }
      proved require if before.is_valid() { turns_had_to_give_way(before, after, tx.now) }
      proved require if before.is_valid() { flags_follow_records(before, after, tx.now) }
      proved require if before.is_valid() { flags_change_for_a_reason(before, after, tx.now) }
      proved require if before.is_valid() { new_turns_share_no_gate(before, after) }
      proved require if before.is_valid() { taking_back_leaves_room(before, after, tx.now) }
      proved require taking_back_lends_no_minutes(before, after, tx.now)
      proved require taking_back_changes_one_turn(before, after)
      proved require orders_get_one_turn(before, after)
      proved require turns_stay_in_season(before, after)
      proved require records_share_no_time(before, after)
      proved require trades_create_no_water(before, after)
      proved require offers_end_with_their_token(before, after)
    }
  }
}
