// The rules on farmers' minutes, and on the trades that move them.
part of state

fn charges_add_up(before: State, after: State) -> Bool {
  after.turns.totals_match(
    before.turns,
    key: row => row.account,
    amount: row => row.charge(),
    totals: after.accounts,
    totals_before: before.accounts,
    total: held => held.charged,
  )
}

// An account that a late closing left in debt can still be paid into.
fn overdraws_nobody(before: State, after: State) -> Bool {
  after.accounts.all_changes(before.accounts, (_, was, row) => {
    (row?.balance() else 0) >= min(was?.balance() else 0, 0)
  })
}

pub spec fn State.is_in_credit(self, id: AccountId) -> Bool {
  @accounts.row(id) is some(held) and held.allotted + held.received >= held.given + held.charged
}

// A trade begins as the giver's offer, keeps its terms, and is answered once. Only the taker
// accepts. The manager only withdraws one along with its giver's old token.
fn trades_are_agreed(before: State, after: State, tx: Tx) -> Bool {
  after.trades.all_changes(before.trades, (_, was, row) => {
    new = row else return false
    Terms { giver, taker, .. } = new.terms
    earlier = was else return new.status is :offered and tx.user_id == giver.farmer
    earlier.status is :offered and earlier.terms == new.terms and match new.status {
      :accepted | :declined => tx.user_id == taker.farmer
      :offered | :withdrawn => tx.user_id == giver.farmer
        or (new.status is :withdrawn
          and access.is_manager(tx)
          and has_new_token(before, after, giver.farmer))
    }
  })
}

fn has_new_token(before: State, after: State, name: Text) -> Bool {
  earlier = before.people.get(name) else return false
  hash = after.people.get(name)?.token_hash else return false
  earlier.token_hash != hash
}

// Whoever had a farmer's old token leaves behind no offer that could be accepted.
spec fn offers_end_with_their_token(before: State, after: State) -> Bool {
  every id: Text {
    if before.trades.row(id) is some(row)
        and row.status is :offered
        and has_new_token(before, after, row.terms.giver.farmer) {
      after.trades.row(id) is some(ended) and ended.status is :withdrawn
    }
  }
}

fn trades_add_up(before: State, after: State) -> Bool {
  given_adds_up = after.trades.totals_match(
    before.trades,
    key: row => row.terms.giver,
    amount: row => row.given(),
    totals: after.accounts,
    totals_before: before.accounts,
    total: held => held.given,
  )

  received_adds_up = after.trades.totals_match(
    before.trades,
    key: row => row.terms.taker,
    amount: row => row.received(),
    totals: after.accounts,
    totals_before: before.accounts,
    total: held => held.received,
  )

  given_adds_up and received_adds_up
}

fn trades_are_at_their_worth(before: State, after: State) -> Bool {
  after.trades.all_changes(before.trades, (_, _, row) => {
    new = row else return true
    Terms { giver, minutes, taker, to_minutes } = new.terms
    new.status is not :accepted or after.worth(giver.gate, minutes, taker.gate) == to_minutes
  })
}

// A trade that created water would break this, even if `worth` looked up the wrong gates.
spec fn trades_create_no_water(before: State, after: State) -> Bool {
  every id: Text {
    if after.trades.row(id) is some(row)
        and row.status is :accepted
        and before.trades.row(id) != row {
      after.is_covered(row.terms.giver.gate, row.given(), row.terms.taker.gate, row.received())
    }
  }
}
