// Who may do what.
import error
import server/http { SignedIn }
import server/saved_state { Tx }

// `rank` is the number that the server library knows a role by.
pub table Role | rank: Int {
  farmer       | 1
  gatekeeper   | 2
  manager      | 3
}

// The manager signs in with a token from the settings, and has no row among the people.
pub const manager_id = "manager"

pub type Action = manage | farm | cancel | record

table may(role: Role, action: Action) -> Bool {
  :manager                | :manage => true
  :farmer                 | :farm   => true
  :farmer or :manager     | :cancel => true
  :gatekeeper or :manager | :record => true
  _                       | _       => false
}

// Each change begins with this, so that a proof of the rules knows who it's for.
pub fn permit(tx: Tx, action: Action) {
  if not Role.all.any(role => role.rank == tx.role and may(role, action)) {
    fail error.forbidden("Your role can't do that.", code: "not_allowed")
  }
}

// Everyone else sees only their own balances, trades and orders.
pub fn sees_every_account(caller: SignedIn<Text>) -> Bool { caller.role == Role.manager.rank }

pub fn is_manager(tx: Tx) -> Bool { tx.role == Role.manager.rank }

pub fn is_farmer(tx: Tx) -> Bool { tx.role == Role.farmer.rank }

pub fn is_staff(tx: Tx) -> Bool { is_manager(tx) or tx.role == Role.gatekeeper.rank }
