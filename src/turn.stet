// One farmer's turn at one gate, and what it costs them.
import ./account { AccountId }
import ./span { Span }

// A turn can last up to a week.
pub type TurnMinutes = Int where 1 <= it <= 10_080

pub type Reason = cancelled
pub data Withdrawal { at: Moment, reason: Reason }

pub data Turn {
  account: AccountId,
  start: Moment,
  minutes: TurnMinutes,
  withdrawal: Withdrawal? = none,
}

pub type Status = booked | cancelled

pub fn Turn.status(self) -> Status {
  if @withdrawal is none { :booked } else { :cancelled }
}

pub fn Turn.booked(self) -> Span { Span { from: @start, until: @start + 1m * @minutes } }

// The time for which the turn has a right to water: what was booked, until it was withdrawn.
pub fn Turn.due(self) -> Span {
  var span = @booked()
  if @withdrawal is some(withdrawal) { span.until = min(span.until, withdrawal.at) }
  span
}

pub fn Turn.charge(self) -> Int {
  if @withdrawal is none { @minutes } else { 0 }
}
