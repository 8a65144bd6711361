// One farmer's turn at one gate, and what it costs them.
import ./account { AccountId }
import ./span { Span }

// A turn can last up to a week.
pub type TurnMinutes = Int where 1 <= it <= 10_080

pub data Turn { account: AccountId, start: Moment, minutes: TurnMinutes }

pub fn Turn.booked(self) -> Span { Span { from: @start, until: @start + 1m * @minutes } }

pub fn Turn.charge(self) -> Int { @minutes }
