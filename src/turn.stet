// One farmer's turn at one gate, and what it costs them.
import ./account { AccountId }
import ./canal { Draw }
import ./span { Span, any_covers }

// A turn can last up to a week.
pub type TurnMinutes = Int where 1 <= it <= 10_080

pub type Reason = cancelled | gave_way
pub data Withdrawal { at: Moment, reason: Reason }

// When the gate was really open. `draw` is what it drew then, since the canal may change later.
pub data Run { opened: Moment, closed: Moment?, draw: Draw, recorded_by: Text }
  where if closed is some(moment) { opened <= moment }

pub spec fn Run.was_open(self, moment: Moment) -> Bool {
  @opened <= moment and if @closed is some(closed) { moment < closed }
}

// A gate that hasn't closed stays open, whatever the clock says.
pub fn Run.overlaps(self, other: Run) -> Bool {
  later_opening = max(@opened, other.opened)
  not (@has_closed_by(later_opening) or other.has_closed_by(later_opening))
}

fn Run.has_closed_by(self, moment: Moment) -> Bool { @closed is some(closed) and closed <= moment }

// A turn may have both a withdrawal and a run, if its gate was opened all the same.
pub data Turn {
  account: AccountId,
  start: Moment,
  minutes: TurnMinutes,
  withdrawal: Withdrawal? = none,
  run: Run? = none,
  order: Text? = none,  // the id of the order that it was placed for
}

pub type Status = booked | cancelled | gave_way | open | closed

pub fn Turn.status(self) -> Status {
  if @run is some(run) {
    return if run.closed is none { :open } else { :closed }
  }

  match @withdrawal?.reason {
    none => :booked
    some(:cancelled) => :cancelled
    some(:gave_way) => :gave_way
  }
}

// Only a turn that's waiting can give way. Once its start has come, its gate may be open, whether
// or not that's recorded yet.
pub fn Turn.is_waiting(self, now: Moment) -> Bool { @status() is :booked and now < @start }

// A turn has a right to water for the time that was booked, until it's withdrawn or its gate
// closes. This and the next two are what the claims about bookings and flags mean by a turn's
// times.
pub spec fn Turn.is_due(self, moment: Moment) -> Bool {
  @start <= moment < @start + 1m * @minutes
    and not (@withdrawal is some(withdrawal) and withdrawal.at <= moment)
    and not (@run is some(run) and run.closed is some(closed) and closed <= moment)
}

// Whether its gate was open outside its turn, which is only settled once the gate has closed.
pub spec fn Turn.overran(self, moment: Moment) -> Bool {
  @run is some(run)
    and run.closed is some(closed)
    and run.opened <= moment < closed
    and not @is_due(moment)
}

// Whether its gate and its water are taken at `moment`, from what's known `now`. A gate that's open
// in its turn is expected to close on time, and any other to stay open for an hour.
pub spec fn Turn.reserves(self, moment: Moment, now: Moment) -> Bool {
  if @is_due(moment) { return true }
  run = @run else return false
  if run.closed is some(closed) { return run.opened <= moment < closed }
  run.opened <= moment and if @is_due(now) { moment <= now } else { moment < now + 1h }
}

// Whether it counts as drawing water at `moment`. It draws nothing before a recorded opening. With
// no record, nobody knows that its gate stayed shut.
pub spec fn Turn.draws(self, moment: Moment, now: Moment) -> Bool {
  @reserves(moment, now) and not (@run is some(run) and moment < run.opened)
}

// When a gate counts as open. Bookings go by what's reserved, and flows and flags by what's drawn.
// A turn that's waiting only has to fit beside what's due.
pub type Basis = reserved | drawn | due

pub spec fn Turn.is_open(self, basis: Basis, moment: Moment, now: Moment) -> Bool {
  match basis {
    :reserved => @reserves(moment, now)
    :drawn => @draws(moment, now)
    :due => @is_due(moment)
  }
}

pub fn Turn.booked(self) -> Span { Span { from: @start, until: @start + 1m * @minutes } }

// The time for which the turn has a right to water.
pub fn Turn.due(self) -> Span {
  claim every moment: Moment { result.covers(moment) == @is_due(moment) }

  var span = @booked()
  if @withdrawal is some(withdrawal) { span.until = min(span.until, withdrawal.at) }
  if @ran() is some(ran) { span.until = min(span.until, ran.until) }
  span
}

// The part of that time in which it draws water, which leaves out any wait for a late opening.
pub fn Turn.served(self) -> Span {
  var span = @due()
  if @run is some(run) { span.from = max(span.from, run.opened) }
  span
}

pub fn Turn.without_record(self) -> Turn { Turn { ..self, run: none } }

// The time to come that its closing freed, and that it would have again without its record.
pub fn Turn.freed(self, now: Moment) -> Span {
  claim every moment: Moment {
    result.covers(moment)
      == (now <= moment and @without_record().is_due(moment) and not @is_due(moment))
  }

  whole = @without_record().due()
  Span { ..whole, from: max(whole.from, max(now, @due().until)) }
}

// The time for which the gate was open, once it has closed.
pub fn Turn.ran(self) -> Span? {
  run = try @run
  Span { from: run.opened, until: try run.closed }
}

// The times for which the gate was open outside its turn, once it has closed.
pub fn Turn.overruns(self) -> List<Span> {
  claim every moment: Moment { any_covers(result, moment) == @overran(moment) }

  @ran()?.outside(@due()) else []
}

// Nobody knows when a gate that's open outside its turn will close, so bookings allow it this long.
pub const overrun_allowance = 1h

// The times at which the gate counts as open: in its turn, and when it really is.
pub fn Turn.open_times(self, basis: Basis, now: Moment) -> List<Span> {
  claim every moment: Moment { any_covers(result, moment) == @is_open(basis, moment, now) }

  // No turn is said to draw water while its record shows its gate shut.
  claim if basis is :drawn and @run is some(run) {
    every moment: Moment {
      if any_covers(result, moment) { run.was_open(moment) }
    }
  }

  var spans: List<Span> = [if basis is :drawn { @served() } else { @due() }]
  if basis is not :due and @run is some(run) {
    expected_closing = if @due().covers(now) { @due().until } else { now + overrun_allowance }
    spans.push(Span { from: run.opened, until: run.closed else expected_closing })
  }

  spans.filter(span => not span.is_empty())
}

const micros_per_minute = 60_000_000

// Until the gate has closed, the booked minutes are held.
pub fn Turn.charge(self) -> Int {
  // A closed turn costs every minute that its gate began, and no more.
  claim if @run is some(run) and run.closed is some(closed) {
    (result - 1) * 60_000_000 < closed.micros() - run.opened.micros() <= result * 60_000_000
  }

  claim if @run is none and @withdrawal is not none { result == 0 }
  claim if @status() is :booked or @status() is :open { result == @minutes }
  claim result >= 0

  if @ran() is some(ran) {
    return (ran.until.micros() - ran.from.micros()).ceil_div(micros_per_minute)
  }

  if @run is none and @withdrawal is not none { 0 } else { @minutes }
}
