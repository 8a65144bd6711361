// Which clock judges the time of an opening or a closing. A request may wait in line for minutes,
// so it has two: the server's clock when it's received, and the store's when it's carried out,
// which is `now`.
//
// A request that gives a time is judged wholly by the store's clock. One that gives none is both
// saved and judged as of when it was received.
import error

pub type RecordTime = given(Moment) | received(Moment)

// This reads the server's clock, so call it before the request waits in line.
pub fn RecordTime.new(at: Moment?) -> RecordTime {
  if at is some(moment) { :given(moment) } else { :received(Clock.now()) }
}

// The time to save in the record.
pub fn RecordTime.to_save(self, now: Moment) -> Moment {
  claim if succeeds { result <= now }

  match self {
    :given(moment) => past_time(moment, now)
    :received(moment) => by_store_clock(moment, now)
  }
}

// When the request counts as made, which decides whether it came before its turn's start.
pub fn RecordTime.made_at(self, now: Moment) -> Moment {
  claim result <= now

  match self {
    :given(_) => now
    :received(moment) => by_store_clock(moment, now)
  }
}

// The store rounds `now` down to a millisecond, so a caller with a finer clock can honestly give a
// time just after it. That's saved as `now`, so that it isn't after the next record's default time.
fn past_time(given: Moment, now: Moment) -> Moment {
  if given >= now + 1ms {
    fail error.conflict("That time hasn't come yet.", code: "in_the_future")
  }

  min(given, now)
}

// The store's time is in whole milliseconds, and stands still if the clock is set back a little.
// Going by that too keeps a closing from coming before its opening.
fn by_store_clock(received: Moment, now: Moment) -> Moment {
  if Clock.now() < now { now } else { min(received.round_down(1ms), now) }
}
