// A farmer's wish for a turn at any time within some windows.
import error
import server/store
import ./account { AccountId }
import ./span { Span }
import ./turn { Turn, TurnMinutes }

pub type Windows = List<Span> where 1 <= it.size <= 14

// `is_cancelled` is only for an order that was cancelled while it waited. The rest of its status
// follows from its turns and the time.
pub data Order {
  account: AccountId,
  minutes: TurnMinutes,
  windows: Windows,
  is_cancelled: Bool = false,
}
  where every later in 0..windows.size {
    every earlier in 0..later { windows[earlier].until <= windows[later].from }
  }

// From the start of the first window to the end of the last.
pub fn extent(windows: Windows) -> Span {
  Span { from: windows[0].from, until: windows[windows.size - 1].until }
}

fn is_whole_minute(moment: Moment) -> Bool { moment.round_down(1m) == moment }

// What's wrong with these windows, if anything.
pub fn fault_in(windows: Windows, minutes: TurnMinutes) -> error.Sentence? {
  for at, window in windows {
    if not (is_whole_minute(window.from) and is_whole_minute(window.until)) {
      return "A window must begin and end on whole minutes."
    }

    if window.until - window.from < 1m * minutes { return "Each window must hold the turn." }
    if at > 0 and window.from < windows[at - 1].until {
      return "The windows must be in order, and not overlap."
    }
  }

  Span { from, until } = extent(windows)
  if until - from > 168h { "The windows can span a week at most." } else { none }
}

// Whether some window could still hold a turn that hasn't started.
pub fn has_room(windows: [Span], minutes: TurnMinutes, now: Moment) -> Bool {
  windows.any(window => now + 1m * minutes <= window.until)
}

pub type Status = placed | waiting | cancelled | expired

// `turns` is all that the order has had.
pub fn Order.status(self, turns: [Turn], now: Moment) -> Status {
  if @is_cancelled or turns.any(held => held.withdrawal?.reason is some(:cancelled)) {
    return :cancelled
  }

  // A turn that gave way has another status once it has a record.
  if turns.any(held => held.status() is not :gave_way) { return :placed }
  if has_room(@windows, @minutes, now) { :waiting } else { :expired }
}

// The ids are in the order that the orders were made.
pub type Orders = store.Table<Text, Order, store.InMemory, OrderIndexes>

pub data OrderIndexes {
  account: store.Index<AccountId>,
  season: store.Index<Text>,
  season_and_farmer: store.Index<(Text, Text)>,
}

pub OrderIndexes is store.Indexes<Text, Order> {
  fn add_keys(edit self, _id: Text, row: Order) {
    @account.add(row.account)
    @season.add(row.account.season)
    @season_and_farmer.add((row.account.season, row.account.farmer))
  }
}
