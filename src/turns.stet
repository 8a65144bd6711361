// The table of turns, and how to find those that matter at some time.
import server/store
import ./account { AccountId }
import ./canal { GatePositions }
import ./schedule { Opening }
import ./span { Span }
import ./turn { Turn }

// The ids are in the order that the turns were booked.
pub type Turns = store.Table<Text, Turn, store.InMemory, TurnIndexes>

pub data TurnIndexes {
  account: store.Index<AccountId>,
  season_and_start: store.Index<(Text, Moment)>,
  length_and_start: store.Index<(Int, Moment)>,
  open_since: store.Index<Moment>,
}

// A span of class n lasts at most 4^n minutes, so it can only reach a moment if it starts at most
// that long before. One very long turn then doesn't make every search look far back.
const length_classes = 18

fn longest_of_class(class: Int) -> Duration { 1m * 4.pow(class) }

fn length_class(span: Span) -> Int {
  var class = 0
  while longest_of_class(class) < span.until - span.from { class += 1 }
  class
}

pub TurnIndexes is store.Indexes<Text, Turn> {
  fn add_keys(edit self, _id: Text, turn: Turn) {
    @account.add(turn.account)
    @season_and_start.add((turn.account.season, turn.start))
    @add_span(turn.due())
    if turn.ran() is some(ran) { @add_span(ran) }
    if turn.run is some(run) and run.closed is none { @open_since.add(run.opened) }
  }
}

fn TurnIndexes.add_span(edit self, span: Span) {
  if not span.is_empty() { @length_and_start.add((length_class(span), span.from)) }
}

// The turns whose gates count as open at some moment of `span`, by id.
pub fn during(turns: Turns, span: Span, now: Moment) -> Map<Text, Turn> {
  var found = Map<Text, Turn>()
  for row in turns.all_by(it => it.open_since) { found[row.key()] = row.value() }
  for class in 0..length_classes {
    earliest = span.from - longest_of_class(class)
    for row in turns
        .all_by(it => it.length_and_start)
        .from((class, earliest))
        .before((class, span.until)) {
      found[row.key()] = row.value()
    }
  }

  found.retain((_, turn) => turn.open_times(now).any(open_time => open_time.overlaps(span)))
  found
}

pub fn openings(found: Map<Text, Turn>, positions: GatePositions, now: Moment) -> List<Opening> {
  var all = List<Opening>()
  for _, turn in found {
    gate = positions.of(turn.account.gate)
    for span in turn.open_times(now) { all.push(Opening { gate, span }) }
  }

  all
}
