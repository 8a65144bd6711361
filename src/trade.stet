// One farmer's offer of minutes to another. Nothing moves until it's accepted.
import server/store
import ./account { AccountId }
import ./units { Minutes }

// The giver gives up `minutes` at their gate, and the taker gets `to_minutes` at theirs.
pub data Terms { giver: AccountId, minutes: Minutes, taker: AccountId, to_minutes: Minutes }

pub type Status = offered | accepted | declined | withdrawn

pub data Trade { terms: Terms, offered_at: Moment, status: Status = :offered }

pub fn Trade.given(self) -> Int {
  if @status is :accepted { @terms.minutes } else { 0 }
}

pub fn Trade.received(self) -> Int {
  if @status is :accepted { @terms.to_minutes } else { 0 }
}

pub fn Trade.has_party(self, farmer: Str) -> Bool {
  farmer == @terms.giver.farmer or farmer == @terms.taker.farmer
}

// The only farmer who can bring the trade to this status.
pub fn Trade.decider(self, status: Status) -> Str {
  match status {
    :offered | :withdrawn => @terms.giver.farmer
    :accepted | :declined => @terms.taker.farmer
  }
}

pub type Trades = store.Table<Text, Trade, store.InMemory, TradeIndexes>

pub data TradeIndexes {
  giver: store.Index<AccountId>,
  season: store.Index<Text>,
  season_and_party: store.Index<(Text, Text)>,
  open_offer_by: store.Index<Text>,
}

pub TradeIndexes is store.Indexes<Text, Trade> {
  fn add_keys(edit self, _id: Text, row: Trade) {
    Terms { giver, taker, .. } = row.terms
    @giver.add(giver)
    @season.add(giver.season)
    if row.status is :offered { @open_offer_by.add(giver.farmer) }
    @season_and_party.add((giver.season, giver.farmer))
    if taker.farmer != giver.farmer { @season_and_party.add((giver.season, taker.farmer)) }
  }
}
