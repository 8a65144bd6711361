// How the routes show a turn, and say why one doesn't fit.
import error
import json { Json }
import server/http { Response }
import ./account { AccountId }
import ./canal { Canal }
import ./fitting { Clash }
import ./state { State }
import ./turn { Status, Turn }
import ./units { Flow, Litres }

// The other turn, and the first moment at which one shorted the other.
pub data FlagReply { turn: Text, at: Moment }

pub data TurnReply is Json {
  id: Text,
  season: Text,
  farmer: Text,
  gate: Text,
  start: Moment,
  end: Moment,
  minutes: Int,
  status: Status,
  opened: Moment?,
  closed: Moment?,
  recorded_by: Text?,
  charged: Int,
  shorted: List<FlagReply>,
  shorted_by: List<FlagReply>,
}

pub fn describe(state: State, id: Str, held: Turn) -> TurnReply {
  AccountId { season, farmer, gate } = held.account
  TurnReply {
    id,
    season,
    farmer,
    gate,
    start: held.start,
    end: held.booked().until,
    minutes: held.minutes,
    status: held.status(),
    opened: held.run?.opened,
    closed: held.run?.closed,
    recorded_by: held.run?.recorded_by,
    charged: held.charge(),
    shorted: state.flags.all()
      .under(id)
      .to_list()
      .map(((ids, at)) => FlagReply { turn: ids.1, at }),
    shorted_by: state.flags
      .all_with_key(it => it.shorted, id)
      .to_list()
      .map(((ids, at)) => FlagReply { turn: ids.0, at }),
  }
}

pub fn find_turn(state: State, id: Str) -> TurnReply {
  describe(state, id, error.found(state.turns.get(id)))
}

data ShortageReply is Json {
  error: Text = "below_minimum_flow",
  message: Text,
  stretch: Text,
  at: Moment,
  flow: Litres,
  minimum_flow: Flow,
}

pub fn refuse_for(clash: Clash, network: Canal) -> Response {
  :short(shortage) = clash else fail error.conflict(
    "Another turn has that gate for some of that time.",
    code: "gate_taken",
  )
  stretch = network.stretches[shortage.stretch]
  flow = Litres.units(shortage.flow)
  message = "At {shortage.at}, the flow in {stretch.name} would be {flow} L/s, and its minimum is {stretch.minimum}."
  reply = ShortageReply {
    message,
    stretch: stretch.name,
    at: shortage.at,
    flow,
    minimum_flow: stretch.minimum,
  }

  http.json(409, json.encode(reply))
}
