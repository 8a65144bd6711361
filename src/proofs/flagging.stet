// Why a record only has to judge the overruns at the times that it changes.
part of flagging

// A record only changes who's shorted at the moments that it changes its own turn.
proof fn shorts_as_before(
  was: State,
  state: State,
  id: Text,
  before: Turn,
  after: Turn,
  ids: (Text, Text),
  moment: Moment,
  now: Moment,
) {
  require was.turns.row(id) == before
    and state.turns.row(id) == after
    and after.account == before.account
  require every other: Text {
    other == id or state.turns.row(other) == was.turns.row(other)
  }

  require identical(state.canal(), was.canal())
    and identical(state.supply, was.supply)
    and ids.0 != id
  require if state.turns.row(ids.0) is some(cause) and cause.overran(moment) {
    before.is_due(moment) == after.is_due(moment)
      and before.draws(moment, now) == after.draws(moment, now)
  }

  claim turn_shorts(state, ids.0, ids.1, moment, now) == turn_shorts(was, ids.0, ids.1, moment, now)

  if before.draws(moment, now) == after.draws(moment, now) {
    prove state.open_gates(:drawn, moment, now) == was.open_gates(:drawn, moment, now)
  }
}
