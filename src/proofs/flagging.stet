// Why a record only has to judge the overruns at the times that it changes.
part of flagging

// A record only changes who's shorted at the moments that it changes its own turn.
proof fn shorts_as_before(
  before: State,
  after: State,
  id: Text,
  was: Turn,
  held: Turn,
  ids: (Text, Text),
  moment: Moment,
  now: Moment,
) {
  require before.turns.row(id) == was
    and after.turns.row(id) == held
    and held.account == was.account
  require every other: Text {
    other == id or after.turns.row(other) == before.turns.row(other)
  }

  require identical(after.canal(), before.canal())
    and identical(after.supply, before.supply)
    and ids.0 != id
  require if after.turns.row(ids.0) is some(cause) and cause.overran(moment) {
    was.is_due(moment) == held.is_due(moment) and was.draws(moment, now) == held.draws(moment, now)
  }

  claim turn_shorts(after, ids.0, ids.1, moment, now)
    == turn_shorts(before, ids.0, ids.1, moment, now)

  if was.draws(moment, now) == held.draws(moment, now) {
    prove after.open_gates(:drawn, moment, now) == before.open_gates(:drawn, moment, now)
  }
}
