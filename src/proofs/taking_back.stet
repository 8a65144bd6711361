// Why the check before a record is taken back leaves its turn with room afterward.
part of taking_back

// Whenever the turn is due, the open gates are those that the check went by.
proof fn fit_leaves_room(before: State, after: State, id: Text, held: Turn, now: Moment) {
  require identical(after.canal(), before.canal()) and identical(after.supply, before.supply)
  require before.turns.row(id) == held and after.turns.row(id) == held.without_record()
  require after.turns.differs_only_at(before.turns, id)
  require fits_without_record(before, held, now)
  claim after.has_room_again(held, before, now)

  gate = before.canal().position_of(held.account.gate) else return
  prove every moment: Moment {
    if held.without_record().is_due(moment) {
      after.open_gates(:reserved, moment, now)
        == before.open_gates(:reserved, moment, now).with_item_at(gate, true)
    }
  }

  prove every moment: Moment {
    if held.without_record().is_due(moment) {
      after.due_gates(moment) == before.open_gates(:due, moment, now).with_item_at(gate, true)
    }
  }
}
