// Why the flags don't depend on the order of the records.
part of right_flags

// Records keep the flags right, and only one flag is right for the same turns, canal and supply,
// at any time after the closing. So the order in which the records came can't matter.
pub proof fn same_records_give_same_flag(
  one: State,
  two: State,
  ids: (Text, Text),
  flag: Moment?,
  now: Moment,
  later: Moment,
) {
  require identical(one.canal(), two.canal()) and identical(one.supply, two.supply)
  require every id: Text { one.turns.row(id) == two.turns.row(id) }
  require now <= later and if one.turns.row(ids.0)?.run?.closed is some(closed) { closed <= now }
  require is_right(one, ids.0, ids.1, flag, now)
  claim every other: Moment? { is_right(two, ids.0, ids.1, other, later) == (other == flag) }

  prove every moment: Moment {
    if moment < now {
      one.open_gates(:drawn, moment, now) == two.open_gates(:drawn, moment, later)
    }
  }
}
