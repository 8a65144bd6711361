import ./span { minute, minutes }
import ./turn { Run, Withdrawal }

test "windows may touch, may just hold the turn, and may span exactly a week" {
  expect fault_in([minutes(0, 60), minutes(60, 120), minutes(10_020, 10_080)], 60) is none
  expect fault_in([minutes(-10_080, 0)], 10_080) is none
}

test "windows that are short, backward, overlapping, out of order or too far apart are refused" {
  expect fault_in([minutes(0, 60), minutes(100, 159)], 60) is not none
  expect fault_in([minutes(120, 0)], 60) is not none
  expect fault_in([minutes(0, 60), minutes(59, 120)], 60) is not none
  expect fault_in([minutes(100, 160), minutes(0, 60)], 60) is not none
  expect fault_in([minutes(0, 60), minutes(10_021, 10_081)], 60) is not none
}

test "a window begins and ends on whole minutes" {
  expect fault_in([Span { from: minute(0) + 1us, until: minute(120) }], 60) is not none
  expect fault_in([Span { from: minute(-120), until: minute(0) - 30s }], 60) is not none
}

const anns = AccountId { season: "dry", farmer: "ann", gate: "top" }
const ordered = Order { account: anns, minutes: 60, windows: [minutes(0, 60), minutes(120, 240)] }
const booked = Turn { account: anns, start: minute(120), minutes: 60 }
const gave_way = Turn { ..booked, withdrawal: Withdrawal { at: minute(0), reason: :gave_way } }
const cancelled = Turn { ..booked, withdrawal: Withdrawal { at: minute(0), reason: :cancelled } }
const run = Run { opened: minute(120), closed: none, draw: 30, recorded_by: "kim" }

test "an order without a turn waits until its last start has passed" {
  turns = [gave_way, gave_way][..each(0..3)]
  expect ordered.status(turns, minute(180)) is :waiting
  expect ordered.status(turns, minute(180) + 1us) is :expired
}

test "a turn that stands, or any that has a record, keeps an order placed for good" {
  now = each(minute(0), minute(999))
  expect ordered.status([gave_way, booked], now) is :placed
  expect ordered.status([Turn { ..gave_way, run }, gave_way], now) is :placed
}

test "a cancelled order stays cancelled, even if a turn of it is then recorded" {
  (now, record) = (each(minute(0), minute(999)), each(none, some(run)))
  expect ordered.status([gave_way, Turn { ..cancelled, run: record }], now) is :cancelled
  expect Order { ..ordered, is_cancelled: true }.status([Turn { ..gave_way, run: record }], now)
    is :cancelled
}
