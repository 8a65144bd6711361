// The handover that the scenes about flags begin with. There's water for any two of the gates a, b
// and c, but not for all three.
import ./scene {
  Village, allot_minutes, booked, manager, set_clock, shorted_at, straight_canal, with_village_at,
  write_up,
}

// The turn `a` is booked from 07:00 to 08:00, and `b` and `c` for the hour after that.
pub data Handover { village: Village, a: Text, b: Text, c: Text }

// It's 10:00, and nothing has been recorded.
pub fn with_handover(gate_of_c: Str, scene: fn(Handover)) {
  with_village_at("05:00", village => {
    expect allot_minutes("c", gate_of_c, 120).status() == 200
    (a, b) = (village.book("a", "07:00", 60), village.book("b", "08:00", 60))
    c = booked(village.farmers["c"], gate_of_c, "08:00", 60)
    set_clock("10:00")
    scene(Handover { village, a, b, c })
  })
}

// The same, once `a` is recorded as closing half an hour late while each gate drew this much.
pub fn with_late_closing(draw: Int, scene: fn(Handover)) {
  with_handover("c", day => {
    draws_become(draw)
    write_up(day.village.keeper, day.a, "07:00", "08:30")
    scene(day)
  })
}

pub fn draws_become(draw: Int) {
  layout = straight_canal(10).replace(`"draw": 40`, "\"draw\": {draw}")
  expect manager().put("/canal", layout).status() == 200
}

// When `b` and `c` were shorted, as in "08:00/08:00".
pub fn Handover.flags(self) -> Text { "{shorted_at(@b).join(" ")}/{shorted_at(@c).join(" ")}" }
