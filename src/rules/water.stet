// The rules on water: a new turn has it, and a turn only gives way for lack of it.
part of state

// Whether a new turn has its gate to itself, and leaves every flow at or below it at its minimum.
pub spec fn State.has_water_for(self, new: Turn, before: State, now: Moment) -> Bool {
  network = @canal()
  gate = network.position_of(new.account.gate) else return false
  every moment: Moment {
    if new.is_due(moment) {
      not turns.open_gates(before.turns, network, :reserved, moment, now)[gate]
        and not network.is_short_below(
          @supply.at(moment),
          @open_gates(:reserved, moment, now),
          gate,
        )
    }
  }
}

// Nobody is left short who wasn't before, on any branch and at any time.
pub spec fn State.has_no_new_shortage(self, before: State, now: Moment) -> Bool {
  every moment: Moment {
    every stretch in 0..@canal().stretches.size {
      if @is_short(stretch, moment, now) {
        stretch < before.canal().stretches.size and before.is_short(stretch, moment, now)
      }
    }
  }
}

pub spec fn new_turns_have_water(before: State, after: State, now: Moment) -> Bool {
  every id: Text {
    if before.turns.row(id) is none and after.turns.row(id) is some(new) {
      after.has_water_for(new, before, now) and after.has_no_new_shortage(before, now)
    }
  }
}

// `has_water_for` only compares a new turn with the old ones, and a placing adds many at once.
pub spec fn new_turns_share_no_gate(before: State, after: State) -> Bool {
  every id: Text {
    every other_id: Text {
      if id != other_id
          and before.turns.row(id) is none
          and before.turns.row(other_id) is none
          and after.turns.row(id) is some(new)
          and after.turns.row(other_id) is some(other)
          and new.account.gate == other.account.gate {
        every moment: Moment { not (new.is_due(moment) and other.is_due(moment)) }
      }
    }
  }
}

spec fn turns_made_way(before: State, after: State, now: Moment) -> Bool {
  every moment: Moment {
    if now <= moment
        and (not identical(after.canal(), before.canal())
          or after.supply.at(moment) != before.supply.at(moment)) {
      every id: Text {
        if after.turns.row(id) is some(held) and held.status() is :booked and now < held.start {
          not after.lacks_water(held, moment)
        }
      }
    }
  }
}

// Whether a turn would leave a flow short at this moment, with no gates open but its own, those of
// the turns that can't give way, and those of the earlier bookings that are kept.
pub spec fn State.is_one_too_many(self, id: Text, moment: Moment, now: Moment) -> Bool {
  held = @turns.row(id) else return false
  gate = @canal().position_of(held.account.gate) else return false
  held.start <= moment < held.start + 1m * held.minutes
    and @canal().is_short_below(
      @supply.at(moment),
      @gates_ahead_of(id, moment, now).with_item_at(gate, true),
      gate,
    )
}

pub spec fn State.gates_ahead_of(self, id: Text, moment: Moment, now: Moment) -> [Bool] {
  claim result.size == @canal().gates.size

  range_list(0, @canal().gates.size).map(gate => any other_id: Text {
    @turns.row(other_id) is some(other)
      and @canal().is_gate(other.account.gate, gate)
      and other.is_due(moment)
      and (other_id < id or other.start <= now or other.status() is not :booked)
  })
}

// Nobody loses a turn for nothing, to a later booking or to a gate that's overdue.
spec fn turns_had_to_give_way(before: State, after: State, now: Moment) -> Bool {
  every id: Text {
    if after.turns.row(id)?.withdrawal is some(withdrawal)
        and withdrawal.reason is :gave_way
        and before.turns.row(id)?.withdrawal is none {
      any moment: Moment { now <= moment and after.is_one_too_many(id, moment, now) }
    }
  }
}
