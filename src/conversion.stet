// What minutes at one gate are worth at another. A minute is worth the water that has to enter the
// head to deliver the gate's draw, after the loss of each stretch on the way. The fractions grow
// with the canal's length, so they're kept exactly, in big integers.
import big { Integer }
import ./canal { Canal }
import ./units { Minutes, whole }

// Of every `sent` litres that leave the head for a stretch, `arrives` reach its gates.
spec fn arrives(network: Canal, at: Int) -> Int {
  require 0 <= at < network.stretches.size
  decreases at
  claim result > 0

  stretch = network.stretches[at]
  (10_000 - stretch.loss.units)
    * (if stretch.parent is some(parent) { arrives(network, parent) } else { 1 })
}

spec fn sent(network: Canal, at: Int) -> Int {
  require 0 <= at < network.stretches.size
  decreases at
  claim result > 0

  10_000 * (if network.stretches[at].parent is some(parent) { sent(network, parent) } else { 1 })
}

// Whether `to_minutes` at the gate `to` take no more water from the head than `minutes` at `from`.
// Each takes minutes × draw × sent / arrives, and this compares those without dividing.
pub spec fn is_covered(
  network: Canal,
  from: Size,
  minutes: Int,
  to: Size,
  to_minutes: Int,
) -> Bool {
  require from < network.gates.size and to < network.gates.size

  (giver, taker) = (network.gates[from], network.gates[to])
  to_minutes * (taker.draw.units * sent(network, taker.stretch) * arrives(network, giver.stretch))
    <= minutes * (giver.draw.units * sent(network, giver.stretch) * arrives(network, taker.stretch))
}

data Delivery { sent: Integer, arrives: Integer }

fn delivery_to(network: Canal, at: Size) -> Delivery {
  require at < network.stretches.size
  decreases at
  claim result.sent.value() == sent(network, at) and result.arrives.value() == arrives(network, at)

  stretch = network.stretches[at]
  above = if stretch.parent is some(parent) {
    // allow(deep-input): a canal has at most `max_stretches` stretches.
    delivery_to(network, parent)
  } else {
    Delivery { sent: Integer.from_int(1), arrives: Integer.from_int(1) }
  }

  Delivery {
    sent: above.sent.mul_int(whole),
    arrives: above.arrives.mul_int(whole - stretch.loss.units),
  }
}

// The whole minutes at the gate `to` that `minutes` at `from` are worth, or none if that's more
// than a trade can hold.
pub fn convert(network: Canal, from: Size, minutes: Minutes, to: Size) -> Minutes? {
  require from < network.gates.size and to < network.gates.size

  // A trade never creates water.
  claim if result is some(received) { is_covered(network, from, minutes, to, received) }

  // Nor does it lose a whole minute.
  claim if result is some(received) { not is_covered(network, from, minutes, to, received + 1) }
  claim if result is none { is_covered(network, from, minutes, to, 1_000_001) }

  (giver, taker) = (network.gates[from], network.gates[to])
  (to_giver, to_taker) = (delivery_to(network, giver.stretch), delivery_to(network, taker.stretch))
  given_rate = to_giver.sent.mul_int(giver.draw.units).mul(to_taker.arrives)
  taken_rate = to_taker.sent.mul_int(taker.draw.units).mul(to_giver.arrives)
  division = given_rate.mul_int(minutes).div_rem_floor(taken_rate)
    else panic("no draw is 0, and no loss is total")
  Minutes.of(try division.quotient.to_int())
}

// Minutes that are traded away and back again never come to more than there were.
pub proof fn round_trip_gains_nothing(network: Canal, a: Size, b: Size, minutes: Minutes) {
  require a < network.gates.size and b < network.gates.size
  claim if convert(network, a, minutes, b) is some(there)
      and convert(network, b, there, a) is some(back) {
    back <= minutes
  }
}
