import ./canal { Gate, forked }
import ./schedule { Schedule }
import ./span { Span, hour }
import ./supply { Period }

type Hour = Int where 0 <= it <= 11
type Length = Int where 1 <= it <= 8
type Which = Int where 0 <= it <= 7
type Level = Int where 0 <= it <= 7

// Eight gates, with two of different sizes on each stretch.
fn crowded() -> Canal {
  gates = List.filled_by(8, at => Gate {
    name: "g{at}",
    stretch: at % 4,
    draw: if at < 4 { 9 } else { 2.5 },
  })

  Canal { ..forked, gates }
}

test "an opening would leave a flow short just when its booking would be refused" (
  levels: [Level; 4],
  wanted: [(Which, Hour, Length, Level); 40],
) {
  network = crowded()
  flows: [Flow; 8] = [0, 35, 50, 60, 70, 80, 90, 200]
  checks = List.filled_by(20, n => Check { at: hour(n), supply: flows[levels[n / 5]] })
  var plan = Schedule {
    supply: checks.map(check => Period {
      span: Span { from: check.at, until: check.at + 1h },
      flow: check.supply,
    }),
    openings: [],
  }

  openings = wanted.map(((gate, from, length, _)) => Opening {
    gate,
    span: Span { from: hour(from), until: hour(from + length) },
  })

  var book = Ledger(network, checks, openings)
  for at, opening in openings {
    is_refused = plan.admit(network, opening) is not none
    expect book.would_short(opening) == is_refused

    // Now and then, one is given its water although it doesn't fit.
    is_forced = is_refused and wanted[at].3 == 7
    if is_forced { plan.openings.push(opening) }
    if is_forced or not is_refused { book.add(opening) }
  }
}
