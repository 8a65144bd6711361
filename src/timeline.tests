import ./span { hours }

type Hour = Int where 0 <= it <= 9
type PerPiece = Int where 1 <= it <= 3

test "a span finds each opening that overlaps it once, however time is cut up" (
  times: List<(Hour, Hour)>,
  per_piece: PerPiece,
  from: Hour,
  until: Hour,
) {
  openings =
    List.filled_by(times.size, at => Opening { gate: at, span: hours(times[at].0, times[at].1) })
  var timeline = Timeline(openings, per_piece)
  for opening in openings { timeline.add(opening) }
  expect timeline.during(hours(from, until)).sorted_by(opening => opening.gate)
    == openings.filter(opening => opening.span.overlaps(hours(from, until)))
}
