// Openings that are filed by time, so that those near a span are found without reading the rest.
import ./schedule { Opening }
import ./span { Span }

// The `cuts` divide all of time into pieces, and an opening is filed in each one that it reaches.
pub type Timeline {
  cuts: List<Moment>,
  pieces: List<List<Opening>>,
  pub readonly all: ProofOnly<List<Opening>>,
}
  claim @cuts.is_sorted() and @pieces.size == @cuts.size + 1
  claim every piece in @pieces {
    every opening in piece { @all.has(opening) }
  }
  claim every opening in @all {
    every at in 0..@pieces.size {
      if reaches(@cuts, opening.span, at) { @pieces[at].has(opening) }
    }
  }

spec fn reaches(cuts: [Moment], span: Span, piece: Int) -> Bool {
  require 0 <= piece <= cuts.size

  (piece == 0 or cuts[piece - 1] <= span.until) and (piece == cuts.size or span.from < cuts[piece])
}

// An empty timeline, in which about `per_piece` of the `expected` openings start in each piece.
pub fn Timeline.new(expected: [Opening], per_piece: Int) -> Timeline {
  require per_piece > 0
  claim result.all.size == 0

  starts = expected.map(opening => opening.span.from).sorted()
  cuts = List.filled_by(starts.size / per_piece, at => starts[at * per_piece]).sorted()
  Timeline { pieces: List.filled(cuts.size + 1, List<Opening>()), cuts, all: proof_only([]) }
}

fn piece_at(cuts: [Moment], moment: Moment) -> Int {
  proved require cuts.is_sorted()
  claim 0 <= result <= cuts.size
    and every at in 0..cuts.size { (at < result) == (cuts[at] <= moment) }

  cuts.partition_point(cut => cut <= moment)
}

pub fn Timeline.add(edit self, opening: Opening) {
  claim @all == old @all + [opening]

  (first, last) = (piece_at(@cuts, opening.span.from), piece_at(@cuts, opening.span.until))
  for at in first..last + 1 { @pieces[at].push(opening) }
  @all = proof_only(@all + [opening])
}

// The openings that overlap `span`.
pub fn Timeline.during(self, span: Span) -> List<Opening> {
  claim every opening in result { @all.has(opening) }
  claim every opening in @all {
    if opening.span.overlaps(span) { result.has(opening) }
  }

  (first, last) = (piece_at(@cuts, span.from), piece_at(@cuts, span.until))
  var found = @pieces[first].filter(opening => opening.span.overlaps(span))
  for at in first + 1..last + 1 {
    invariant every opening in @all {
      if opening.span.overlaps(span) and (at > @cuts.size or opening.span.from < @cuts[at - 1]) {
        found.has(opening)
      }
    }

    // One that began earlier has been found already.
    began = @cuts[at - 1]
    found.append(
      @pieces[at].filter(opening => began <= opening.span.from and opening.span.overlaps(span))
    )
  }

  found
}
