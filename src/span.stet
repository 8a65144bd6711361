// A stretch of time. It includes `from` and not `until`, so one turn can start as another ends.
// It's empty unless `from` is before `until`.
pub data Span { from: Moment, until: Moment }

pub const end_of_time = Moment.epoch() + 1us * (1 << 59)

pub fn Span.covers(self, moment: Moment) -> Bool { @from <= moment < @until }

pub fn Span.is_empty(self) -> Bool { @until <= @from }

pub fn Span.contains(self, other: Span) -> Bool { @from <= other.from and other.until <= @until }

pub fn Span.intersection(self, other: Span) -> Span {
  Span { from: max(@from, other.from), until: min(@until, other.until) }
}

pub fn Span.overlaps(self, other: Span) -> Bool { not @intersection(other).is_empty() }

pub spec fn any_covers(spans: [Span], moment: Moment) -> Bool {
  any span in spans { span.from <= moment < span.until }
}

// The parts of this span that are before `other` and after it, leaving out any that's empty.
pub fn Span.outside(self, other: Span) -> List<Span> {
  claim every moment: Moment {
    any_covers(result, moment) == (@covers(moment) and not other.covers(moment))
  }

  earlier = Span { from: @from, until: min(@until, other.from) }
  later = Span { from: max(@from, other.until), until: @until }
  [earlier, later].filter(piece => not piece.is_empty())
}

// Cuts this span into pieces of at most `longest`, in order.
pub fn Span.pieces(self, longest: Duration) -> List<Span> {
  require longest > 0s
  claim every moment: Moment { any_covers(result, moment) == @covers(moment) }

  var pieces = List<Span>(), from = @from
  while from < @until {
    invariant @from <= from
    invariant every moment: Moment {
      any_covers(pieces, moment) == (@covers(moment) and moment < from)
    }

    pieces.push(Span { from, until: min(from + longest, @until) })
    from += longest
  }

  pieces
}
