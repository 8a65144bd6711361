import json { Json }

// A stretch of time. It includes `from` and not `until`, so one turn can start as another ends.
// It's empty unless `from` is before `until`.
pub data Span is Json { from: Moment, until: Moment }

pub const end_of_time = Moment.epoch() + 1us * (1 << 59)

pub spec fn is_on_a_minute(moment: Moment) -> Bool { moment.micros() % 60_000_000 == 0 }

pub fn Span.covers(self, moment: Moment) -> Bool { @from <= moment < @until }

pub fn Span.is_empty(self) -> Bool { @until <= @from }

pub fn Span.contains(self, other: Span) -> Bool { @from <= other.from and other.until <= @until }

pub fn Span.intersection(self, other: Span) -> Span {
  Span { from: max(@from, other.from), until: min(@until, other.until) }
}

pub fn Span.overlaps(self, other: Span) -> Bool { not @intersection(other).is_empty() }

pub spec fn any_covers(spans: [Span], moment: Moment) -> Bool {
  any span in spans { span.from <= moment < span.until }
}

// The parts of this span that are before `other` and after it, leaving out any that's empty.
pub fn Span.outside(self, other: Span) -> List<Span> {
  claim every moment: Moment {
    any_covers(result, moment) == (@covers(moment) and not other.covers(moment))
  }

  earlier = Span { from: @from, until: min(@until, other.from) }
  later = Span { from: max(@from, other.until), until: @until }
  [earlier, later].filter(piece => not piece.is_empty())
}

// Cuts this span into pieces of at most `longest`, in order.
pub fn Span.pieces(self, longest: Duration) -> List<Span> {
  require longest > 0s
  claim every moment: Moment { any_covers(result, moment) == @covers(moment) }

  var pieces = List<Span>(), from = @from
  while from < @until {
    invariant @from <= from
    invariant every moment: Moment {
      any_covers(pieces, moment) == (@covers(moment) and moment < from)
    }

    pieces.push(Span { from, until: min(from + longest, @until) })
    from += longest
  }

  pieces
}

// Adds a span's time to `spans`, by making the last one longer if it can.
pub fn add(edit spans: List<Span>, next: Span) {
  claim every moment: Moment {
    any_covers(spans, moment) == (any_covers(old spans, moment) or next.covers(moment))
  }

  if edit spans.last() is some(last) and last.from <= next.from <= last.until {
    last.until = max(last.until, next.until)
  } else {
    spans.push(next)
  }
}

// The same times, with each moment in only one span.
pub fn union(spans: [Span]) -> List<Span> {
  claim every moment: Moment { any_covers(result, moment) == any_covers(spans, moment) }

  in_order = spans.sorted_by(span => span.from)
  var joined = List<Span>()
  for done, span in in_order {
    invariant every moment: Moment {
      any_covers(joined, moment) == any_covers(in_order[..done], moment)
    }

    add(edit joined, span)
  }

  joined
}

// The times that are in both of these sets of times.
pub fn shared(ones: [Span], others: [Span]) -> List<Span> {
  claim every moment: Moment {
    any_covers(result, moment) == (any_covers(ones, moment) and any_covers(others, moment))
  }

  joined = union(others)
  union(ones).flat_map(one => joined.map(other => one.intersection(other)))
}

// The first moment that's in both of these sets of times.
pub fn first_shared(ones: [Span], others: [Span]) -> Moment? {
  claim if result is some(first) { any_covers(ones, first) and any_covers(others, first) }
  claim every moment: Moment {
    if any_covers(ones, moment) and any_covers(others, moment) {
      result is some(first) and first <= moment
    }
  }

  var first: Moment? = none
  for one in ones {
    for other in others {
      from = max(one.from, other.from)
      if one.overlaps(other) { first = min(first else from, from) }
    }
  }

  first
}
