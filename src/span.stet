// A range of times, for claims to speak of. It includes both of its ends.

pub spec data Span { start: Int, end: Int }

pub spec fn no_times() -> Span { Span { start: 0, end: -1 } }

pub spec fn Span.is_empty(self) -> Bool { @end < @start }

pub spec fn Span.has(self, time: Int) -> Bool { @start <= time <= @end }

pub spec fn Span.contains(self, other: Span) -> Bool { @start <= other.start and other.end <= @end }

pub spec fn Span.overlaps(self, other: Span) -> Bool {
  @start <= other.end and other.start <= @end and not @is_empty() and not other.is_empty()
}

pub spec fn Span.overlap(self, other: Span) -> Span {
  Span { start: max(@start, other.start), end: min(@end, other.end) }
}

// The two halves of a span that's cut just after `fence`.
pub spec fn Span.up_to(self, fence: Int) -> Span { Span { start: @start, end: fence } }
pub spec fn Span.past(self, fence: Int) -> Span { Span { start: fence + 1, end: @end } }

// The span once the cut just after `from` has moved to just after `to`.
pub spec fn Span.moved(self, from: Int, to: Int) -> Span {
  Span {
    start: if @start == from + 1 { to + 1 } else { @start },
    end: if @end == from { to } else { @end },
  }
}

// No two spans overlap. An empty one ends just before it starts, so moving a cut keeps it empty.
pub spec fn are_apart(spans: [Span]) -> Bool {
  (every a in 0..spans.size { spans[a].start <= spans[a].end + 1 }) and every a in 0..spans.size {
    every b in 0..spans.size { a == b or not spans[a].overlaps(spans[b]) }
  }
}
