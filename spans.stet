// Picks out runs of positions in a list, in space for the runs and not for the positions.

// The positions from `start` up to but not including `end`.
pub data Span { start: Int, end: Int }

pub fn Span.at(position: Size) -> Span { Span { start: position, end: position + 1 } }

// Returns the positions below `size` that none of the spans is over, in order. The spans may
// overlap, and be in any order.
pub fn gaps(take spans: List<Span>, size: Size) -> List<Span> {
  claim every at: Int {
    are_over(result, at) == (0 <= at < size and not are_over(old spans, at))
  }

  claim every gap in result { 0 <= gap.start < gap.end <= size }

  spans.sort_by_int(span => span.start)
  var found = List<Span>(), start = 0
  for done, span in spans {
    invariant start >= 0 and every gap in found { 0 <= gap.start < gap.end <= size }
    invariant every at: Int {
      are_over(found, at) == (0 <= at < min(start, size) and not are_over(spans, at))
    }

    invariant every earlier in spans[..done] { earlier.end <= start }

    end = min(span.start, size)
    if start < end { found.push(Span { start, end }) }
    start = max(start, max(span.start, span.end))
  }

  if start < size { found.push(Span { start, end: size }) }
  found
}

// Returns the positions below `size` that any of the spans is over, in spans that don't overlap.
pub fn merged(take spans: List<Span>, size: Size) -> List<Span> {
  claim every at: Int {
    are_over(result, at) == (0 <= at < size and are_over(old spans, at))
  }

  claim every run in result { 0 <= run.start < run.end <= size }

  gaps(gaps(spans, size), size)
}

pub spec fn are_over(spans: [Span], at: Int) -> Bool {
  any span in spans { span.start <= at < span.end }
}
