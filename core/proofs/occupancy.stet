// How an Occupancy's sets and spans agree, and the lemmas about them.

part of occupancy

spec fn is_covered(spans: [ClosedSpan], at: Int) -> Bool {
  opaque

  any span in spans { span.start <= at < span.start + span.pages }
}

spec fn is_listed(spans: [ClosedSpan], start: Int, end: Int) -> Bool {
  opaque

  any span in spans { span.start == start and span.start + span.pages == end }
}

spec fn is_covered_by_protected(spans: [ClosedSpan], at: Int) -> Bool {
  opaque

  any span in spans {
    span.is_protected and span.start <= at < span.start + span.pages
  }
}

spec fn are_alike(spans: [ClosedSpan], others: [ClosedSpan]) -> Bool {
  (every at: Int { is_covered(spans, at) == is_covered(others, at) })
    and (every at: Int {
      is_covered_by_protected(spans, at) == is_covered_by_protected(others, at)
    })
    and every start: Int {
      every end: Int {
        is_listed(spans, start, end) == is_listed(others, start, end)
      }
    }
}

spec fn are_apart(free: BitTree, loose: BitTree, fixed: BitTree, spans: [ClosedSpan]) -> Bool {
  every at in 0..free.size {
    not (loose.contains(at) and fixed.contains(at))
      and free.contains(at)
        == not (loose.contains(at) or fixed.contains(at) or is_covered(spans, at))
  }
}

spec fn are_in_order(spans: [ClosedSpan], layout: Layout) -> Bool {
  opaque

  every i, span in spans {
    layout.reserve_start
        <= span.start
        < span.start + span.pages
        <= layout.reserve_start + layout.reserve_pages
      and every j in 0..i { spans[j].start + spans[j].pages <= span.start }
  }
}

spec fn are_marked(spans: [ClosedSpan], closed: BitTree) -> Bool {
  opaque

  every at: Int { closed.contains(at) == is_covered(spans, at) }
}

spec fn are_counted(spans: [ClosedSpan], loose: BitTree, fixed: BitTree) -> Bool {
  opaque

  every span in spans {
    span.borrowers
      == loose.count(span.start, span.start + span.pages)
        + fixed.count(span.start, span.start + span.pages)
  }
}

pub proof fn only_the_reserve_is_closed(occupancy: Occupancy, at: Int) {
  about occupancy.is_closed(at)

  claim if occupancy.is_closed(at) { occupancy.layout.reserves(at) }
}

pub proof fn span_starts_closed(occupancy: Occupancy, start: Int, end: Int) {
  about occupancy.has_span(start, end)

  claim if occupancy.has_span(start, end) { start < end and occupancy.is_closed(start) }
}

pub proof fn span_is_closed(occupancy: Occupancy, start: Int, end: Int) {
  require occupancy.has_span(start, end)

  spec layout = occupancy.layout

  claim layout.reserve_start <= start < end <= layout.reserve_start + layout.reserve_pages
  claim every at in start..end { occupancy.is_closed(at) }
  claim every other_start: Int {
    every other_end: Int {
      if occupancy.has_span(other_start, other_end) {
        other_end <= start or end <= other_start or (other_start == start and other_end == end)
      }
    }
  }
}

pub proof fn none_is_closed(occupancy: Occupancy, from: Int, to: Int) {
  claim (occupancy.closed.count(from, to) == 0)
    == every at in from..to { not occupancy.is_closed(at) }
}

proof fn span_is_inserted(
  before: [ClosedSpan],
  after: [ClosedSpan],
  index: Int,
  span: ClosedSpan,
  layout: Layout,
) {
  require 0 <= index <= before.size, after == before[..index] + [span] + before[index..]
  require are_in_order(before, layout)
  require layout.reserve_start
    <= span.start
    < span.end()
    <= layout.reserve_start + layout.reserve_pages
  require every at in span.start..span.end() { not is_covered(before, at) }
  require index == 0 or before[index - 1].start < span.start
  require index == before.size or before[index].start >= span.start

  claim are_in_order(after, layout)
  claim every at: Int {
    is_covered(after, at) == (is_covered(before, at) or span.start <= at < span.end())
  }

  claim every at: Int {
    is_covered_by_protected(after, at)
      == if span.start <= at < span.end() {
        span.is_protected
      } else {
        is_covered_by_protected(before, at)
      }
  }

  claim every start: Int {
    every end: Int {
      is_listed(after, start, end)
        == (is_listed(before, start, end) or (start == span.start and end == span.end()))
    }
  }

  prove index == before.size or is_covered(before, before[index].start)
}

proof fn span_is_removed(before: [ClosedSpan], after: [ClosedSpan], index: Int, layout: Layout) {
  require 0 <= index < before.size, after == before.without(index), are_in_order(before, layout)

  spec span = before[index]

  claim are_in_order(after, layout)
  claim every at: Int {
    is_covered(after, at) == (is_covered(before, at) and not span.start <= at < span.end())
  }

  claim every at in span.start..span.end() {
    is_covered_by_protected(before, at) == span.is_protected
  }

  claim every at: Int {
    is_covered_by_protected(after, at)
      == (is_covered_by_protected(before, at) and not span.start <= at < span.end())
  }

  claim every start: Int {
    every end: Int {
      is_listed(after, start, end) == (is_listed(before, start, end) and start != span.start)
    }
  }
}

// Between one closed span and the next, a new one fits just where it ends in time.
proof fn fits_in_gap(occupancy: Occupancy, gap: Int, from: Int, to: Int, pages: Int) {
  spec spans = occupancy.spans
  spec layout = occupancy.layout

  require 0 <= gap <= spans.size, pages >= 1
  require from == if gap == 0 { layout.reserve_start } else { spans[gap - 1].end() }
  require to
    == if gap == spans.size {
      layout.reserve_start + layout.reserve_pages
    } else {
      spans[gap].start
    }

  claim layout.reserve_start <= from <= to <= layout.reserve_start + layout.reserve_pages
  claim gap == spans.size or to < spans[gap].end()
  claim every start in from..(if gap == spans.size { layout.pages } else { spans[gap].end() }) {
    occupancy.fits(start, pages) == (start + pages <= to)
  }

  if gap < spans.size { prove occupancy.is_closed(to) }
}

proof fn open_stretch(occupancy: Occupancy, from: Int, to: Int) {
  require 0 <= from <= to <= occupancy.layout.pages,
    every at in from..to { not occupancy.is_closed(at) }
  require occupancy.free.has_none_in(0, occupancy.layout.pages)
  decreases to - from

  claim occupancy.pages_in(from, to) == to - from

  if from < to { open_stretch(occupancy, from, to - 1) }
}

// With nothing free, every position up to the end of a gap has a page or is in a span.
proof fn full_up_to_gap(occupancy: Occupancy, gap: Int) {
  spec spans = occupancy.spans

  require 0 <= gap <= spans.size, occupancy.free.has_none_in(0, occupancy.layout.pages)
  decreases gap

  spec from = if gap == 0 { 0 } else { spans[gap - 1].end() }
  spec to = if gap == spans.size { occupancy.layout.pages } else { spans[gap].start }

  claim occupancy.pages_in(0, to) + spans[..gap].sum(span => span.pages)
    == to + spans[..gap].sum(span => span.borrowers)

  open_stretch(occupancy, from, to)
  pages_split(occupancy, 0, from, to)
  if gap > 0 {
    full_up_to_gap(occupancy, gap - 1)
    pages_split(occupancy, 0, spans[gap - 1].start, from)
  }
}

proof fn pages_split(occupancy: Occupancy, from: Int, middle: Int, to: Int) {
  require from <= middle <= to

  claim occupancy.pages_in(from, to)
    == occupancy.pages_in(from, middle) + occupancy.pages_in(middle, to)

  count_splits(occupancy.loose, from, middle, to)
}

proof fn no_pages_in(occupancy: Occupancy, from: Int, to: Int) {
  claim (occupancy.pages_in(from, to) == 0) == every at in from..to { occupancy.cell(at) == :empty }
}

proof fn none_is_free(occupancy: Occupancy) {
  require occupancy.free.has_none_in(0, occupancy.layout.pages), occupancy.spare() >= 0

  claim occupancy.spare() == 0
  claim every at: Int { not occupancy.is_closed(at) or occupancy.cell(at) == :empty }

  full_up_to_gap(occupancy, occupancy.spans.size)
  prove every span in occupancy.spans {
    every at in span.start..span.end() { occupancy.cell(at) == :empty }
  } by {
    no_pages_in(occupancy, span.start, span.end())
  }
}
