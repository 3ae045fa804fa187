// Why a step over several spans keeps to its order, and why no other order would do better.

part of video_reserve

// What the counts of a span's pages mean, in the words of the occupancy.
proof fn span_counts_agree(region: Region, span: Span) {
  require region.holds(span)

  spec end = span.start + span.pages
  spec cells = region.occupancy

  claim region.borrowers(span) == cells.pages_in(span.start, end)
  claim 0 <= region.pinned_borrowers(span) <= region.borrowers(span) <= span.pages
  claim (region.pinned_borrowers(span) == 0) == cells.fixed.has_none_in(span.start, end)
  claim region.has_unpinned(span) == not cells.loose.has_none_in(span.start, end)

  span_is_closed(cells, span.start, end)
  counts_agree(region, span.start, end)
  count_is_zero(cells.loose, span.start, end)
}

spec fn is_turn_of(region: Region, span: Span, turn: Turn) -> Bool {
  turn.is_pinned == (region.pinned_borrowers(span) > 0)
    and region.pinned_borrowers(span) >= 0
    and turn.borrowers == region.borrowers(span)
    and turn.start == span.start
}

// Whether a span has an unpinned borrower, and none that goes before it has.
spec fn is_next(region: Region, spans: [Span], next: Span) -> Bool {
  region.has_unpinned(next) and every span in spans {
    not (region.has_unpinned(span) and region.goes_before(span, next))
  }
}

// What's true after each span's turn, when that many pages have been copied.
spec fn has_stepped(before: Region, after: Region, spans: [Span], copied: Int) -> Bool {
  (every span in spans {
    after.pinned_borrowers(span) == before.pinned_borrowers(span)
      and after.borrowers(span) <= before.borrowers(span)
  })
    and after.has_kept_order(before, spans)
    and (not are_distinct(spans)
      or spans.sum(span => after.borrowers(span))
        == spans.sum(span => before.borrowers(span)) - copied)
}

// Whether each span is either untouched or has no more borrowers to lose.
spec fn is_between_spans(before: Region, after: Region, spans: [Span]) -> Bool {
  every span in spans {
    after.borrowers(span) == before.borrowers(span) or not after.has_unpinned(span)
  }
}

// What `step` claims about the pages that it leaves alone.
spec fn has_only_left(before: Region, after: Region, span: Span) -> Bool {
  after.harms_nobody(before) and after.has_same_pages(before) and every handle: Handle {
    before.is_in(span, handle) or after.place(handle) == before.place(handle)
  }
}

proof fn step_leaves_the_rest(before: Region, after: Region, span: Span, from: Int, to: Int) {
  require has_only_left(before, after, span), every at in from..to { before.is_closed(at) }
  decreases to - from

  claim after.pinned_in(from, to) == before.pinned_in(from, to)
  claim if to <= span.start or span.start + span.pages <= from {
    after.pages_in(from, to) == before.pages_in(from, to)
  }

  if from < to {
    step_leaves_the_rest(before, after, span, from, to - 1)
    if after.table.owner(to - 1) is some(handle) { prove before.place(handle) == to - 1 }
    if before.table.owner(to - 1) is some(handle) {
      prove after.place(handle) == to - 1
        or (before.is_in(span, handle) and before.pins(handle) == 0)
    }
  }
}

proof fn step_takes_its_turn(
  before: Region,
  earlier: Region,
  after: Region,
  spans: [Span],
  index: Int,
  copied: Int,
  moved: Int,
) {
  require 0 <= index < spans.size, moved >= 0, every span in spans { earlier.holds(span) }
  require has_stepped(before, earlier, spans, copied), is_between_spans(before, earlier, spans)

  spec next = spans[index]

  require is_next(earlier, spans, next), has_only_left(earlier, after, next)
  require after.borrowers(next) == earlier.borrowers(next) - moved

  claim has_stepped(before, after, spans, copied + moved)
  claim if moved == earlier.borrowers(next) - earlier.pinned_borrowers(next) {
    is_between_spans(before, after, spans)
  }

  prove every span in spans {
    after.pinned_borrowers(span) == earlier.pinned_borrowers(span)
      and (span.start != next.start or span.pages == next.pages)
      and after.borrowers(span)
        == earlier.borrowers(span) - if span.start == next.start { moved } else { 0 }
  } by {
    span_is_closed(earlier.occupancy, span.start, span.start + span.pages)
    step_leaves_the_rest(earlier, after, next, span.start, span.start + span.pages)
  }

  if are_distinct(spans) {
    one_span_loses(earlier, after, spans, index, moved, spans.size)
  }
}

proof fn one_span_loses(
  before: Region,
  after: Region,
  spans: [Span],
  index: Int,
  moved: Int,
  done: Int,
) {
  require 0 <= index, 0 <= done <= spans.size
  require every i, span in spans {
    after.borrowers(span) == before.borrowers(span) - if i == index { moved } else { 0 }
  }

  decreases done

  claim spans[..done].sum(span => after.borrowers(span))
    == spans[..done].sum(span => before.borrowers(span)) - if index < done { moved } else { 0 }

  if done > 0 { one_span_loses(before, after, spans, index, moved, done - 1) }
}

// The index of the first in turn of the first `done` spans, of those that aren't ready and have no
// pin.
spec fn first_waiting(before: Region, after: Region, spans: [Span], done: Int) -> Int? {
  decreases done
  claim match result {
    some(first) => 0 <= first < min(done, spans.size)
      and is_waiting(after, spans[first])
      and every i in 0..min(done, spans.size) {
        not (is_waiting(after, spans[i]) and before.goes_before(spans[i], spans[first]))
      }
    none => every i in 0..min(done, spans.size) { not is_waiting(after, spans[i]) }
  }

  if done <= 0 { return none }
  earlier = first_waiting(before, after, spans, done - 1)
  if done > spans.size or not is_waiting(after, spans[done - 1]) { return earlier }
  if earlier is some(first) and not before.goes_before(spans[done - 1], spans[first]) {
    earlier
  } else {
    done - 1
  }
}

spec fn is_waiting(region: Region, span: Span) -> Bool {
  region.pinned_borrowers(span) == 0 and region.borrowers(span) > 0
}

// Count each ready span as worth the borrowers of the first that's left waiting. No span that the
// step made ready cost more than that, and no other would cost less. So other shares can gain on
// the step only by what it spent on that one span, which is less than one span's worth.
proof fn shares_gain_little(
  before: Region,
  after: Region,
  spans: [Span],
  shares: [Int],
  first: Int,
  done: Int,
) {
  require shares.size == spans.size, 0 <= first < spans.size, 0 <= done <= spans.size

  spec worth = before.borrowers(spans[first])

  require every i, span in spans {
    gains_nothing(before, after, span, shares[i], worth, i == first)
  }

  decreases done

  spec ready = spans[..done].count(span => after.borrowers(span) == 0)
  spec spent = spans[..done].sum(span => before.borrowers(span))
    - spans[..done].sum(span => after.borrowers(span))
  spec wasted = if first < done { worth - after.borrowers(spans[first]) } else { 0 }

  claim worth * ready_among(before, spans, shares, done) - shares[..done].sum()
    <= worth * ready - spent + wasted

  if done > 0 {
    shares_gain_little(before, after, spans, shares, first, done - 1)
    prove gains_nothing(before, after, spans[done - 1], shares[done - 1], worth, done - 1 == first)
  }
}

spec fn ready_among(region: Region, spans: [Span], shares: [Int], done: Int) -> Int {
  range_list(0, done).count(i => {
    0 <= i < min(spans.size, shares.size)
      and region.pinned_borrowers(spans[i]) == 0
      and region.borrowers(spans[i]) <= shares[i]
  })
}

spec fn gains_nothing(
  before: Region,
  after: Region,
  span: Span,
  share: Int,
  worth: Int,
  is_first: Bool,
) -> Bool {
  would_be_ready = before.pinned_borrowers(span) == 0 and before.borrowers(span) <= share
  spent = if is_first { 0 } else { before.borrowers(span) - after.borrowers(span) }
  (if would_be_ready { worth } else { 0 }) - share
    <= (if after.borrowers(span) == 0 { worth } else { 0 }) - spent
}

proof fn none_is_waiting(before: Region, after: Region, spans: [Span], shares: [Int], done: Int) {
  require 0 <= done <= spans.size
  require every span in spans {
    before.pinned_borrowers(span) != 0 or after.borrowers(span) == 0
  }

  decreases done

  claim ready_among(before, spans, shares, done)
    <= spans[..done].count(span => after.borrowers(span) == 0)

  if done > 0 { none_is_waiting(before, after, spans, shares, done - 1) }
}

proof fn no_shares_do_better(before: Region, after: Region, spans: [Span], shares: [Int]) {
  spec copied = spans.sum(span => before.borrowers(span)) - spans.sum(span => after.borrowers(span))

  require are_distinct(spans),
    has_stepped(before, after, spans, copied),
    every span in spans { after.holds(span) }
  require shares.size == spans.size, every share in shares { share >= 0 }
  require shares.sum() <= copied or every span in spans { not after.has_unpinned(span) }

  claim before.ready_with(spans, shares) <= spans.count(span => after.borrowers(span) == 0)

  prove every span in spans { 0 <= after.pinned_borrowers(span) <= after.borrowers(span) }

  match first_waiting(before, after, spans, spans.size) {
    some(first) => {
      spec worth = before.borrowers(spans[first])
      prove after.has_unpinned(spans[first])
      prove every i, span in spans {
        gains_nothing(before, after, span, shares[i], worth, i == first)
      } by {
        prove if before.goes_before(spans[first], span) {
          after.borrowers(span) == before.borrowers(span)
        }
      }

      shares_gain_little(before, after, spans, shares, first, spans.size)
    }
    none => none_is_waiting(before, after, spans, shares, spans.size)
  }
}

// Whether a position is the lowest in these spans that has a pinned page, or there's no such
// position.
spec fn is_lowest_pinned(region: Region, spans: [Span], lowest: Size?) -> Bool {
  fixed = region.occupancy.fixed
  match lowest {
    some(at) => fixed.contains(at)
      and (any span in spans { span.start <= at < span.start + span.pages })
      and every span in spans {
        fixed.has_none_in(span.start, min(at, span.start + span.pages))
      }
    none => every span in spans { fixed.has_none_in(span.start, span.start + span.pages) }
  }
}

proof fn span_statuses(region: Region, span: Span) {
  require region.holds(span)

  claim region.has_unpinned(span) == region.is_true_of(span, :under_way)
  claim every handle: Handle {
    if region.is_in(span, handle) and not region.has_unpinned(span) {
      region.pins(handle) > 0
        and region.place(handle) is some(at)
        and region.occupancy.fixed.contains(at)
    }
  }

  span_counts_agree(region, span)
  span_is_closed(region.occupancy, span.start, span.start + span.pages)
}

proof fn statuses_are_true(region: Region, spans: [Span], lowest: Size?) {
  require is_lowest_pinned(region, spans, lowest), every span in spans { region.holds(span) }

  claim if (any span in spans { region.has_unpinned(span) }) {
    region.is_true_of_all(spans, :under_way)
  } else if lowest is some(at) {
    region.table.owner(at) is some(first) and region.is_true_of_all(spans, :blocked(first))
  } else {
    region.is_true_of_all(spans, :cleared)
  }

  prove every span in spans {
    region.has_unpinned(span) == region.is_true_of(span, :under_way)
  } by {
    span_statuses(region, span)
  }

  prove every span in spans {
    every handle: Handle {
      if region.is_in(span, handle) and not region.has_unpinned(span) {
        region.pins(handle) > 0 and lowest is some(at) and at <= (region.place(handle) else 0)
      }
    }
  }
}

// How many positions below `to` the spans cover.
spec fn covered(spans: [Span], to: Int) -> Int {
  spans.sum(span => max(min(span.start + span.pages, to) - span.start, 0))
}

proof fn one_span_at_most(region: Region, spans: [Span], at: Int) {
  require are_distinct(spans), every span in spans { region.holds(span) }
  decreases spans.size

  claim covered(spans, at + 1)
    == covered(spans, at) + Int(any span in spans { span.start <= at < span.start + span.pages })

  if spans.size > 0 {
    spec last = spans[spans.size - 1]
    span_is_closed(region.occupancy, last.start, last.start + last.pages)
    one_span_at_most(region, spans[..spans.size - 1], at)
  }
}

proof fn covered_fits(region: Region, spans: [Span], to: Int) {
  require to >= 0, are_distinct(spans), every span in spans { region.holds(span) }
  decreases to

  claim covered(spans, to) <= to

  if to > 0 {
    covered_fits(region, spans, to - 1)
    one_span_at_most(region, spans, to - 1)
  }
}

// Spans don't overlap, so adding up their borrowers can't overflow.
proof fn borrowers_fit(region: Region, spans: [Span]) {
  require are_distinct(spans), every span in spans { region.holds(span) }

  claim spans.sum(span => region.borrowers(span)) <= region.layout.pages

  covered_fits(region, spans, region.layout.pages)
  prove every span in spans {
    region.borrowers(span) <= max(min(span.start + span.pages, region.layout.pages) - span.start, 0)
  }
}
