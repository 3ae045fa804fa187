// Moves borrowers out of one span or several, within a budget.

part of video_reserve

// Moves up to `budget` borrowers out of the span, passing over those that are pinned. Its time
// depends on the budget and not on the span's size. With a budget of 0, it only reports.
pub fn Region.step(edit self, span: Span, budget: Budget) -> Progress {
  spec before = old self
  spec end = span.start + span.pages

  // It panics unless the region holds just this span.
  claim before.holds(span)

  // It moves as many unpinned borrowers as the budget allows, and no other page.
  claim result.copied
        == min(budget, before.pages_in(span.start, end) - before.pinned_in(span.start, end))
      and result.remaining == before.pages_in(span.start, end) - result.copied by {
    counts_agree(before, span.start, end)
  }

  claim every handle: Handle {
    before.is_in(span, handle) or @place(handle) == before.place(handle)
  }

  // Its report is true.
  claim result.remaining == @pages_in(span.start, end) by { counts_agree(self, span.start, end) }
  claim @is_true_of(span, result.status)
  claim (result.status == :cleared) == (result.remaining == 0)
  claim if result.status == :under_way { result.copied == budget }

  // It keeps to its budget, however the copies are counted.
  claim Region.move.calls.size == result.copied and result.copied <= budget
  claim Region.exchange never called
  claim Memory.copy_page.calls.size == result.copied
  claim Memory.swap_pages never called

  claim @has_same_pages(before) and @available() == before.available()
  claim if before.holds(span) { occupancy.foreign_span never called }
  claim never panics except [occupancy.foreign_span]
  claim terminates
  claim never allocates

  closed = span.record(@occupancy)
  proof span_is_closed(@occupancy, closed.start, closed.end())
  var copied: Size = 0
  while copied < budget and @occupancy.first_loose_in(closed) is some(position) {
    invariant @layout == old @layout and @harms_nobody(old self) and @has_same_spans(old self)
    invariant @has_same_pages(old self) and @table.size == old @table.size
    invariant @occupancy.pages_in(closed.start, closed.end()) == closed.borrowers - copied
    invariant every handle: Handle {
      @place(handle) == before.place(handle)
        or (before.place(handle) is some(was) and closed.start <= was < closed.end())
    }

    // The page is in a span, so there's a position that's kept for it.
    prove @occupancy.is_closed(position)
    @move(position, @vacancy())
    copied += 1
  }

  proof count_is_zero(@occupancy.loose, closed.start, closed.end())
  proof count_is_zero(@occupancy.fixed, closed.start, closed.end())
  Progress { copied, remaining: closed.borrowers - copied, status: @status(closed) }
}

// Moves up to `budget` borrowers out of any spans that you hold, so that as many as possible are
// ready. It moves all of one span's unpinned borrowers before it touches the next. Spans with no
// pinned page go first, and each group goes by fewest borrowers and then by lowest start. It looks
// through the list once for each span that it touches, and takes no longer if the spans are large.
pub fn Region.step_all(edit self, spans: [Span], budget: Budget) -> JointProgress {
  spec before = old self

  // It panics unless the region holds each of these spans.
  claim every span in spans { before.holds(span) }

  // It moves their borrowers in turn, and no other page.
  claim @has_kept_order(before, spans)
  claim every handle: Handle {
    @place(handle) == before.place(handle) or any span in spans { before.is_in(span, handle) }
  }

  claim if are_distinct(spans) {
    result.remaining == spans.sum(span => before.borrowers(span)) - result.copied
  }

  // Its report is true, and it stops only when the budget is spent or no borrower can move.
  claim result.remaining == spans.sum(span => @borrowers(span))
  claim result.ready == spans.count(span => @borrowers(span) == 0)
  claim @is_true_of_all(spans, result.status)
  claim if result.status == :under_way { result.copied == budget }

  // It keeps to its budget, and no other way to share that out would leave more spans ready.
  claim Memory.copy_page.calls.size == result.copied and result.copied <= budget
  claim Memory.swap_pages never called
  claim every shares: List<Int> {
    if are_distinct(spans)
        and shares.size == spans.size
        and shares.all(share => share >= 0)
        and shares.sum() <= budget {
      before.ready_with(spans, shares) <= result.ready
    }
  } by {
    no_shares_do_better(before, self, spans, shares)
  }

  claim @has_same_pages(before) and @available() == before.available()
  claim if (every span in spans { before.holds(span) }) { occupancy.foreign_span never called }
  claim if are_distinct(spans) { repeated_span never called }
  claim never panics except [occupancy.foreign_span, repeated_span]
  claim terminates
  claim never allocates

  var copied: Budget = 0
  while copied < budget and @next_to_clear(spans) is some(index) {
    invariant @layout == before.layout and @harms_nobody(before) and @has_same_spans(before)
    invariant @has_same_pages(before) and @available() == before.available()

    // The order has been kept so far, and only the end of the budget leaves a span partly done.
    invariant has_stepped(before, self, spans, copied)
    invariant copied == budget or is_between_spans(before, self, spans)
    decreases budget - copied

    spec earlier = self
    moved = @step(spans[index], budget - copied).copied
    proof step_takes_its_turn(before, earlier, self, spans, index, copied, moved)
    copied += moved
  }

  @joint_progress(spans, copied)
}

// A span's place in the order of `step_all`.
data Turn { is_pinned: Bool, borrowers: Size, start: Size }

Turn is Ordered

// Returns the index of the span whose turn is first, of those that have an unpinned borrower. A
// step changes no other span's turn, so asking again gives the order that held when `step_all`
// began.
fn Region.next_to_clear(self, spans: [Span]) -> Size? {
  claim every span in spans { @holds(span) }
  claim match result {
    some(index) => index < spans.size and is_next(self, spans, spans[index])
    none => every span in spans { not @has_unpinned(span) }
  }

  claim if (every span in spans { @holds(span) }) { occupancy.foreign_span never called }
  claim never panics except [occupancy.foreign_span]

  var next: Size? = none, first_turn: Turn? = none
  for index, span in spans {
    invariant match next {
      some(at) => at < index
        and is_next(self, spans[..index], spans[at])
        and first_turn is some(first)
        and is_turn_of(self, spans[at], first)
      none => first_turn is none and every seen in spans[..index] { not @has_unpinned(seen) }
    }

    closed = span.record(@occupancy)
    proof span_counts_agree(self, span)
    if @occupancy.first_loose_in(closed) is none { continue }
    is_pinned = @occupancy.first_fixed_in(closed) is not none
    turn = Turn { is_pinned, borrowers: closed.borrowers, start: closed.start }
    if first_turn is some(earlier) and earlier <= turn { continue }
    next = index
    first_turn = turn
  }

  next
}

fn Region.joint_progress(self, spans: [Span], copied: Budget) -> JointProgress {
  claim every span in spans { @holds(span) }
  claim result.copied == copied and result.remaining == spans.sum(span => @borrowers(span))
  claim result.ready == spans.count(span => @borrowers(span) == 0)
  claim @is_true_of_all(spans, result.status)
  claim (result.status == :under_way) == any span in spans { @has_unpinned(span) }
  claim if (every span in spans { @holds(span) }) { occupancy.foreign_span never called }
  claim if are_distinct(spans) { repeated_span never called }
  claim never panics except [occupancy.foreign_span, repeated_span]

  var remaining: Size = 0, ready: Size = 0, is_under_way = false, lowest_pinned: Size? = none
  for index, span in spans {
    spec seen = spans[..index]

    invariant every other in seen { @holds(other) }
    invariant remaining == seen.sum(other => @borrowers(other))
    invariant ready == seen.count(other => @borrowers(other) == 0)
    invariant is_under_way == any other in seen { @has_unpinned(other) }
    invariant is_lowest_pinned(self, seen, lowest_pinned)

    closed = span.record(@occupancy)
    proof span_counts_agree(self, span)
    proof if are_distinct(spans) { borrowers_fit(self, spans[..index + 1]) }
    remaining = Size.of(remaining + closed.borrowers) else repeated_span()
    if closed.borrowers == 0 { ready += 1 }
    if @occupancy.first_loose_in(closed) is not none { is_under_way = true }
    if @occupancy.first_fixed_in(closed) is some(pinned) {
      lowest_pinned = min(pinned, lowest_pinned else pinned)
    }
  }

  proof statuses_are_true(self, spans, lowest_pinned)
  status: Status = if is_under_way {
    :under_way
  } else if lowest_pinned is some(pinned) {
    :blocked(@table.handle_at(pinned))
  } else {
    :cleared
  }

  JointProgress { copied, remaining, ready, status }
}

// The borrowers of one region's spans can't add up to more than its pages.
fn repeated_span() -> never {
  panic("a span is listed twice, so one is from another region")
}

fn Region.status(self, span: ClosedSpan) -> Status {
  if @occupancy.first_loose_in(span) is not none { return :under_way }
  pinned = @occupancy.first_fixed_in(span) else return :cleared
  :blocked(@table.handle_at(pinned))
}
