// The words in which video_reserve.stet states its claims. None of this is compiled.

part of video_reserve

// Where a handle's page is. `Region.position` is proved to return this.
pub spec fn Region.place(self, handle: Handle) -> Int? {
  if @table.page(handle) is some(page) { Int(page.position) } else { none }
}

pub spec fn Region.has(self, handle: Handle) -> Bool { @table.page(handle) is not none }

// Whether a handle refers to nothing, and is too old for a new page to get it.
pub spec fn Region.has_freed(self, handle: Handle) -> Bool {
  @table.has_issued(handle) and not @has(handle)
}

pub spec fn Region.pins(self, handle: Handle) -> Int {
  if @table.page(handle) is some(page) { page.pins } else { 0 }
}

// Whether a pin's page is pinned, at the position that the pin gives.
pub spec fn Region.is_pinned_as(self, pin: Pin) -> Bool {
  @pins(pin.page) > 0 and @place(pin.page) == pin.position
}

pub spec fn Region.is_unmovable(self, handle: Handle) -> Bool {
  @table.page(handle) is some(page) and page.kind == :unmovable
}

// The bytes at a position. proved.stet shows that `bytes` and `buffer` return these.
pub spec fn Region.contents(self, position: Int) -> [u8] { @memory.page(position) }

// Whether a span with this start, size and protection is being cleared, or is in use.
pub spec fn Region.holds(self, span: Span) -> Bool {
  @occupancy.has_span(span.start, span.start + span.pages)
    and @is_protected(span.start) == span.is_protected
}

pub spec fn Span.matches(self, other: Span) -> Bool {
  @start == other.start and @pages == other.pages and @is_protected == other.is_protected
}

// Whether a position is in a span that's held.
pub spec fn Region.is_closed(self, position: Int) -> Bool { @occupancy.is_closed(position) }

// Whether a position is in a span that's held, and that was asked for as protected.
pub spec fn Region.is_protected(self, position: Int) -> Bool { @occupancy.is_protected(position) }

// Whether a position is protected and has no page, so that its span's release has to wipe it.
pub spec fn Region.will_wipe(self, position: Int) -> Bool {
  @is_protected(position) and @table.owner(position) is none
}

// Whether all of the bytes at a position are zeros.
pub spec fn Region.is_blank(self, position: Int) -> Bool { @memory.is_blank(position) }

// Whether some position outside the reserve has no page, or has one that may move.
pub spec fn Region.can_make_ordinary_room(self) -> Bool {
  any at in 0..@layout.pages {
    not @layout.reserves(at)
      and not (@table.owner(at) is some(handle) and (@pins(handle) > 0 or @is_unmovable(handle)))
  }
}

pub spec fn Region.is_in(self, span: Span, handle: Handle) -> Bool {
  @place(handle) is some(at) and span.start <= at < span.start + span.pages
}

pub spec fn Region.is_clear(self, span: Span) -> Bool {
  every handle: Handle { not @is_in(span, handle) }
}

// How many of the positions from..to have a page.
pub spec fn Region.pages_in(self, from: Int, to: Int) -> Int {
  range_list(from, to).count(at => @table.owner(at) is not none)
}

pub spec fn Region.pinned_in(self, from: Int, to: Int) -> Int {
  range_list(from, to).count(at => @table.owner(at) is some(handle) and @pins(handle) > 0)
}

// Whether a span here would be aligned, inside the reserve, and clear of those that are held.
pub spec fn Region.has_place_for(self, start: Int, pages: Int, alignment: Count) -> Bool {
  start % alignment == 0 and @occupancy.fits(start, pages)
}

// Whether one span has fewer pinned pages than another, or else fewer pages, or else isn't higher.
pub spec fn Region.prefers(self, start: Int, other: Int, pages: Int) -> Bool {
  more_pinned = @pinned_in(other, other + pages) - @pinned_in(start, start + pages)
  more_pages = @pages_in(other, other + pages) - @pages_in(start, start + pages)
  more_pinned > 0 or (more_pinned == 0 and (more_pages > 0 or (more_pages == 0 and other >= start)))
}

// Whether buffers at these starts would each have a place, in order, and wouldn't overlap.
pub spec fn Region.has_place_for_pool(self, starts: [Int], pages: Int, alignment: Count) -> Bool {
  every rank, start in starts {
    @has_place_for(start, pages, alignment)
      and every earlier in 0..rank { starts[earlier] + pages <= start }
  }
}

// Whether one pool has fewer pinned pages than another of as many buffers, or else fewer pages, or
// else has no buffer that's higher than the other's.
pub spec fn Region.prefers_pool(self, starts: [Int], other: [Int], pages: Int) -> Bool {
  more_pinned =
    other.sum(at => @pinned_in(at, at + pages)) - starts.sum(at => @pinned_in(at, at + pages))
  more_pages =
    other.sum(at => @pages_in(at, at + pages)) - starts.sum(at => @pages_in(at, at + pages))
  is_lowest = every rank, start in starts { rank < other.size and start <= other[rank] }
  other.size == starts.size
    and (more_pinned > 0
      or (more_pinned == 0 and (more_pages > 0 or (more_pages == 0 and is_lowest))))
}

pub spec fn starts_of(spans: [Span]) -> [Int] { spans.map(span => Int(span.start)) }

// Whether a status says what the comments on Status promise.
pub spec fn Region.is_true_of(self, span: Span, status: Status) -> Bool {
  match status {
    :cleared => @is_clear(span)
    :under_way => any handle: Handle { @is_in(span, handle) and @pins(handle) == 0 }
    :blocked(first) => @is_in(span, first) and every handle: Handle {
      if @is_in(span, handle) {
        @pins(handle) > 0 and (@place(first) else 0) <= (@place(handle) else 0)
      }
    }
  }
}

pub spec fn Region.borrowers(self, span: Span) -> Int {
  @pages_in(span.start, span.start + span.pages)
}

pub spec fn Region.pinned_borrowers(self, span: Span) -> Int {
  @pinned_in(span.start, span.start + span.pages)
}

pub spec fn Region.has_unpinned(self, span: Span) -> Bool {
  @borrowers(span) > @pinned_borrowers(span)
}

// Whether no span is listed twice. Spans can't be copied, so that's true of any one region's.
pub spec fn are_distinct(spans: [Span]) -> Bool {
  every i, span in spans {
    every j in 0..i { spans[j].start != span.start }
  }
}

// Whether one span has to lose all of its unpinned borrowers before a step touches another.
pub spec fn Region.goes_before(self, span: Span, other: Span) -> Bool {
  if (@pinned_borrowers(span) == 0) != (@pinned_borrowers(other) == 0) {
    @pinned_borrowers(span) == 0
  } else if @borrowers(span) != @borrowers(other) {
    @borrowers(span) < @borrowers(other)
  } else {
    span.start < other.start
  }
}

// Whether a span has lost borrowers only if those that went before it have none left to lose.
pub spec fn Region.has_kept_order(self, before: Region, spans: [Span]) -> Bool {
  every span in spans {
    every later in spans {
      if before.goes_before(span, later) and @has_unpinned(span) {
        @borrowers(later) == before.borrowers(later)
      }
    }
  }
}

// How many of the spans would be ready, if each could spend its share of a budget.
pub spec fn Region.ready_with(self, spans: [Span], shares: [Int]) -> Int {
  range_list(0, spans.size).count(i => {
    0 <= i < min(spans.size, shares.size)
      and @pinned_borrowers(spans[i]) == 0
      and @borrowers(spans[i]) <= shares[i]
  })
}

// Whether a status is true of several spans together.
pub spec fn Region.is_true_of_all(self, spans: [Span], status: Status) -> Bool {
  match status {
    :cleared => every span in spans { @is_clear(span) }
    :under_way => any span in spans { @is_true_of(span, :under_way) }
    :blocked(first) => (any span in spans { @is_in(span, first) }) and every span in spans {
      every handle: Handle {
        if @is_in(span, handle) {
          @pins(handle) > 0 and (@place(first) else 0) <= (@place(handle) else 0)
        }
      }
    }
  }
}

// Whether the spans that are held are those of another region, and one more.
pub spec fn Region.has_closed(self, other: Region, span: Span) -> Bool {
  end = span.start + span.pages
  @holds(span)
    and not other.holds(span)
    and (every at: Int {
      @is_closed(at) == (other.is_closed(at) or span.start <= at < end)
    })
    and (every at in span.start..end { not other.is_closed(at) })
    and every held: Span { @holds(held) == (other.holds(held) or held.matches(span)) }
}

// Whether the spans that are held are those of another region, and these new ones.
pub spec fn Region.has_closed_all(self, other: Region, spans: [Span]) -> Bool {
  (every span in spans { @holds(span) and not other.is_closed(span.start) })
    and (every at: Int {
      @is_closed(at)
        == (other.is_closed(at) or any span in spans { span.start <= at < span.start + span.pages })
    })
    and every held: Span {
      @holds(held) == (other.holds(held) or any span in spans { held.matches(span) })
    }
}

// Whether these spans are protected or not, as given, and every other position is as it was.
pub spec fn Region.has_set_protection(
  self,
  before: Region,
  spans: [Span],
  is_protected: Bool,
) -> Bool {
  every at: Int {
    @is_protected(at)
      == if (any span in spans { span.start <= at < span.start + span.pages }) {
        is_protected
      } else {
        before.is_protected(at)
      }
  }
}

// Whether the positions from..to that were protected and had no page are now all zeros, and no
// other byte has changed.
pub spec fn Region.has_wiped(self, before: Region, from: Int, to: Int) -> Bool {
  every at: Int {
    if from <= at < to and before.will_wipe(at) {
      @is_blank(at)
    } else {
      @contents(at) == before.contents(at)
    }
  }
}

// What no call may do, whatever else it does.
pub spec fn Region.harms_nobody(self, before: Region) -> Bool {
  @keeps_contents(before)
    and @keeps_fixed_pages(before)
    and @keeps_spans_closed(before)
    and @adds_no_blocker(before)
    and @keeps_freed(before)
}

// Each page has the bytes that it had, wherever it is now.
pub spec fn Region.keeps_contents(self, before: Region) -> Bool {
  every handle: Handle { @has_same_bytes(before, handle) }
}

// A pinned or unmovable page is where it was, and no page has changed its kind.
pub spec fn Region.keeps_fixed_pages(self, before: Region) -> Bool {
  every handle: Handle {
    if before.has(handle) and @has(handle) {
      @is_unmovable(handle) == before.is_unmovable(handle)
        and (@place(handle) == before.place(handle)
          or (before.pins(handle) == 0 and not before.is_unmovable(handle)))
    }
  }
}

// No page has arrived in a span, and no byte there has changed unless it was protected and has now
// been released.
pub spec fn Region.keeps_spans_closed(self, before: Region) -> Bool {
  (every handle: Handle {
    if @place(handle) is some(at) and before.is_closed(at) { before.place(handle) == at }
  })
    and every at: Int {
      if before.is_closed(at) and (@is_closed(at) or not before.is_protected(at)) {
        @contents(at) == before.contents(at)
      }
    }
}

// No page in a span has gained a pin, so only those that it had when it was chosen can block it.
pub spec fn Region.adds_no_blocker(self, before: Region) -> Bool {
  every handle: Handle {
    if @place(handle) is some(at) and @is_closed(at) { @pins(handle) <= before.pins(handle) }
  }
}

// A freed page's handle still refers to nothing.
pub spec fn Region.keeps_freed(self, before: Region) -> Bool {
  every handle: Handle {
    if before.has_freed(handle) { @has_freed(handle) }
  }
}

pub spec fn Region.has_same_spans(self, before: Region) -> Bool {
  @occupancy.has_same_spans(before.occupancy)
}

// Nothing has changed but bytes.
pub spec fn Region.has_same_records(self, before: Region) -> Bool {
  @layout == before.layout and @table == before.table and @occupancy == before.occupancy
}

// If a page was there before and still is, it has the bytes that it had.
pub spec fn Region.has_same_bytes(self, before: Region, handle: Handle) -> Bool {
  if before.place(handle) is some(was) and @place(handle) is some(now) {
    @contents(now) == before.contents(was)
  }
}

pub spec fn Region.has_same_buffer(self, before: Region, span: Span) -> Bool {
  every at in span.start..span.start + span.pages { @contents(at) == before.contents(at) }
}

// No page has come or gone, or has gained or lost a pin.
pub spec fn Region.has_same_pages(self, before: Region) -> Bool {
  every handle: Handle {
    @has(handle) == before.has(handle) and @pins(handle) == before.pins(handle)
  }
}

// The same, for all pages but one.
pub spec fn Region.has_same_others(self, before: Region, handle: Handle) -> Bool {
  every other: Handle {
    other == handle or (@has(other) == before.has(other) and @pins(other) == before.pins(other))
  }
}

// There's one more page, under a handle that no page has had before.
pub spec fn Region.has_added(self, before: Region, handle: Handle) -> Bool {
  @has(handle)
    and @pins(handle) == 0
    and not before.has(handle)
    and not before.has_freed(handle)
    and @has_same_others(before, handle)
    and @occupancy.spare() == before.occupancy.spare() - 1
}

// A page has one more pin, which says truly where the page is, and that's not in a span.
pub spec fn Region.has_granted(self, before: Region, handle: Handle, pin: Pin) -> Bool {
  pin.page == handle
    and @place(handle) == pin.position
    and not @is_closed(pin.position)
    and @pins(handle) == before.pins(handle) + 1
    and @has_same_others(before, handle)
    and @occupancy.spare() == before.occupancy.spare()
}
