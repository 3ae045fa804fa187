// The rules of NOTES.md, proved of the calls that a user makes. This file has no "pub module" line,
// so users can't import it.
import ./core/memory { Memory }
import ./core/occupancy
import ./core/page_table
import ./video_reserve { Budget, Count, Handle, Layout, Pin, PoolSize, Region, Span }

// `bytes` finds just the pages that the region has, and returns what's at a page's position.
pub proof fn bytes_are_contents(region: Region, page: Handle) {
  claim (region.bytes(page) is not none) == region.has(page)
  claim if region.place(page) is some(at) {
    region.bytes(page) is some(bytes)
      and bytes == region.contents(at)
      and bytes.size == region.layout.page_size
  }
}

// `buffer` is withheld just while some page is in the span, and is then the span's positions in
// order.
pub proof fn buffer_is_contents(region: Region, span: Span) {
  require region.holds(span)

  spec size = region.layout.page_size

  claim (region.buffer(span) is not none) == region.is_clear(span)
  claim if region.buffer(span) is some(bytes) {
    bytes.size == span.pages * size and every k in 0..span.pages {
      bytes[k * size..k * size + size] == region.contents(span.start + k)
    }
  }
}

// `buffer` panics unless the region holds just that span, so it never lends another's bytes.
pub fn has_buffer(region: Region, span: Span) -> Bool {
  claim region.holds(span)

  region.buffer(span) is not none
}

// So do `edit_buffer`, and the `buffer` of the others that it lends.
pub fn has_buffers(edit region: Region, target: Span, source: Span) -> Bool? {
  claim (old region).holds(target)
  claim if result is not none { (old region).holds(source) }

  region.edit_buffer(target, (_, others) => others.buffer(source) is not none)
}

// Two pages are never at one position.
pub proof fn pages_are_apart(region: Region, a: Handle, b: Handle) {
  claim if region.position(a) is some(at) {
    at < region.layout.pages and (a == b or region.position(b) != at)
  }
}

// Two spans never overlap.
pub proof fn spans_are_apart(region: Region, first: Span, second: Span) {
  claim if region.holds(first) and region.holds(second) {
    first.start + first.pages <= second.start
      or second.start + second.pages <= first.start
      or (first.start == second.start and first.pages == second.pages)
  }
}

// Writing to a page changes no other page and no buffer, and needs no copy on the heap.
pub fn write_page(edit region: Region, page: Handle, contents: [u8]) {
  spec before = old region

  claim if before.has(page) and contents.size == before.layout.page_size {
    region.bytes(page) is some(bytes) and bytes == contents
  }

  claim every other: Handle { other == page or region.has_same_bytes(before, other) }
  claim every span: Span {
    if before.holds(span) and before.is_clear(span) { region.has_same_buffer(before, span) }
  }

  claim region.has_same_records(before)
  claim never panics
  claim never allocates

  if edit region.bytes(page) is some(bytes) and bytes.size == contents.size {
    bytes.copy_from(contents)
  }
}

// Writing to a buffer changes no page and no other buffer, and needs no copy on the heap.
pub fn write_buffer(edit region: Region, span: Span, contents: [u8]) {
  proved require region.holds(span)

  spec before = old region

  claim if before.is_clear(span) and contents.size == span.pages * before.layout.page_size {
    region.buffer(span) is some(bytes) and bytes == contents
  }

  // Only a span that's clear is written to, and no byte outside it changes.
  claim every at: Int {
    (before.is_clear(span) and span.start <= at < span.start + span.pages)
      or region.contents(at) == before.contents(at)
  }

  claim every page: Handle { region.has_same_bytes(before, page) }
  claim every other: Span {
    if before.holds(other) and other.start != span.start { region.has_same_buffer(before, other) }
  } by {
    // The other span has none of this one's positions.
    spans_are_apart(before, span, other)
  }

  claim region.has_same_records(before)
  claim never panics
  claim never allocates

  proof buffer_is_contents(region, span)
  if edit region.buffer(span) is some(bytes) and bytes.size == contents.size {
    bytes.copy_from(contents)
  }

  // The write stays in the span, where there's no page and no other span.
  prove every at: Int {
    span.start <= at < span.start + span.pages or region.contents(at) == before.contents(at)
  }
}

// Copies of the bytes that `edit_buffer` lent.
pub data Lent { target: List<u8>, source: List<u8>?, page: List<u8>? }

// `edit_buffer` lends just what `buffer` and `bytes` would, whatever has been drawn meanwhile. But
// it never lends the target as one of the others.
pub fn look_while_writing(
  edit region: Region,
  target: Span,
  source: Span,
  page: Handle,
  picture: [u8],
) -> Lent? {
  proved require region.holds(target) and region.holds(source)

  spec before = old region

  claim (result is not none) == before.is_clear(target)
  claim if result is some(lent) {
    before.buffer(target) is some(bytes) and lent.target == bytes
  }

  claim if result is some(lent) {
    if source.start != target.start and before.buffer(source) is some(bytes) {
      lent.source is some(seen) and seen == bytes
    } else {
      lent.source is none
    }
  }

  claim if result is some(lent) {
    if before.bytes(page) is some(bytes) {
      lent.page is some(seen) and seen == bytes
    } else {
      lent.page is none
    }
  }

  claim never panics

  region.edit_buffer(target, (edit frame, others) => {
    first_seen = copy frame
    if frame.size == picture.size { frame.copy_from(picture) }
    Lent { target: first_seen, source: copy others.buffer(source), page: copy others.bytes(page) }
  })
}

// Writing to a buffer while reading any others changes no page and no other buffer. Nothing is
// copied, in the region or on the heap.
pub fn write_while_reading(
  edit region: Region,
  target: Span,
  sources: [Span],
  pages: [Handle],
  picture: [u8],
) {
  proved require region.holds(target) and every source in sources { region.holds(source) }

  spec before = old region

  claim if before.is_clear(target) and picture.size == target.pages * before.layout.page_size {
    region.buffer(target) is some(bytes) and bytes == picture
  }

  // Only a span that's clear is written to, and no byte outside it changes.
  claim every at: Int {
    (before.is_clear(target) and target.start <= at < target.start + target.pages)
      or region.contents(at) == before.contents(at)
  }

  claim every page: Handle { region.has_same_bytes(before, page) }
  claim every other: Span {
    if before.holds(other) and other.start != target.start { region.has_same_buffer(before, other) }
  } by {
    spans_are_apart(before, target, other)
  }

  claim region.has_same_records(before)
  claim never panics
  claim never allocates
  claim Memory.copy_page never called and Memory.swap_pages never called
  claim Memory.wipe never called

  proof buffer_is_contents(region, target)
  _ = region.edit_buffer(target, (edit frame, others) => {
    for source in sources { _ = others.buffer(source) }
    for page in pages { _ = others.bytes(page) }
    if frame.size == picture.size { frame.copy_from(picture) }
  })

  prove every at: Int {
    target.start <= at < target.start + target.pages or region.contents(at) == before.contents(at)
  }
}

// Whatever is drawn on a protected span, no trace of it is left anywhere after the release. Every
// position is either all zeros, or has what it had before the drawing.
pub fn draw_and_release(edit region: Region, take span: Span, picture: [u8]) {
  proved require region.holds(span)
  proved require every at in span.start..span.start + span.pages { region.is_protected(at) }

  spec before = old region

  claim every at: Int {
    region.is_blank(at) or region.contents(at) == before.contents(at)
  }

  // If it had a buffer, all of that is zeros, including anything that was drawn on it earlier.
  claim if before.is_clear(span) {
    every at in span.start..span.start + span.pages { region.is_blank(at) }
  }

  write_buffer(edit region, span, picture)
  region.release(span)
}

// Whichever region a protected span is used with, a drawing lands only on positions that are
// protected there and have no page. Only `release` opens those again, and it wipes them.
pub fn draw_in_any_region(
  edit maker: Region,
  edit region: Region,
  pages: Count,
  alignment: Count,
  picture: [u8],
  reads_others: Bool,
) {
  claim every at: Int {
    region.contents(at) == (old region).contents(at) or region.will_wipe(at)
  }

  span = maker.begin_clearing(pages, alignment, is_protected: true)
  if reads_others {
    _ = region.edit_buffer(span, (edit bytes, _) => bytes.copy_from(picture))
  } else if edit region.buffer(span) is some(bytes) {
    bytes.copy_from(picture)
  }

  maker.release(span)
}

// A region, with every pin and span that it has given out. Since those can't be copied, forged or
// dropped, any program that uses them with their own region is some list of calls on a Session.
pub type Session { region: Region, pins: List<HeldPin> = [], spans: List<Span> = [] }
  // While a pin is held, its page is where the pin says, and a long-term one is outside the
  // reserve.
  claim every held in @pins { @region.position(held.pin.page) == held.pin.position }
  claim every held in @pins {
    not (held.is_long_term and @region.layout.reserves(held.pin.position))
  }

  // The region knows of just those pins, so one that has ended can't block a span.
  claim every page: Handle {
    @region.pins(page) == @pins.count(held => held.pin.page == page)
  }

  // It knows of each span too, which the claims on `step`, `buffer` and `release` depend on.
  claim every i, span in @spans {
    @region.holds(span) and every j in 0..i { @spans[j].start != span.start }
  }

type HeldPin { pin: Pin, is_long_term: Bool }

// A pin is named by its index in the session, and a span by its start. `step_all` takes the
// session's first few spans, and `put_last` can arrange for those to be any list of them.
pub type Call =
  | allocate_movable
  | allocate_unmovable
  | free(Handle)
  | write_page(Handle, List<u8>)
  | pin(Handle)
  | pin_long_term(Handle)
  | unpin(Size)
  | begin_clearing(Count, Count, Bool)
  | step(Size, Budget)
  | write_buffer(Size, List<u8>)
  | write_while_reading(Size, List<Handle>, List<u8>)
  | release(Size)
  | begin_pool(Count, PoolSize, PoolSize, Count, Bool)
  | step_all(Size, Budget)
  | put_last(Size)

pub fn Session.new(layout: Layout) -> Session { Session { region: Region.new(layout) } }

// Makes any calls, in any order, and carries on after a refusal.
pub fn Session.run(edit self, calls: [Call]) {
  spec before = old @region

  // A page that nobody frees or writes to reads the same bytes.
  claim every page: Handle {
    if before.bytes(page) is some(bytes) and not calls.any(call => call.touches(page)) {
      @region.bytes(page) is some(now) and now == bytes
    }
  } by {
    bytes_are_contents(before, page)
    bytes_are_contents(@region, page)
  }

  // An unmovable page stays where it is, outside the reserve, until it's freed.
  claim every page: Handle {
    if before.is_unmovable(page) and @region.position(page) is some(at) {
      before.position(page) == at and not before.layout.reserves(at)
    }
  }

  // Until it's released, a span gets no new borrower, none of its borrowers gains a pin, and it
  // stays protected or not, as it was.
  claim every span: Span {
    if before.holds(span) and not calls.has(:release(span.start)) {
      keeps_span(before, @region, span)
    }
  }

  // A buffer that nobody releases or writes to keeps its bytes.
  claim every span: Span {
    if before.holds(span)
        and before.is_clear(span)
        and not calls.any(call => call.touches_buffer(span.start)) {
      @region.has_same_buffer(before, span)
    }
  }

  // A freed page's handle never reaches another page.
  claim every page: Handle {
    if before.has_freed(page) { @region.bytes(page) is none }
  }

  // Every call ends, and none panics, short of 2^63 allocations or 2^56 pins on one page.
  claim terminates
  claim never panics except [
    page_table.next_serial,
    video_reserve.one_more_pin,
    video_reserve.foreign_pin,
    occupancy.foreign_span,
    video_reserve.repeated_span,
  ]
  claim video_reserve.foreign_pin never called and occupancy.foreign_span never called
  claim video_reserve.repeated_span never called

  for done, call in calls {
    // Each claim holds of the calls that have been made so far.
    invariant @region.layout == before.layout and @region.keeps_freed(before)
    invariant every page: Handle {
      if before.has(page) and not calls[..done].any(made => made.touches(page)) {
        @region.has(page) and @region.has_same_bytes(before, page)
      }
    }

    invariant every page: Handle {
      if before.is_unmovable(page) {
        @region.has_freed(page)
          or (@region.is_unmovable(page) and @region.place(page) == before.place(page))
      }
    }

    // A span stays held, which lets the next call's claims apply to it.
    invariant every span: Span {
      if before.holds(span) and not calls[..done].has(:release(span.start)) {
        keeps_span(before, @region, span)
      }
    }

    // A clear span stays clear, so no page's write can land in it.
    invariant every span: Span {
      if before.holds(span)
          and before.is_clear(span)
          and not calls[..done].any(made => made.touches_buffer(span.start)) {
        keeps_span(before, @region, span) and @region.has_same_buffer(before, span)
      }
    }

    @perform(call) catch _ {}
  }
}

spec fn Call.touches(self, page: Handle) -> Bool {
  match self {
    :free(freed) => freed == page
    :write_page(written, _) => written == page
    else => false
  }
}

spec fn Call.touches_buffer(self, start: Size) -> Bool {
  match self {
    :release(released) => released == start
    :write_buffer(written, _) | :write_while_reading(written, _, _) => written == start
    else => false
  }
}

spec fn keeps_span(before: Region, after: Region, span: Span) -> Bool {
  after.holds(span)
    and (every at in span.start..span.start + span.pages {
      after.is_protected(at) == before.is_protected(at)
    })
    and every page: Handle {
      if after.is_in(span, page) {
        before.is_in(span, page) and after.pins(page) <= before.pins(page)
      }
    }
}

fn Session.perform(edit self, call: Call) {
  spec before = old @region

  claim @region.layout == before.layout
    and @region.keeps_freed(before)
    and @region.keeps_fixed_pages(before)
  claim every page: Handle {
    if before.has(page) {
      @region.has(page) or (call == :free(page) and @region.has_freed(page))
    }
  }

  claim every page: Handle { call.touches(page) or @region.has_same_bytes(before, page) }
  claim every span: Span {
    if before.holds(span) and call != :release(span.start) { keeps_span(before, @region, span) }
  }

  claim every span: Span {
    if before.holds(span) and before.is_clear(span) and not call.touches_buffer(span.start) {
      @region.has_same_buffer(before, span)
    }
  }

  claim never panics except [
    page_table.next_serial,
    video_reserve.one_more_pin,
    video_reserve.foreign_pin,
    occupancy.foreign_span,
    video_reserve.repeated_span,
  ]
  claim video_reserve.foreign_pin never called and occupancy.foreign_span never called
  claim video_reserve.repeated_span never called

  match call {
    :allocate_movable => _ = @region.allocate_movable()
    :allocate_unmovable => _ = @region.allocate_unmovable()
    :free(page) => @region.free(page)
    :write_page(page, bytes) => write_page(edit @region, page, bytes)
    :pin(page) => @pins.push(HeldPin { pin: @region.pin(page), is_long_term: false })
    :pin_long_term(page) =>
      @pins.push(HeldPin { pin: @region.pin_long_term(page), is_long_term: true })
    :unpin(index) => if index < @pins.size { @region.unpin(@pins.remove(index).pin) }
    :begin_clearing(pages, alignment, is_protected) =>
      @spans.push(@region.begin_clearing(pages, alignment, is_protected))
    :step(start, budget) => if @find_span(start) is some(index) {
      _ = @region.step(@spans[index], budget)
    }
    :write_buffer(start, bytes) => if @find_span(start) is some(index) {
      write_buffer(edit @region, @spans[index], bytes)
    }
    :write_while_reading(start, pages, bytes) => if @find_span(start) is some(index) {
      write_while_reading(edit @region, @spans[index], @spans, pages, bytes)
    }
    :release(start) => if @find_span(start) is some(index) { @region.release(@spans.remove(index)) }
    :begin_pool(pages, fewest, most, alignment, is_protected) => if fewest <= most {
      @spans.append(@region.begin_pool(pages, fewest, most, alignment, is_protected))
    }
    :step_all(count, budget) => if count <= @spans.size {
      _ = @region.step_all(@spans[..count], budget)
    }
    :put_last(start) => if @find_span(start) is some(index) { @spans.push(@spans.remove(index)) }
  }
}

fn Session.find_span(self, start: Size) -> Size? { @spans.find_where(span => span.start == start) }
