// Claims on any sequence of calls. proved.stet says which rules of NOTES.md they prove.

part of proved

// A region, with every pin and span that it has given out. Since those can't be copied, forged or
// dropped, any program that uses them with their own region is some list of operations on a Ledger.
pub type Ledger { region: Region, pins: List<HeldPin> = [], spans: List<Span> = [] }
  // Rule 3: While a pin is held, its page is where the pin says, and a long-term one is outside the
  // reserve.
  claim every held in @pins { @region.position(held.pin.page) == held.pin.position }
  claim every held in @pins {
    not (held.is_long_term and @region.layout.reserves(held.pin.position))
  }

  // Rule 4: The region knows of just those pins, so one that has ended can't block a span.
  claim every page: Handle {
    @region.pins(page) == @pins.count(held => held.pin.page == page)
  }

  // It knows of each span too, which the claims on `step`, `buffer` and `release` depend on.
  claim every i, span in @spans {
    @region.holds(span) and every j in 0..i { @spans[j].start != span.start }
  }

type HeldPin { pin: Pin, is_long_term: Bool }

// A pin is named by its index in the ledger, and a span by its start. `step_all` takes the
// ledger's first few spans, and `put_last` can arrange for those to be any list of them.
pub type Operation =
  | allocate_movable
  | allocate_unmovable
  | free(Handle)
  | write_page(Handle, List<u8>)
  | pin(Handle)
  | pin_long_term(Handle)
  | unpin(Size)
  | begin_clearing(Count, Count, Bool)
  | step(Size, Budget)
  | write_buffer(Size, List<u8>)
  | write_while_reading(Size, List<Handle>, List<u8>)
  | release(Size)
  | begin_pool(Count, PoolSize, PoolSize, Count, Bool)
  | step_all(Size, Budget)
  | put_last(Size)

pub fn Ledger.new(layout: Layout) -> Ledger { Ledger { region: Region.new(layout) } }

// Makes any calls, in any order, and carries on after a refusal.
pub fn Ledger.run(edit self, operations: [Operation]) {
  spec before = old @region

  // Rules 1 and 2: A page that nobody frees or writes to reads the same bytes.
  claim every page: Handle {
    if before.bytes(page) is some(bytes)
        and not operations.any(operation => operation.touches(page)) {
      @region.bytes(page) is some(now) and now == bytes
    }
  } by {
    bytes_are_contents(before, page)
    bytes_are_contents(@region, page)
  }

  // Rule 3: An unmovable page stays where it is, outside the reserve, until it's freed.
  claim every page: Handle {
    if before.is_unmovable(page) and @region.position(page) is some(at) {
      before.position(page) == at and not before.layout.reserves(at)
    }
  }

  // Rule 4: Until it's released, a span gets no new borrower, none of its borrowers gains a pin,
  // and it stays protected or not, as it was.
  claim every span: Span {
    if before.holds(span) and not operations.has(:release(span.start)) {
      keeps_span(before, @region, span)
    }
  }

  // Rule 1: A buffer that nobody releases or writes to keeps its bytes.
  claim every span: Span {
    if before.holds(span)
        and before.is_clear(span)
        and not operations.any(operation => operation.touches_buffer(span.start)) {
      @region.has_same_buffer(before, span)
    }
  }

  // Rule 1: A freed page's handle never reaches another page.
  claim every page: Handle {
    if before.has_freed(page) { @region.bytes(page) is none }
  }

  // Every call ends, and none panics, short of 2^63 allocations or 2^56 pins on one page.
  claim terminates
  claim never panics except [
    page_table.next_serial,
    video_reserve.one_more_pin,
    video_reserve.foreign_pin,
    occupancy.foreign_span,
    video_reserve.repeated_span,
  ]
  claim video_reserve.foreign_pin never called and occupancy.foreign_span never called
  claim video_reserve.repeated_span never called

  for done, operation in operations {
    // Each claim holds of the calls that have been made so far.
    invariant @region.layout == before.layout and @region.keeps_freed(before)
    invariant every page: Handle {
      if before.has(page) and not operations[..done].any(made => made.touches(page)) {
        @region.has(page) and @region.has_same_bytes(before, page)
      }
    }

    invariant every page: Handle {
      if before.is_unmovable(page) {
        @region.has_freed(page)
          or (@region.is_unmovable(page) and @region.place(page) == before.place(page))
      }
    }

    // A span stays held, which lets the next call's claims apply to it.
    invariant every span: Span {
      if before.holds(span) and not operations[..done].has(:release(span.start)) {
        keeps_span(before, @region, span)
      }
    }

    // A clear span stays clear, so no page's write can land in it.
    invariant every span: Span {
      if before.holds(span)
          and before.is_clear(span)
          and not operations[..done].any(made => made.touches_buffer(span.start)) {
        keeps_span(before, @region, span) and @region.has_same_buffer(before, span)
      }
    }

    @perform(operation) catch _ {}
  }
}

spec fn Operation.touches(self, page: Handle) -> Bool {
  match self {
    :free(freed) => freed == page
    :write_page(written, _) => written == page
    else => false
  }
}

spec fn Operation.touches_buffer(self, start: Size) -> Bool {
  match self {
    :release(released) => released == start
    :write_buffer(written, _) | :write_while_reading(written, _, _) => written == start
    else => false
  }
}

spec fn keeps_span(before: Region, after: Region, span: Span) -> Bool {
  after.holds(span)
    and (every at in span.start..span.start + span.pages {
      after.is_protected(at) == before.is_protected(at)
    })
    and every page: Handle {
      if after.is_in(span, page) {
        before.is_in(span, page) and after.pins(page) <= before.pins(page)
      }
    }
}

fn Ledger.perform(edit self, operation: Operation) {
  spec before = old @region

  claim @region.layout == before.layout
    and @region.keeps_freed(before)
    and @region.keeps_fixed_pages(before)
  claim every page: Handle {
    if before.has(page) {
      @region.has(page) or (operation == :free(page) and @region.has_freed(page))
    }
  }

  claim every page: Handle {
    operation.touches(page) or @region.has_same_bytes(before, page)
  }

  claim every span: Span {
    if before.holds(span) and operation != :release(span.start) {
      keeps_span(before, @region, span)
    }
  }

  claim every span: Span {
    if before.holds(span) and before.is_clear(span) and not operation.touches_buffer(span.start) {
      @region.has_same_buffer(before, span)
    }
  }

  claim never panics except [
    page_table.next_serial,
    video_reserve.one_more_pin,
    video_reserve.foreign_pin,
    occupancy.foreign_span,
    video_reserve.repeated_span,
  ]
  claim video_reserve.foreign_pin never called and occupancy.foreign_span never called
  claim video_reserve.repeated_span never called

  match operation {
    :allocate_movable => _ = @region.allocate_movable()
    :allocate_unmovable => _ = @region.allocate_unmovable()
    :free(page) => @region.free(page)
    :write_page(page, bytes) => write_page(edit @region, page, bytes)
    :pin(page) => @pins.push(HeldPin { pin: @region.pin(page), is_long_term: false })
    :pin_long_term(page) =>
      @pins.push(HeldPin { pin: @region.pin_long_term(page), is_long_term: true })
    :unpin(index) => if index < @pins.size { @region.unpin(@pins.remove(index).pin) }
    :begin_clearing(pages, alignment, is_protected) =>
      @spans.push(@region.begin_clearing(pages, alignment, is_protected))
    :step(start, budget) => if @find_span(start) is some(index) {
      _ = @region.step(@spans[index], budget)
    }
    :write_buffer(start, bytes) => if @find_span(start) is some(index) {
      write_buffer(edit @region, @spans[index], bytes)
    }
    :write_while_reading(start, pages, bytes) => if @find_span(start) is some(index) {
      write_while_reading(edit @region, @spans[index], @spans, pages, bytes)
    }
    :release(start) => if @find_span(start) is some(index) { @region.release(@spans.remove(index)) }
    :begin_pool(pages, fewest, most, alignment, is_protected) => if fewest <= most {
      @spans.append(@region.begin_pool(pages, fewest, most, alignment, is_protected))
    }
    :step_all(count, budget) => if count <= @spans.size {
      _ = @region.step_all(@spans[..count], budget)
    }
    :put_last(start) => if @find_span(start) is some(index) { @spans.push(@spans.remove(index)) }
  }
}

fn Ledger.find_span(self, start: Size) -> Size? { @spans.find_where(span => span.start == start) }
