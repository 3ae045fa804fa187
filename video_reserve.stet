// A page allocator that lends a contiguous reserve to movable pages, and clears it again in small
// steps when playback needs its frame buffers.

pub module

// rules.stet defines the words that the claims use.
part rules, proofs/region, proofs/pool, proofs/joint_step

import ./core/bit_tree { count_is_zero }
import ./core/layout as layouts
import ./core/memory { Memory, Surroundings }
import ./core/occupancy { ClosedSpan, Occupancy, span_is_closed }
import ./core/page_table { PageTable, swapped }
import ./core/pool_search
import ./core/slot_choice
import ./core/span_search

// The shape of a region, as in `Layout { pages: 1024, reserve_start: 768, reserve_pages: 256 }`.
// Its `page_size` is 4096 bytes unless you give another.
pub type Layout = layouts.Layout
pub type BadLayout = layouts.BadLayout

// Refers to a page wherever it moves, and to nothing once the page is freed. Use it only with the
// region that it came from.
pub type Handle = page_table.Handle

// Holds a page at its position until it's given to `unpin`, which has to happen on every path.
pub unique type Pin { pub readonly page: Handle, pub readonly position: Size } must finish

// Keeps a part of the reserve for playback until it's given to `release`, which has to happen on
// every path. Its start and its size are in pages.
pub unique type Span {
  pub readonly start: Size,
  pub readonly pages: Size,
  pub readonly is_protected: Bool,
} must finish

// Returns the region's own record of a span, and panics if it has none that matches.
fn Span.record(self, occupancy: Occupancy) -> ClosedSpan {
  occupancy.span_at(@start, @pages, @is_protected)
}

// Returns the positions from..to of a span's buffer. It has one once its last borrower has left.
fn Span.buffer_positions(self, occupancy: Occupancy) -> (Size, Size)? {
  closed = @record(occupancy)
  if closed.borrowers > 0 { return none }
  (closed.start, closed.end())
}

// What a step did: how many pages it copied, and how many borrowers are still in the span.
pub data Progress { copied: Size, remaining: Size, status: Status }

// What a step over several spans did. `remaining` and `status` are about all of them together, and
// `ready` counts those that have no borrower, including any that had none before.
pub data JointProgress { copied: Budget, remaining: Size, ready: Size, status: Status }

pub type Status =
  | cleared          // The span's buffer is ready.
  | under_way        // The budget ran out, and another step can copy more.
  | blocked(Handle)  // Only pinned pages are left, and this is the first of them.

// A number of pages that's at least 1.
pub type Count = span_search.Count

// A number of buffers, from 1 to 64.
pub type PoolSize = slot_choice.PoolSize

// The most pages that one step may copy.
pub type Budget = Int where it >= 0

// Why a call did nothing.
pub type Refusal =
  | short_of(Size)    // This many more pages would have to be freed first.
  | no_ordinary_page  // Every page outside the reserve is unmovable or pinned.
  | pinned            // The page would have to be freed or moved, and a pin holds it.
  | no_span           // No such span fits in the reserve beside those that are already held.
  | already_freed

Refusal is Shown {
  fn text(self) -> Text {
    match self {
      :short_of(pages) => "the region is {pages.with_noun("page")} short"
      :no_ordinary_page => "no page outside the reserve can make room"
      :pinned => "the page is pinned"
      :no_span => "no span of that size and alignment fits in the reserve"
      :already_freed => "the page has been freed"
    }
  }
}

// A block of memory, part of which is the reserve. Being unique, it's never copied by mistake.
pub unique type Region {
  pub readonly layout: Layout,
  memory: Memory,
  table: PageTable,
  occupancy: Occupancy,
}
  claim @occupancy.layout == @layout and @table.positions() == @layout.pages
  claim @memory.pages == @layout.pages and @memory.page_size == @layout.page_size
  claim records_agree(@table, @occupancy)
  claim @table.size == @occupancy.used() and @occupancy.spare() >= 0

  // An unmovable page is never in the reserve.
  claim every handle: Handle {
    if @table.page(handle) is some(page) and page.kind == :unmovable {
      not @layout.reserves(page.position)
    }
  }

  // These hold for every call that changes a region, including any that's added later. What
  // `bytes`, `buffer` and `edit_buffer` let a caller change is in proved.stet.
  claim every method except [bytes, buffer, edit_buffer] {
    @layout == old @layout and @harms_nobody(old self)
  }
  claim every pub method except [bytes, buffer, edit_buffer] {
    if fails { identical(self, old self) }
  }
  claim every method except [
    bytes,
    buffer,
    edit_buffer,
    begin_clearing,
    begin_pool,
    close_all,
    release,
  ] { @has_same_spans(old self) }

  // No call borrows the bytes to copy them itself. Only these have Memory copy them, and each has
  // its own limit.
  claim every method except [bytes, buffer, edit_buffer] { Memory.lent_offset never called }
  claim every pub method except [
    bytes,
    buffer,
    edit_buffer,
    allocate_unmovable,
    pin,
    pin_long_term,
    step,
    step_all,
  ] { Memory.copy_page never called }
  claim every pub method except [bytes, buffer, edit_buffer, pin_long_term] {
    Memory.swap_pages never called
  }

  // Only a release wipes.
  claim every method except [bytes, buffer, edit_buffer, release] { Memory.wipe never called }

pub fn Region.new(layout: Layout) -> Region fails BadLayout {
  claim fails == not layout.is_valid()
  claim if succeeds {
    result.layout == layout and result.available() == layout.pages
  }

  claim if succeeds {
    every handle: Handle { not result.has(handle) }
  }

  claim terminates
  claim never panics

  if layout.problem() is some(problem) { fail problem }

  Region {
    layout,
    memory: Memory.new(layout.pages, layout.page_size),
    table: PageTable.new(layout.pages),
    occupancy: Occupancy.new(layout),
  }
}

// Returns how many more pages can be allocated. A borrower in a span counts twice, since a free
// page is kept for it to move to.
pub fn Region.available(self) -> Size {
  claim result == @occupancy.spare()
  claim never panics
  claim never allocates

  @layout.pages - @table.size - @occupancy.closed_pages
}

// Allocates a page that may borrow from the reserve, and that moves when it has to. Its bytes are
// whatever was there before.
pub fn Region.allocate_movable(edit self) -> Handle fails Refusal {
  claim fails == ((old self).available() == 0)
  claim if succeeds { @has_added(old self, result) and not @is_unmovable(result) }
  claim identical(@memory, old @memory)
  claim never panics except [page_table.next_serial]
  claim never allocates

  @check_room(1)
  position = @vacancy()
  @occupancy.occupy(position)
  @table.insert(position, :movable)
}

// Allocates a page outside the reserve, which stays where it is until it's freed. If all of those
// are in use, one movable page is copied into the reserve to make room. Its bytes are whatever was
// there before.
pub fn Region.allocate_unmovable(edit self) -> Handle fails Refusal {
  claim if succeeds {
    @position(result) is some(at) and not 0 <= at - @layout.reserve_start < @layout.reserve_pages
  }

  claim fails == ((old self).available() == 0 or not (old self).can_make_ordinary_room())
  claim if succeeds { @has_added(old self, result) and @is_unmovable(result) }
  claim Memory.copy_page.calls.size <= 1
  claim never panics except [page_table.next_serial]
  claim never allocates

  position = @occupancy.ordinary_position() else fail :no_ordinary_page
  @check_room(1)
  if not @occupancy.is_free(position) { @move(position, @vacancy()) }
  @occupancy.occupy(position)
  @occupancy.fix(position)
  @table.insert(position, :unmovable)
}

pub fn Region.free(edit self, handle: Handle) fails Refusal {
  claim fails == (not (old self).has(handle) or (old self).pins(handle) > 0)
  claim if succeeds {
    @has_freed(handle) and @available() == (old self).available() + 1
  }

  claim @has_same_others(old self, handle)
  claim never panics
  claim never allocates

  page = @table.get(handle) else fail :already_freed
  if page.pins > 0 { fail :pinned }
  if page.kind == :unmovable { @occupancy.loosen(page.position) }
  @occupancy.vacate(page.position)
  @table.remove(page.position)
}

// Returns the page's own bytes, which `edit bytes = region.bytes(handle) else …` can change in
// place, or none if it has been freed.
pub fn Region.bytes(self, handle: Handle) -> edit [u8]? {
  position = try @position(handle)
  @memory.at(position, position + 1)
}

// Returns where the page is now, in pages from the start of the region, or none if it has been
// freed.
pub fn Region.position(self, handle: Handle) -> Size? {
  claim result == @place(handle)
  claim never panics
  claim never allocates

  Int((try @table.get(handle)).position)
}

// Pins a page where it is, for a short job such as one transfer to a device. But new pins mustn't
// keep a span from clearing, so a borrower in a span that's held is moved out first, into the room
// that's kept for it. That's refused while the borrower is pinned.
pub fn Region.pin(edit self, handle: Handle) -> Pin fails Refusal {
  spec before = old self
  spec was_in_span = before.place(handle) is some(at) and before.is_closed(at)

  claim if not before.has(handle) {
    fails :already_freed
  } else if was_in_span and before.pins(handle) > 0 {
    fails :pinned
  } else {
    succeeds
  }

  claim if succeeds { @has_granted(before, handle, result) }

  // It moves and copies only a page that has to leave a span.
  claim every other: Handle {
    (was_in_span and other == handle) or @place(other) == before.place(other)
  }

  claim Memory.copy_page.calls.size <= Int(was_in_span)
  claim never panics except [one_more_pin]
  claim never allocates

  page = @table.get(handle) else fail :already_freed
  if @occupancy.is_in_span(page.position) {
    if page.pins > 0 { fail :pinned }
    @move(page.position, @vacancy())
  }

  @pin_in_place(handle)
}

// Pins a page outside the reserve, for as long as you like. A borrower is moved out first, which
// may send one other movable page into the reserve. That's refused while the borrower is pinned.
pub fn Region.pin_long_term(edit self, handle: Handle) -> Pin fails Refusal {
  claim if succeeds {
    @has_granted(old self, handle, result) and not @layout.reserves(result.position)
  }

  claim succeeds
    == ((old self).place(handle) is some(at)
      and (not @layout.reserves(at)
        or ((old self).pins(handle) == 0 and (old self).can_make_ordinary_room())))

  // It makes two copies at most, or else one swap.
  claim Memory.copy_page.calls.size <= 2 and Memory.swap_pages.calls.size <= 1
  claim Memory.copy_page never called or Memory.swap_pages never called
  claim never panics except [one_more_pin]
  claim never allocates

  page = @table.get(handle) else fail :already_freed
  if @layout.is_reserved(page.position) {
    if page.pins > 0 { fail :pinned }
    @move_out_of_reserve(page.position)
  }

  @pin_in_place(handle)
}

fn Region.pin_in_place(edit self, handle: Handle) -> Pin {
  proved require @place(handle) is some(at) and not @is_closed(at)

  claim @has_granted(old self, handle, result)
  claim every other: Handle { @place(other) == (old self).place(other) }
  claim never panics except [one_more_pin]

  page = @table.get(handle) else panic("the caller has found the page")
  if page.pins == 0 and page.kind == :movable { @occupancy.fix(page.position) }
  @table.set_pins(handle, one_more_pin(page.pins))
  Pin { page: handle, position: page.position }
}

// Ends a pin of either kind. The page may move again once its last pin has ended.
pub fn Region.unpin(edit self, take pin: Pin) {
  // It panics unless the page is pinned just where the pin says.
  claim (old self).is_pinned_as(pin)

  claim @has(pin.page) and @pins(pin.page) == (old self).pins(pin.page) - 1
  claim @has_same_others(old self, pin.page) and @available() == (old self).available()
  claim if (old self).is_pinned_as(pin) { foreign_pin never called }
  claim never panics except [foreign_pin]
  claim never allocates

  Pin { page: handle, position } = take pin
  page = @table.get(handle) else foreign_pin()
  if page.pins == 0 or page.position != position { foreign_pin() }
  @table.set_pins(handle, page.pins - 1)
  if page.pins == 1 and page.kind == :movable { @occupancy.loosen(page.position) }
}

// This panics only if one page has 2^56 pins.
fn one_more_pin(pins: Size) -> Size { pins + 1 }

fn foreign_pin() -> never { panic("the pin is from another region") }

// Chooses a span of the reserve whose start is a multiple of `alignment`, and closes it to new
// borrowers. It has the fewest pinned pages, and of those, the fewest pages to copy. Nothing is
// copied yet, but room is kept for all of its borrowers. If it's protected, `release` wipes it.
pub fn Region.begin_clearing(
  edit self,
  pages: Count,
  alignment: Count = 1,
  is_protected: Bool = false,
) -> Span fails Refusal {
  spec before = old self
  spec is_possible = any start in 0..before.layout.pages {
    before.has_place_for(start, pages, alignment)
  }

  // It's refused only if no span fits, or the borrowers would have nowhere to go.
  claim if not is_possible {
    fails :no_span
  } else if before.available() < pages {
    fails :short_of(missing) and missing == pages - before.available()
  } else {
    succeeds
  }

  claim if succeeds {
    result.pages == pages
      and result.is_protected == is_protected
      and before.has_place_for(result.start, pages, alignment)
  }

  // No span that it could have chosen is cheaper.
  claim if succeeds {
    every other in 0..@layout.pages {
      if before.has_place_for(other, pages, alignment) {
        before.prefers(result.start, other, pages)
      }
    }
  } by {
    counts_agree(before, result.start, result.start + pages)
    counts_agree(before, other, other + pages)
  }

  claim if succeeds {
    @has_closed(before, result) and @available() == before.available() - pages
  }

  claim if succeeds {
    every at: Int {
      @is_protected(at)
        == if result.start <= at < result.start + pages {
          is_protected
        } else {
          before.is_protected(at)
        }
    }
  }

  claim @has_same_pages(before) and identical(@memory, before.memory)
  claim never panics

  chosen = @occupancy.cheapest_span(pages, alignment) else fail :no_span
  @check_room(pages)
  @occupancy.close(chosen, pages, is_protected)
  Span { start: chosen.start, pages, is_protected }
}

// Chooses equal spans all at once, and returns them in order of position. There are as many as have
// both a place and room, from `fewest` to `most`. Together they have the fewest pinned pages, and
// then the fewest pages to copy. Each is then just like a span from `begin_clearing`.
pub fn Region.begin_pool(
  edit self,
  pages: Count,
  fewest: PoolSize,
  most: PoolSize,
  alignment: Count = 1,
  is_protected: Bool = false,
) -> List<Span> fails Refusal {
  require fewest <= most

  spec before = old self
  spec is_possible = any other: List<Int> {
    other.size == fewest and before.has_place_for_pool(other, pages, alignment)
  }

  // It's refused only if the fewest have no place, or no room.
  claim if not is_possible {
    fails :no_span
  } else if before.available() < fewest * pages {
    fails :short_of(missing) and missing == fewest * pages - before.available()
  } else {
    succeeds
  }

  claim if succeeds {
    fewest <= result.size <= most
      and before.has_place_for_pool(starts_of(result), pages, alignment)
      and every span in result { span.pages == pages and span.is_protected == is_protected }
  }

  // No pool that it could have chosen is larger, or as large and cheaper.
  claim if succeeds {
    every other: List<Int> {
      if other.size <= most
          and other.size * pages <= before.available()
          and before.has_place_for_pool(other, pages, alignment) {
        other.size < result.size or before.prefers_pool(starts_of(result), other, pages)
      }
    }
  }

  claim if succeeds {
    @has_closed_all(before, result) and @available() == before.available() - result.size * pages
  }

  claim if succeeds { @has_set_protection(before, result, is_protected) }
  claim @has_same_pages(before) and every handle: Handle { @place(handle) == before.place(handle) }
  claim identical(@memory, before.memory)
  claim terminates
  claim never panics

  // Even if the fewest have no room, the refusal depends on whether they have a place.
  wanted = (@available() / pages).clamp(fewest, most)
  starts = pool_search.best_pool(@occupancy, pages, alignment, wanted)
  proof best_pool_is_preferred(before, starts, pages, alignment, wanted)
  if starts.size < fewest { fail :no_span }
  proof fewest_have_a_place(before, starts, pages, alignment, fewest)
  @check_room(fewest * pages)
  @close_all(starts, pages, is_protected)
}

fn Region.close_all(edit self, starts: [Int], pages: Count, is_protected: Bool) -> List<Span> {
  proved require @has_place_for_pool(starts, pages, 1) and starts.size * pages <= @available()

  spec before = old self

  claim starts_of(result) == starts
    and every span in result { span.pages == pages and span.is_protected == is_protected }
  claim @has_closed_all(before, result) and @available() == before.available() - starts.size * pages
  claim @has_set_protection(before, result, is_protected)
  claim @table == before.table
  claim never panics

  var pool = List<Span>()
  for done, start in starts {
    invariant @occupancy.closed_pages == before.occupancy.closed_pages + done * pages
    invariant pool.size == done and every rank, span in pool {
      span.start == starts[rank] and span.pages == pages and span.is_protected == is_protected
    }

    @occupancy.close(@occupancy.candidate_at(start, pages), pages, is_protected)
    pool.push(Span { start, pages, is_protected })
  }

  pool
}

// Moves up to `budget` borrowers out of the span, passing over those that are pinned. Its time
// depends on the budget and not on the span's size. With a budget of 0, it only reports.
pub fn Region.step(edit self, span: Span, budget: Budget) -> Progress {
  spec before = old self
  spec end = span.start + span.pages

  // It panics unless the region holds just this span.
  claim before.holds(span)

  // It moves as many unpinned borrowers as the budget allows, and no other page.
  claim result.copied
        == min(budget, before.pages_in(span.start, end) - before.pinned_in(span.start, end))
      and result.remaining == before.pages_in(span.start, end) - result.copied by {
    counts_agree(before, span.start, end)
  }

  claim every handle: Handle {
    before.is_in(span, handle) or @place(handle) == before.place(handle)
  }

  // Its report is true.
  claim result.remaining == @pages_in(span.start, end) by { counts_agree(self, span.start, end) }
  claim @is_true_of(span, result.status)
  claim (result.status == :cleared) == (result.remaining == 0)
  claim if result.status == :under_way { result.copied == budget }

  // It keeps to its budget, however the copies are counted.
  claim Region.move.calls.size == result.copied and result.copied <= budget
  claim Region.exchange never called
  claim Memory.copy_page.calls.size == result.copied

  claim @has_same_pages(before) and @available() == before.available()
  claim if before.holds(span) { occupancy.foreign_span never called }
  claim never panics except [occupancy.foreign_span]
  claim terminates
  claim never allocates

  closed = span.record(@occupancy)
  proof span_is_closed(@occupancy, closed.start, closed.end())
  var copied: Size = 0
  while copied < budget and @occupancy.first_loose_in(closed) is some(position) {
    invariant @layout == old @layout and @harms_nobody(old self) and @has_same_spans(old self)
    invariant @has_same_pages(old self) and @table.size == old @table.size
    invariant @occupancy.pages_in(closed.start, closed.end()) == closed.borrowers - copied
    invariant every handle: Handle {
      @place(handle) == before.place(handle)
        or (before.place(handle) is some(was) and closed.start <= was < closed.end())
    }

    // The page is in a span, so there's a position that's kept for it.
    prove @occupancy.is_closed(position)
    @move(position, @vacancy())
    copied += 1
  }

  proof count_is_zero(@occupancy.loose, closed.start, closed.end())
  proof count_is_zero(@occupancy.fixed, closed.start, closed.end())
  Progress { copied, remaining: closed.borrowers - copied, status: @status(closed) }
}

fn Region.status(self, span: ClosedSpan) -> Status {
  if @occupancy.first_loose_in(span) is not none { return :under_way }
  pinned = @occupancy.first_fixed_in(span) else return :cleared
  :blocked(@table.handle_at(pinned))
}

// Moves up to `budget` borrowers out of any spans that you hold, so that as many as possible are
// ready. It moves all of one span's unpinned borrowers before it touches the next. Spans with no
// pinned page go first, and each group goes by fewest borrowers and then by lowest start. It looks
// through the list once for each span that it touches, and takes no longer if the spans are large.
pub fn Region.step_all(edit self, spans: [Span], budget: Budget) -> JointProgress {
  spec before = old self

  // It panics unless the region holds each of these spans.
  claim every span in spans { before.holds(span) }

  // It moves their borrowers in turn, and no other page.
  claim @has_kept_order(before, spans)
  claim every handle: Handle {
    @place(handle) == before.place(handle) or any span in spans { before.is_in(span, handle) }
  }

  claim if are_distinct(spans) {
    result.remaining == spans.sum(span => before.borrowers(span)) - result.copied
  }

  // Its report is true, and it stops only when the budget is spent or no borrower can move.
  claim result.remaining == spans.sum(span => @borrowers(span))
  claim result.ready == spans.count(span => @borrowers(span) == 0)
  claim @is_true_of_all(spans, result.status)
  claim if result.status == :under_way { result.copied == budget }

  // It keeps to its budget, and no other way to share that out would leave more spans ready.
  claim Memory.copy_page.calls.size == result.copied and result.copied <= budget
  claim every shares: List<Int> {
    if are_distinct(spans)
        and shares.size == spans.size
        and shares.all(share => share >= 0)
        and shares.sum() <= budget {
      before.ready_with(spans, shares) <= result.ready
    }
  } by {
    no_shares_do_better(before, self, spans, shares)
  }

  claim @has_same_pages(before) and @available() == before.available()
  claim if (every span in spans { before.holds(span) }) { occupancy.foreign_span never called }
  claim if are_distinct(spans) { repeated_span never called }
  claim never panics except [occupancy.foreign_span, repeated_span]
  claim terminates
  claim never allocates

  var copied: Budget = 0
  while copied < budget and @next_to_clear(spans) is some(index) {
    invariant @layout == before.layout and @harms_nobody(before) and @has_same_spans(before)
    invariant @has_same_pages(before) and @available() == before.available()

    // The order has been kept so far, and only the end of the budget leaves a span partly done.
    invariant has_stepped(before, self, spans, copied)
    invariant copied == budget or is_between_spans(before, self, spans)
    decreases budget - copied

    spec earlier = self
    moved = @step(spans[index], budget - copied).copied
    proof step_takes_its_turn(before, earlier, self, spans, index, copied, moved)
    copied += moved
  }

  @joint_progress(spans, copied)
}

// A span's place in the order of `step_all`.
data Turn { is_pinned: Bool, borrowers: Size, start: Size }

Turn is Ordered

// Returns the index of the span whose turn is first, of those that have an unpinned borrower. A
// step changes no other span's turn, so asking again gives the order that held when `step_all`
// began.
fn Region.next_to_clear(self, spans: [Span]) -> Size? {
  claim every span in spans { @holds(span) }
  claim match result {
    some(index) => index < spans.size and is_next(self, spans, spans[index])
    none => every span in spans { not @has_unpinned(span) }
  }

  claim if (every span in spans { @holds(span) }) { occupancy.foreign_span never called }
  claim never panics except [occupancy.foreign_span]

  var next: Size? = none, first_turn: Turn? = none
  for index, span in spans {
    invariant match next {
      some(at) => at < index
        and is_next(self, spans[..index], spans[at])
        and first_turn is some(first)
        and is_turn_of(self, spans[at], first)
      none => first_turn is none and every seen in spans[..index] { not @has_unpinned(seen) }
    }

    closed = span.record(@occupancy)
    proof span_counts_agree(self, span)
    if @occupancy.first_loose_in(closed) is none { continue }
    is_pinned = @occupancy.first_fixed_in(closed) is not none
    turn = Turn { is_pinned, borrowers: closed.borrowers, start: closed.start }
    if first_turn is some(earlier) and earlier <= turn { continue }
    next = index
    first_turn = turn
  }

  next
}

fn Region.joint_progress(self, spans: [Span], copied: Budget) -> JointProgress {
  claim every span in spans { @holds(span) }
  claim result.copied == copied and result.remaining == spans.sum(span => @borrowers(span))
  claim result.ready == spans.count(span => @borrowers(span) == 0)
  claim @is_true_of_all(spans, result.status)
  claim (result.status == :under_way) == any span in spans { @has_unpinned(span) }
  claim if (every span in spans { @holds(span) }) { occupancy.foreign_span never called }
  claim if are_distinct(spans) { repeated_span never called }
  claim never panics except [occupancy.foreign_span, repeated_span]

  var remaining: Size = 0, ready: Size = 0, is_under_way = false, lowest_pinned: Size? = none
  for index, span in spans {
    spec seen = spans[..index]

    invariant every other in seen { @holds(other) }
    invariant remaining == seen.sum(other => @borrowers(other))
    invariant ready == seen.count(other => @borrowers(other) == 0)
    invariant is_under_way == any other in seen { @has_unpinned(other) }
    invariant is_lowest_pinned(self, seen, lowest_pinned)

    closed = span.record(@occupancy)
    proof span_counts_agree(self, span)
    proof if are_distinct(spans) { borrowers_fit(self, spans[..index + 1]) }
    remaining = Size.of(remaining + closed.borrowers) else repeated_span()
    if closed.borrowers == 0 { ready += 1 }
    if @occupancy.first_loose_in(closed) is not none { is_under_way = true }
    if @occupancy.first_fixed_in(closed) is some(pinned) {
      lowest_pinned = min(pinned, lowest_pinned else pinned)
    }
  }

  proof statuses_are_true(self, spans, lowest_pinned)
  status: Status = if is_under_way {
    :under_way
  } else if lowest_pinned is some(pinned) {
    :blocked(@table.handle_at(pinned))
  } else {
    :cleared
  }

  JointProgress { copied, remaining, ready, status }
}

// The borrowers of one region's spans can't add up to more than its pages.
fn repeated_span() -> never {
  panic("a span is listed twice, so one is from another region")
}

// Returns the span's own bytes, to read or change in place, or none while it still has a borrower.
// They start as whatever was there before.
pub fn Region.buffer(self, span: Span) -> edit [u8]? {
  (from, to) = try span.buffer_positions(@occupancy)
  @memory.at(from, to)
}

// Calls `work` with the span's own bytes to change, and with the region's other buffers and pages
// to read. It returns what `work` does, or none, without calling it, while the span has a borrower.
pub inline fn Region.edit_buffer<R: Any + Owned, E>(
  edit self,
  span: Span,
  work: fn(edit [u8], Others) -> R fails E,
) -> R? fails E {
  (from, to) = try span.buffer_positions(@occupancy)
  some(@memory.edit_at(from, to, (edit bytes, around) => {
    work(edit bytes, Others { memory: around, table: @table, occupancy: @occupancy })
  }))
}

// What can be read of a region while `edit_buffer` lends one of its buffers.
pub type Others { memory: Surroundings, table: read PageTable, occupancy: read Occupancy }

// Returns the span's own bytes, or none if it still has a borrower or is the one being written.
pub fn Others.buffer(self, span: Span) -> [u8]? {
  from self

  (from, to) = try span.buffer_positions(@occupancy)
  @memory.at(from, to)
}

// Returns the page's own bytes, or none if it has been freed.
pub fn Others.bytes(self, handle: Handle) -> [u8]? {
  position = Int((try @table.get(handle)).position)
  @memory.at(position, position + 1)
}

// Lends a span out again, whether playback has ended or was called off before the span was clear.
// If it's protected, all that it gives back is zeros. Any borrowers still in it keep their bytes.
pub fn Region.release(edit self, take span: Span) {
  claim (old self).has_closed(self, span) and @available() == (old self).available() + span.pages
  claim if (old self).holds(span) { occupancy.foreign_span never called }
  claim @has_same_pages(old self)

  // It wipes just what a protected span gives back, and that span's protection ends.
  claim @has_wiped(old self, span.start, span.start + span.pages)
  claim every at: Int {
    @is_protected(at)
      == ((old self).is_protected(at) and not span.start <= at < span.start + span.pages)
  }

  claim never panics except [occupancy.foreign_span]
  claim never allocates

  Span { start, pages, is_protected } = take span
  @occupancy.reopen(start, pages, is_protected)
  if is_protected {
    wipe_free_positions(edit @memory, @occupancy, start, start + pages)
  }
}

fn wipe_free_positions(edit memory: Memory, occupancy: Occupancy, from: Size, to: Size) {
  proved require from <= to <= memory.pages and memory.pages == occupancy.layout.pages
  proved require every at in from..to { not occupancy.is_closed(at) }

  claim memory.pages == old memory.pages and memory.page_size == old memory.page_size
  claim every at: Int {
    if from <= at < to and occupancy.is_open(at) {
      memory.is_blank(at)
    } else {
      memory.page(at) == (old memory).page(at)
    }
  }

  claim never panics

  var done = from
  while occupancy.first_free_stretch(done, to) is some((start, end)) {
    invariant from <= done <= to and memory.pages == old memory.pages

    // The free positions so far are zeros, and nothing else has changed.
    invariant every at: Int {
      if from <= at < done and occupancy.is_open(at) {
        memory.is_blank(at)
      } else {
        memory.page(at) == (old memory).page(at)
      }
    }

    decreases to - done

    memory.wipe(start, end)
    done = end
  }
}

fn Region.check_room(self, pages: Size) fails Refusal {
  if pages > @available() { fail :short_of(pages - @available()) }
}

fn Region.vacancy(self) -> Size {
  @occupancy.vacancy()
    else panic("a position is free for each available page and each borrower in a span")
}

fn Region.move_out_of_reserve(edit self, from: Size) fails Refusal {
  proved require @occupancy.cell(from) == :loose and @layout.reserves(from)

  claim fails == not (old self).can_make_ordinary_room()
  claim if fails { identical(self, old self) }
  claim if succeeds {
    (old @table).owner(from) is some(handle)
      and @place(handle) is some(at)
      and not @layout.reserves(at)
  }

  claim @has_same_pages(old self) and @table.size == old @table.size
  claim Memory.copy_page.calls.size <= 2 and Memory.swap_pages.calls.size <= 1
  claim Memory.copy_page never called or Memory.swap_pages never called
  claim never panics

  to = @occupancy.ordinary_position() else fail :no_ordinary_page
  if @occupancy.is_free(to) {
    @move(from, to)
  } else if @occupancy.vacancy() is some(vacancy) {
    @move(to, vacancy)
    @move(from, to)
  } else {
    // A free page is kept for each borrower in a closed span, so this one isn't in such a span.
    @exchange(from, to)
  }
}

// Moves a loose page to a free position.
fn Region.move(edit self, from: Size, to: Size) {
  proved require @occupancy.cell(from) == :loose and @occupancy.is_open(to)

  claim @table.is_exchange_of(old @table, from, to) and @has_same_pages(old self)
  claim every at: Int {
    @occupancy.cell(at) == (old @occupancy).cell(swapped(at, from, to))
  }

  claim @occupancy.fixed == old @occupancy.fixed
  claim every start: Int {
    every end: Int {
      @occupancy.loose.count(start, end)
        == (old @occupancy).loose.count(start, end)
          - Int(start <= from < end)
          + Int(start <= to < end)
    }
  }

  claim never panics

  @occupancy.occupy(to)
  @occupancy.vacate(from)
  @table.move(from, to)
  @memory.copy_page(from, to)
}

// Makes two loose pages change places, which needs no free position.
fn Region.exchange(edit self, a: Size, b: Size) {
  proved require a != b and @occupancy.cell(a) == :loose and @occupancy.cell(b) == :loose
  proved require not @occupancy.is_closed(a) and not @occupancy.is_closed(b)

  claim @table.is_exchange_of(old @table, a, b) and @has_same_pages(old self)
  claim never panics

  @table.exchange(a, b)
  @memory.swap_pages(a, b)
}
