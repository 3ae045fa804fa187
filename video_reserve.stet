// A page allocator that lends a contiguous reserve to movable pages, and clears it again in small
// steps when playback needs its frame buffers.
//
// This file has the types, and the claims that every call has to keep. The calls are in its parts,
// each of which puts its public ones first.

pub module

part calls/pages     // allocate_movable, allocate_unmovable, free, bytes and position
part calls/pins      // pin, pin_long_term and unpin
part calls/choosing  // begin_clearing and begin_pool
part calls/stepping  // step and step_all
part calls/buffers   // buffer and edit_buffer
part calls/release
part calls/moves

// rules.stet defines the words that the claims use, and proofs/ has the lemmas that prove them.
part rules, proofs/region, proofs/pool, proofs/joint_step

import ./core/bit_tree { count_is_zero }
import ./core/layout as layouts
import ./core/memory { Memory, Surroundings }
import ./core/occupancy { ClosedSpan, Occupancy, span_is_closed }
import ./core/page_table { PageTable, swapped }
import ./core/pool_search
import ./core/slot_choice
import ./core/span_search

// The shape of a region, as in `Layout { pages: 1024, reserve_start: 768, reserve_pages: 256 }`.
// Its `page_size` is 4096 bytes unless you give another.
pub type Layout = layouts.Layout
pub type BadLayout = layouts.BadLayout

// Refers to a page wherever it moves, and to nothing once the page is freed. Use it only with the
// region that it came from.
pub type Handle = page_table.Handle

// Holds a page at its position until it's given to `unpin`, which has to happen on every path.
pub unique type Pin { pub readonly page: Handle, pub readonly position: Size } must finish

// Keeps a part of the reserve for playback until it's given to `release`, which has to happen on
// every path. Its start and its size are in pages.
pub unique type Span {
  pub readonly start: Size,
  pub readonly pages: Size,
  pub readonly is_protected: Bool,
} must finish

// What a step did: how many pages it copied, and how many borrowers are still in the span.
pub data Progress { copied: Size, remaining: Size, status: Status }

// What a step over several spans did. `remaining` and `status` are about all of them together, and
// `ready` counts those that have no borrower, including any that had none before.
pub data JointProgress { copied: Budget, remaining: Size, ready: Size, status: Status }

pub type Status =
  | cleared          // The span's buffer is ready.
  | under_way        // The budget ran out, and another step can copy more.
  | blocked(Handle)  // Only pinned pages are left, and this is the first of them.

// A number of pages that's at least 1.
pub type Count = span_search.Count

// A number of buffers, from 1 to 64.
pub type PoolSize = slot_choice.PoolSize

// The most pages that one step may copy.
pub type Budget = Int where it >= 0

// Why a call did nothing.
pub type Refusal =
  | short_of(Size)    // This many more pages would have to be freed first.
  | no_ordinary_page  // Every page outside the reserve is unmovable or pinned.
  | pinned            // The page would have to be freed or moved, and a pin holds it.
  | no_span           // No such span fits in the reserve beside those that are already held.
  | already_freed

Refusal is Shown {
  fn text(self) -> Text {
    match self {
      :short_of(pages) => "the region is {pages.with_noun("page")} short"
      :no_ordinary_page => "no page outside the reserve can make room"
      :pinned => "the page is pinned"
      :no_span => "no span of that size and alignment fits in the reserve"
      :already_freed => "the page has been freed"
    }
  }
}

// A block of memory, part of which is the reserve. Being unique, it's never copied by mistake.
pub unique type Region {
  pub readonly layout: Layout,
  memory: Memory,
  table: PageTable,
  occupancy: Occupancy,
}
  claim @occupancy.layout == @layout and @table.positions() == @layout.pages
  claim @memory.pages == @layout.pages and @memory.page_size == @layout.page_size
  claim records_agree(@table, @occupancy)
  claim @table.size == @occupancy.used() and @occupancy.spare() >= 0

  // An unmovable page is never in the reserve.
  claim every handle: Handle {
    if @table.page(handle) is some(page) and page.kind == :unmovable {
      not @layout.reserves(page.position)
    }
  }

  // The three claims below cover every call that changes a region, including any that's added
  // later. Each leaves out `bytes`, `buffer` and `edit_buffer`, since there it's the caller who
  // changes the bytes. proved.stet says how far that can go.

  // No call does harm, changes anything if it's refused, or borrows bytes to copy them itself.
  claim every method except [bytes, buffer, edit_buffer] {
    @layout == old @layout
      and @harms_nobody(old self)
      and (succeeds or identical(self, old self))
      and Memory.lent_range never called
  }

  // Only these change which spans are held. All but `release` claim for themselves not to wipe.
  claim every method except [
    begin_clearing,
    begin_pool,
    close_all,  // This private helper closes the spans that `begin_pool` has chosen.
    release,

    bytes,
    buffer,
    edit_buffer,
  ] { @has_same_spans(old self) and Memory.wipe never called }

  // Only these move pages, and each claims its own limit on copies and swaps.
  claim every pub method except [
    allocate_unmovable,
    pin,
    pin_long_term,
    step,
    step_all,

    bytes,
    buffer,
    edit_buffer,
  ] {
    Memory.copy_page never called and Memory.swap_pages never called
  }

pub fn Region.new(layout: Layout) -> Region fails BadLayout {
  claim fails == not layout.is_valid()
  claim if succeeds {
    result.layout == layout and result.available() == layout.pages
  }

  claim if succeeds {
    every handle: Handle { not result.has(handle) }
  }

  claim terminates
  claim never panics

  if layout.problem() is some(problem) { fail problem }

  Region {
    layout,
    memory: Memory.new(layout.pages, layout.page_size),
    table: PageTable.new(layout.pages),
    occupancy: Occupancy.new(layout),
  }
}

// Returns how many more pages can be allocated. A borrower in a span counts twice, since a free
// page is kept for it to move to.
pub fn Region.available(self) -> Size {
  claim result == @occupancy.spare()
  claim never panics
  claim never allocates

  @layout.pages - @table.size - @occupancy.closed_pages
}

fn Region.check_room(self, pages: Size) fails Refusal {
  if pages > @available() { fail :short_of(pages - @available()) }
}

// Returns the region's own record of a span, and panics if it has none that matches.
fn Span.record(self, occupancy: Occupancy) -> ClosedSpan {
  occupancy.span_at(@start, @pages, @is_protected)
}
