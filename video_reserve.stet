// A page allocator that lends a contiguous reserve to movable pages, and clears it again in small
// steps when playback needs its frame buffers.

pub module

import ./core/layout as layouts
import ./core/occupancy { Occupancy }
import ./core/page_table { PageTable }

// The shape of a region, as in `Layout { pages: 1024, reserve_start: 768, reserve_pages: 256 }`.
// Its `page_size` is 4096 bytes unless you give another.
pub type Layout = layouts.Layout
pub type BadLayout = layouts.BadLayout

// Refers to a page wherever it moves, and to nothing once the page is freed. Use it only with the
// region that it came from.
pub type Handle = page_table.Handle

// Why a call did nothing.
pub type Refusal =
  | short_of(Size)    // This many more pages would have to be freed first.
  | no_ordinary_page  // Every page outside the reserve is unmovable.
  | already_freed

Refusal is Shown {
  fn text(self) -> Text {
    match self {
      :short_of(pages) => "the region is {pages.with_noun("page")} short"
      :no_ordinary_page => "no page outside the reserve can make room"
      :already_freed => "the page has been freed"
    }
  }
}

// A block of memory, part of which is the reserve. Being unique, it's never copied by mistake.
pub unique type Region {
  pub readonly layout: Layout,
  memory: List<u8>,
  table: PageTable,
  occupancy: Occupancy,
}

pub fn Region.new(layout: Layout) -> Region fails BadLayout {
  if layout.problem() is some(problem) { fail problem }

  Region {
    layout,
    memory: List.filled(layout.pages * layout.page_size, u8(0)),
    table: PageTable.new(layout.pages),
    occupancy: Occupancy.new(layout),
  }
}

// Returns how many more pages can be allocated.
pub fn Region.available(self) -> Size { @layout.pages - @table.size }

// Allocates a page that may borrow from the reserve, and that moves when it has to. Its bytes are
// whatever was there before.
pub fn Region.allocate_movable(edit self) -> Handle fails Refusal {
  @check_room(1)
  position = @vacancy()
  @occupancy.occupy(position)
  @table.insert(position, :movable)
}

// Allocates a page outside the reserve, which stays where it is until it's freed. If all of those
// are in use, one movable page is copied into the reserve to make room. Its bytes are whatever was
// there before.
pub fn Region.allocate_unmovable(edit self) -> Handle fails Refusal {
  @check_room(1)
  position = @make_ordinary_room()
  @occupancy.occupy(position)
  @occupancy.fix(position)
  @table.insert(position, :unmovable)
}

pub fn Region.free(edit self, handle: Handle) fails Refusal {
  page = @table.get(handle) else fail :already_freed
  if page.kind == :unmovable { @occupancy.loosen(page.position) }
  @occupancy.vacate(page.position)
  @table.remove(page.position)
}

// Returns the page's own bytes, which `edit bytes = region.bytes(handle) else …` can change in
// place, or none if it has been freed.
pub fn Region.bytes(self, handle: Handle) -> edit [u8]? {
  position = try @position(handle)
  @memory.chunk(position, @layout.page_size)
}

// Returns where the page is now, in pages from the start of the region, or none if it has been
// freed.
pub fn Region.position(self, handle: Handle) -> Size? { Int((try @table.get(handle)).position) }

fn Region.check_room(self, pages: Size) fails Refusal {
  if pages > @available() { fail :short_of(pages - @available()) }
}

fn Region.vacancy(self) -> Size {
  @occupancy.vacancy() else panic("a position is free for each available page")
}

// Returns a free position outside the reserve. Some position, anywhere, has to be free.
fn Region.make_ordinary_room(edit self) -> Size fails Refusal {
  if @occupancy.ordinary_vacancy() is some(position) { return position }
  position = @occupancy.ordinary_loose_page() else fail :no_ordinary_page
  @move(position, @vacancy())
  position
}

// Occupancy checks that the page is loose and its destination is free before a byte is copied.
fn Region.move(edit self, from: Size, to: Size) {
  @occupancy.occupy(to)
  @occupancy.vacate(from)
  @table.move(from, to)
  page_size = @layout.page_size
  @memory.copy_items(from * page_size, to * page_size, page_size)
}
