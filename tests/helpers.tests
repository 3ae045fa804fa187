import runtime
import sim
import tasks
import video_reserve { Handle, Layout, Region, Span }

// Returns a region of four-byte pages, whose reserve comes after its ordinary pages.
pub fn small_region(ordinary: Size, reserved: Size) -> Region {
  Region.new(Layout {
    page_size: 4,
    pages: ordinary + reserved,
    reserve_start: ordinary,
    reserve_pages: reserved,
  })
}

pub fn two_byte_region(pages: Size, reserve_start: Size, reserve_pages: Size) -> Region {
  Region.new(Layout { page_size: 2, pages, reserve_start, reserve_pages })
}

// Allocates every movable page that's available, and returns them in the order they were given.
pub fn allocate_rest(edit region: Region) -> List<Handle> {
  var pages = List<Handle>()
  while region.available() > 0 { pages.push(granted(() => region.allocate_movable())) }
  pages
}

// Does the same, and returns where each page went.
pub fn next_positions(edit region: Region) -> List<Int> {
  allocate_rest(edit region).map(page => Int(position_of(region, page)))
}

// Fills the region with movable pages, and returns their handles by position. Each page holds its
// position, as label writes it.
pub fn fill(edit region: Region) -> List<Handle> {
  pages = allocate_rest(edit region).sorted_by(page => position_of(region, page))
  for page in pages { write(edit region, page, label(position_of(region, page))) }
  pages
}

// Returns a region whose reserve has a borrower at each o of the picture, and whose ordinary pages
// are free. The handles are by position, and include those that were freed.
pub fn lent_region(ordinary: Size, picture: Str) -> (Region, List<Handle>) {
  var region = small_region(ordinary, picture.size)
  pages = fill(edit region)
  for position, page in pages {
    if position < ordinary or picture[position - ordinary] != 'o' { region.free(page) }
  }

  (region, pages)
}

// Expects the pages that `fill` put at these positions to keep their labels, wherever they are.
pub fn expect_intact(region: Region, pages: [Handle], positions: [Int]) {
  for position in positions { expect read_page(region, pages[position]) == label(position) }
}

// Returns the message of the panic that the calls end in, or none if they return. A guard has an
// empty one.
pub fn panic_of(calls: concurrent fn()) -> Text? {
  sim.allow_panics(1)
  tasks.isolated(() => calls()) catch tasks.StopReport(_) { return runtime.last_stop()?.message }
  none
}

// Makes calls that the test expects to be granted. A refusal fails the test there and then, so it
// needs no path that gives back the pins and spans that are held.
pub fn granted<T: Any>(calls: fn() -> T) -> T { calls() }

// An `expect … fails` would drop a pin or a span that was granted, so these give it straight back.

pub fn ask_for_pin(edit region: Region, page: Handle) {
  pin = region.pin(page)
  region.unpin(pin)
}

pub fn ask_for_long_term_pin(edit region: Region, page: Handle) {
  pin = region.pin_long_term(page)
  region.unpin(pin)
}

pub fn ask_for_span(
  edit region: Region,
  pages: Int,
  alignment: Int = 1,
  is_protected: Bool = false,
) {
  span = region.begin_clearing(pages, alignment, is_protected)
  region.release(span)
}

pub fn ask_for_pool(
  edit region: Region,
  pages: Int,
  fewest: Int,
  most: Int,
  alignment: Int = 1,
  is_protected: Bool = false,
) {
  pool = region.begin_pool(pages, fewest, most, alignment, is_protected)
  release_all(edit region, pool)
}

pub fn release_all(edit region: Region, take spans: List<Span>) {
  for span in take spans { region.release(span) }
}

pub fn starts(spans: [Span]) -> List<Int> {
  var found = List<Int>()
  for span in spans { found.push(span.start) }
  found
}

pub fn label(number: Int) -> List<u8> { copy "#{number.zero_pad(3)}".bytes }

pub fn position_of(region: Region, page: Handle) -> Size {
  region.position(page) else panic("the page has been freed")
}

pub fn write(edit region: Region, page: Handle, contents: [u8]) {
  edit bytes = region.bytes(page) else panic("the page has been freed")
  bytes.copy_from(contents)
}

pub fn read_page(region: Region, page: Handle) -> [u8] {
  region.bytes(page) else panic("the page has been freed")
}

pub fn draw(edit region: Region, span: Span, byte: u8) {
  edit buffer = region.buffer(span) else panic("the span is clear")
  buffer.fill(byte)
}

pub fn read_buffer(region: Region, span: Span) -> [u8] {
  region.buffer(span) else panic("the span is clear")
}

// Takes an unprotected span for long enough to read it.
pub fn read_new_span(edit region: Region, pages: Int) -> List<u8> {
  span = granted(() => region.begin_clearing(pages))
  bytes = copy read_buffer(region, span)
  region.release(span)
  bytes
}
