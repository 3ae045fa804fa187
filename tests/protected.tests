import random
import video_reserve { JointProgress, Layout, Region, Span }
import ./helpers {
  allocate_rest, ask_for_pool, ask_for_span, draw, expect_intact, fill, granted, label, lent_region,
  position_of, read_buffer, read_new_span, read_page, release_all, small_region, starts,
  two_byte_region, write,
}

// Returns a region of 12 pages whose reserve is positions 4 to 11. All are free, and hold 9s.
fn used_region() -> Region {
  var region = small_region(4, 8)
  for page in fill(edit region) {
    write(edit region, page, repeated(4, 9))
    region.free(page)
  }

  region
}

fn repeated(count: Size, byte: u8) -> List<u8> { List.filled(count, byte) }

// Allocates every page that's available, and returns their bytes in order of position.
fn read_new_pages(edit region: Region) -> List<u8> {
  pages = allocate_rest(edit region).sorted_by(page => position_of(region, page))
  pages.flat_map(page => copy read_page(region, page))
}

test "the next pages find zeros where a protected buffer was" {
  var region = used_region()
  span = region.begin_clearing(4, is_protected: true)
  expect span.start == 4
  draw(edit region, span, 7)
  region.release(span)
  expect read_new_pages(edit region) == repeated(16, 9) + repeated(16, 0) + repeated(16, 9)
}

test "a span isn't wiped unless it was asked for as protected" {
  var region = used_region()
  span = region.begin_clearing(4)
  expect span.start == 4
  draw(edit region, span, 7)
  region.release(span)
  expect read_new_pages(edit region) == repeated(16, 9) + repeated(16, 7) + repeated(16, 9)
}

test "asking and stepping wipe nothing, and a release wipes even if nothing was drawn" {
  var region = used_region()
  span = region.begin_clearing(3, alignment: 3, is_protected: true)
  expect span.start == 6
  expect region.step(span, 1).status == :cleared
  expect read_buffer(region, span) == repeated(12, 9)
  region.release(span)
  expect read_new_span(edit region, 8) == repeated(8, 9) + repeated(12, 0) + repeated(12, 9)
}

test "protection ends with the release" {
  var region = used_region()
  first = region.begin_clearing(4, is_protected: true)
  region.release(first)
  second = region.begin_clearing(4)
  expect second.start == 4
  draw(edit region, second, 7)
  region.release(second)
  expect read_new_span(edit region, 8) == repeated(16, 7) + repeated(16, 9)
}

test "a protected span and an unprotected one are cleared together, and only one is wiped" {
  var region = small_region(4, 8)
  pages = fill(edit region)
  for position, page in pages { write(edit region, page, repeated(4, u8(position + 1))) }
  for page in pages[..4] { region.free(page) }

  var spans: List<Span> = [region.begin_clearing(2, is_protected: true)]
  spans.push(granted(() => region.begin_clearing(2)))
  expect spans[0].start == 4 and spans[1].start == 6
  expect region.step_all(spans, 4)
    == JointProgress { copied: 4, remaining: 0, ready: 2, status: :cleared }
  draw(edit region, spans[0], 77)
  draw(edit region, spans[1], 88)
  for span in take spans { region.release(span) }

  for position in 4..12 {
    expect read_page(region, pages[position]) == repeated(4, u8(position + 1))
  }

  expect region.available() == 4
  for (position, byte) in [(7, 88), (6, 88), (5, 0), (4, 0)] {
    page = region.allocate_movable()
    expect position_of(region, page) == position
      and read_page(region, page) == repeated(4, u8(byte))
  }
}

test "a protected span that's called off is wiped around the borrowers that never left" {
  var (region, pages) = lent_region(4, "oo.o.")
  pin = region.pin(pages[4])
  span = granted(() => region.begin_clearing(5, is_protected: true))

  // The page at 5 moves to 0, which leaves a pinned borrower at 4 and an unpinned one at 7.
  expect region.step(span, 1).remaining == 2
  region.release(span)
  region.unpin(pin)
  expect_intact(region, pages, [4, 5, 7])
  expect read_new_pages(edit region) == label(1) + label(2) + label(3) + repeated(12, 0)
}

test "a protected span that's called off is wiped where a pin moved a borrower out" {
  var region = two_byte_region(4, 2, 2)
  pages = allocate_rest(edit region).sorted_by(page => position_of(region, page))
  for position, page in pages { write(edit region, page, repeated(2, u8(position + 1))) }
  for page in pages[..2] { region.free(page) }
  span = region.begin_clearing(2, is_protected: true)
  pin = granted(() => region.pin(pages[3]))
  expect span.start == 2 and pin.position == 0
  region.release(span)
  region.unpin(pin)

  expect position_of(region, pages[3]) == 0 and read_page(region, pages[3]) == [4, 4]
  expect position_of(region, pages[2]) == 2 and read_page(region, pages[2]) == [3, 3]
  for (position, byte) in [(1, 2), (3, 0)] {
    page = region.allocate_movable()
    expect position_of(region, page) == position
    expect read_page(region, page) == repeated(2, u8(byte))
  }
}

test "each buffer of a protected pool is wiped at its own release, and the gaps never are" {
  var region = used_region()
  var pool = region.begin_pool(3, fewest: 2, most: 2, alignment: 4, is_protected: true)
  expect starts(pool) == [4, 8]
  draw(edit region, pool[0], 1)
  draw(edit region, pool[1], 2)
  region.release(pool.remove(0))
  expect read_buffer(region, pool[0]) == repeated(12, 2)

  span = granted(() => region.begin_clearing(4))
  expect span.start == 4 and read_buffer(region, span) == repeated(12, 0) + repeated(4, 9)
  draw(edit region, span, 5)
  region.release(span)
  release_all(edit region, pool)
  expect read_new_span(edit region, 8) == repeated(16, 5) + repeated(12, 0) + repeated(4, 9)
}

test "a pool isn't wiped unless it was asked for as protected" {
  var region = used_region()
  pool = region.begin_pool(4, fewest: 2, most: 2)
  for span in pool { draw(edit region, span, 7) }
  release_all(edit region, pool)
  expect read_new_span(edit region, 8) == repeated(32, 7)
}

test "a protected span or pool that's refused wipes nothing" {
  var region = used_region()
  expect ask_for_span(edit region, 9, is_protected: true) fails :no_span
  expect ask_for_pool(edit region, 3, 3, 3, is_protected: true) fails :no_span
  expect region.available() == 12
  expect read_new_pages(edit region) == repeated(48, 9)
}

test "a single bit is wiped, wherever it is in a page" {
  page_size = each(1, 67, 4096)
  var region = Region.new(Layout { page_size, pages: 1, reserve_start: 0, reserve_pages: 1 })
  for at in 0..page_size {
    span = region.begin_clearing(1, is_protected: true)
    if edit region.buffer(span) is some(frame) { frame[at] = u8(1 << (at % 8)) }
    region.release(span)
    expect read_new_span(edit region, 1) == repeated(page_size, 0)
  }
}

test "a few scattered bytes are wiped, and no byte beside the span" (seed: u32) {
  var rng = random.new(seed)
  page_size = rng.between(1, 1 << rng.between(1, 13))
  var region = Region.new(Layout { page_size, pages: 5, reserve_start: 1, reserve_pages: 3 })
  neighbors = [region.allocate_unmovable(), region.allocate_unmovable()]
  for page in neighbors { write(edit region, page, repeated(page_size, 9)) }

  span = region.begin_clearing(3, is_protected: true)
  edit frame = region.buffer(span) else panic("the span is clear")
  for _ in 0..rng.below(12) { frame[rng.below(frame.size)] = u8(rng.between(1, 255)) }
  region.release(span)
  expect read_new_span(edit region, 3) == repeated(3 * page_size, 0)
  for page in neighbors { expect read_page(region, page) == repeated(page_size, 9) }
}

test "all of a 4K frame is wiped, and nothing after it" {
  var region = Region.new(Layout { pages: 8192, reserve_start: 0, reserve_pages: 8192 })
  whole = region.begin_clearing(8192)
  draw(edit region, whole, 9)
  region.release(whole)

  frame = region.begin_clearing(6075, is_protected: true)
  expect frame.start == 0
  draw(edit region, frame, 255)
  region.release(frame)

  bytes = read_new_span(edit region, 8192)
  expect bytes.size == 8192 * 4096
  expect bytes[..24_883_200].all(byte => byte == 0) and bytes[24_883_200..].all(byte => byte == 9)
}
