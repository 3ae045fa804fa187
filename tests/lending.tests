import video_reserve { BadLayout, Layout, Refusal, Region }
import ./helpers { expect_intact, fill, next_positions, small_region }

fn layout(page_size: Int, pages: Int, reserve_start: Int, reserve_pages: Int) -> Layout {
  Layout { page_size, pages, reserve_start, reserve_pages }
}

test "a layout that makes no sense is refused" {
  expect Region.new(layout(0, 8, 4, 4)) fails :page_size_below_one
  expect Region.new(layout(4, -1, 0, 0)) fails :negative_count
  expect Region.new(layout(4, 8, 4, Int.min_value())) fails :negative_count
  expect Region.new(layout(1, (1 << 32) + 1, 0, 0)) fails :too_large
  expect Region.new(layout(Int.max_value(), 2, 0, 0)) fails :too_large
  expect Region.new(layout(4, 8, each(-1, 5, Int.max_value()), 4)) fails :reserve_outside_region
  expect Region.new(layout(4, 8, 0, Int.max_value())) fails :reserve_outside_region
}

test "a page that's too large is refused, even in a region that has no pages" {
  expect Region.new(layout(each(Int.max_value(), (1 << 48) + 1), 0, 0, 0)) fails :too_large
  expect Region.new(layout(1 << 48, 0, 0, 0)) succeeds
}

test "a page has 4096 bytes unless the layout gives another size" {
  var region = Region.new(Layout { pages: 3, reserve_start: 1, reserve_pages: 2 })
  page = region.allocate_movable()
  span = region.begin_clearing(2)
  expect region.bytes(page)?.size == 4096 and region.buffer(span)?.size == 8192
  region.release(span)
}

test "a region may be empty, have no reserve, or be all reserve" {
  (ordinary, reserved) = each((0, 0), (3, 0), (0, 3))
  var region = small_region(ordinary, reserved)
  expect fill(edit region).size == ordinary + reserved
  expect region.allocate_movable() fails :short_of(1)
}

test "the reserve is lent last, and from its end" {
  var region = Region.new(layout(4, 6, 1, 3))
  expect next_positions(edit region) == [0, 4, 5, 3, 2, 1]
}

test "each page has bytes of its own" {
  var region = small_region(2, 3)
  pages = fill(edit region)
  expect_intact(region, pages, [0, 1, 2, 3, 4])
}

test "a freed page's handle doesn't reach the page that takes its place" {
  var region = small_region(0, 1)
  first = region.allocate_movable()
  region.free(first)
  expect region.bytes(first) is none
  second = region.allocate_movable()
  expect second != first and region.position(second) == 0
  expect region.bytes(first) is none and region.position(first) is none
  expect region.free(first) fails :already_freed
  expect region.available() == 0
}

test "a freed page's handle stays dead while a million pages take its place" {
  set_time_limit(120s)

  var region = small_region(0, 1)
  first = region.allocate_movable()
  region.free(first)
  for _ in 0..1_100_000 {
    page = region.allocate_movable()
    expect region.position(first) is none and region.position(page) == 0
    region.free(page)
  }
}

test "a caller can look up a page's owner by its handle" {
  var region = small_region(1, 1)
  pages = fill(edit region)
  owners = Map.of_pairs([(pages[0], "guide"), (pages[1], "search")])
  expect owners.get(pages[1]) == "search"
}

test "a failure says what's wrong" {
  expect "{Refusal.short_of(1)}" == "the region is 1 page short"
  expect "{Refusal.short_of(3)}" == "the region is 3 pages short"
  expect "{Refusal.no_ordinary_page}" == "no page outside the reserve can make room"
  expect "{Refusal.pinned}" == "the page is pinned"
  expect "{Refusal.no_span}" == "no span of that size and alignment fits in the reserve"
  expect "{Refusal.already_freed}" == "the page has been freed"
  expect "{BadLayout.page_size_below_one}" == "a page needs at least one byte"
  expect "{BadLayout.negative_count}" == "a number of pages can't be negative"
  expect "{BadLayout.too_large}"
    == "a region has at most 2^32 pages, and a region or a page at most 2^48 bytes"
  expect "{BadLayout.reserve_outside_region}" == "the reserve has to lie inside the region"
}
