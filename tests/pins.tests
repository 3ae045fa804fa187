import video_reserve { Handle, Progress, Region }
import ./helpers {
  ask_for_long_term_pin, ask_for_pin, expect_intact, fill, granted, lent_region, small_region,
}

test "a pinned page can't be freed until its last pin has ended" {
  var region = small_region(1, 1)
  page = if each(true, false) { region.allocate_movable() } else { region.allocate_unmovable() }
  first = region.pin(page)
  second = granted(() => region.pin_long_term(page))
  region.unpin(first)
  expect region.free(page) fails :pinned
  region.unpin(second)
  region.free(page)
  expect ask_for_pin(edit region, page) fails :already_freed
  expect ask_for_long_term_pin(edit region, page) fails :already_freed
}

test "a pinned page isn't moved to make room" {
  var region = small_region(1, 1)
  page = region.allocate_movable()
  pin = region.pin(page)
  expect region.allocate_unmovable() fails :no_ordinary_page
  region.unpin(pin)
  expect region.allocate_unmovable() succeeds
}

test "an unmovable page stays unmovable after a pin" {
  var region = small_region(1, 1)
  page = region.allocate_unmovable()
  pin = region.pin(page)
  region.unpin(pin)
  expect region.allocate_unmovable() fails :no_ordinary_page
}

test "a short pin leaves a borrower in the reserve, and a long-term one moves it out" {
  var region = small_region(1, 2)
  pages = fill(edit region)
  region.free(pages[0])
  short = region.pin(pages[2])
  expect short.page == pages[2] and short.position == 2
  expect ask_for_long_term_pin(edit region, pages[2]) fails :pinned

  region.unpin(short)
  long = region.pin_long_term(pages[2])
  expect long.position == 0 and region.position(pages[2]) == 0
  expect_intact(region, pages, [2])
  region.unpin(long)
}

test "a long-term pin sends another page into the reserve, even if nothing is free" {
  has_free_page = each(true, false)
  var region = small_region(1, 2)
  pages = fill(edit region)
  if has_free_page { region.free(pages[1]) }
  pin = region.pin_long_term(pages[2])
  expect pin.position == 0
  expect region.position(pages[0]) == if has_free_page { 1 } else { 2 }
  expect_intact(region, pages, [0, 2])
  region.unpin(pin)
}

test "a long-term pin is refused if nothing outside the reserve can move" {
  var region = small_region(1, each(1, 2))
  _ = region.allocate_unmovable()
  borrower = region.allocate_movable()
  position = region.position(borrower)
  expect ask_for_long_term_pin(edit region, borrower) fails :no_ordinary_page
  expect region.position(borrower) == position
  expect region.free(borrower) succeeds
}

fn pin_both(edit region: Region, a: Handle, b: Handle) {
  first = region.pin(a)
  second = region.pin(b) catch refusal {
    region.unpin(first)
    fail refusal
  }

  region.unpin(first)
  region.unpin(second)
}

test "a pin that's given back on a refusal's path blocks no span" {
  var (region, pages) = lent_region(4, "oooo")
  expect pin_both(edit region, pages[7], pages[0]) fails :already_freed
  span = region.begin_clearing(4)
  expect region.step(span, 4) == Progress { copied: 4, remaining: 0, status: :cleared }
  expect_intact(region, pages, [4, 5, 6, 7])
  region.release(span)
}
