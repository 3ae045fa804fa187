import video_reserve { Progress }
import ./helpers {
  expect_intact, granted, lent_region, panic_of, position_of, release_all, two_byte_region,
}

test "a span clears in steps, and its borrowers keep their contents" {
  var (region, pages) = lent_region(5, "oo.ooo")
  span = region.begin_clearing(6)
  expect region.step(span, 0) == Progress { copied: 0, remaining: 5, status: :under_way }
  expect region.step(span, 2) == Progress { copied: 2, remaining: 3, status: :under_way }
  expect region.buffer(span) is none
  expect region.step(span, each(3, Int.max_value()))
    == Progress { copied: 3, remaining: 0, status: :cleared }
  expect region.step(span, 2) == Progress { copied: 0, remaining: 0, status: :cleared }

  edit buffer = region.buffer(span) else panic("the span is clear")
  buffer.fill(0xff)
  expect_intact(region, pages, [5, 6, 8, 9, 10])
  region.release(span)
}

test "steps pass over pinned pages, and then name them one by one" {
  var (region, pages) = lent_region(4, "oooo")
  first = region.pin(pages[4])
  second = granted(() => region.pin(pages[6]))
  span = granted(() => region.begin_clearing(4))
  expect region.step(span, 1) == Progress { copied: 1, remaining: 3, status: :under_way }
  expect region.step(span, 9) == Progress { copied: 1, remaining: 2, status: :blocked(pages[4]) }
  expect position_of(region, pages[4]) == 4 and position_of(region, pages[6]) == 6

  region.unpin(first)
  expect region.step(span, 9) == Progress { copied: 1, remaining: 1, status: :blocked(pages[6]) }
  region.unpin(second)
  expect region.step(span, 9) == Progress { copied: 1, remaining: 0, status: :cleared }
  region.release(span)
}

test "with no ordinary page free, borrowers move within the reserve, but not into another span" {
  var (region, pages) = lent_region(0, "o.o.o.o.")
  first = region.begin_clearing(2)
  second = granted(() => region.begin_clearing(2))
  expect region.step(second, 1).status == :cleared and region.step(first, 1).status == :cleared
  expect position_of(region, pages[2]) == 7 and position_of(region, pages[0]) == 5
  region.release(first)
  region.release(second)
}

test "a borrower that leaves between steps needn't be copied" {
  var (region, pages) = lent_region(3, "ooo")
  span = region.begin_clearing(3)
  expect region.free(pages[3]) succeeds
  pin = granted(() => region.pin_long_term(pages[5]))
  expect region.step(span, 9) == Progress { copied: 1, remaining: 0, status: :cleared }
  region.unpin(pin)
  region.release(span)
}

test "a negative budget is the caller's mistake, over one span or several" {
  (is_joint, budget) = each((false, -1), (true, -1))
  message = panic_of(() => {
    var region = two_byte_region(4, 2, 2)
    pool = region.begin_pool(1, fewest: 2, most: 2)
    if is_joint { _ = region.step_all(pool, budget) } else { _ = region.step(pool[0], budget) }
    release_all(edit region, pool)
  })

  expect message is not none
}
