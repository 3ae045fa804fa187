import ./helpers { ask_for_pool, ask_for_span, granted, lent_region, panic_of, release_all, starts }

test "a pool fits where spans that are chosen one by one don't" {
  var (region, _) = lent_region(12, "o.......")
  expect region.available() == 19
  pool = region.begin_pool(4, fewest: 2, most: 2)
  expect starts(pool) == [12, 16] and region.available() == 11
  release_all(edit region, pool)

  first = region.begin_clearing(4)
  expect first.start == 13
  expect ask_for_span(edit region, 4) fails :no_span
  region.release(first)
}

test "a pool avoids a pinned page, unless that would cost it a buffer" {
  var (region, pages) = lent_region(12, "o...oooo..o.")
  pin = region.pin(pages[12])
  two = granted(() => region.begin_pool(4, 2, 2, alignment: 4))
  expect starts(two) == [16, 20]
  release_all(edit region, two)

  three = granted(() => region.begin_pool(4, 1, 5, alignment: 4))
  expect starts(three) == [12, 16, 20] and region.available() == 6
  release_all(edit region, three)
  region.unpin(pin)
}

test "a pool needs a place and then room, and has as many buffers as have both" {
  var (region, _) = lent_region(12, "oooooooooooo")
  for _ in 0..3 { _ = region.allocate_movable() }
  expect ask_for_pool(edit region, 4, 4, 5) fails :no_span
  expect ask_for_pool(edit region, 4, 3, 5) fails :short_of(3)
  expect region.available() == 9

  pool = region.begin_pool(4, 1, 5)
  expect starts(pool) == [12, 16] and region.available() == 1
  release_all(edit region, pool)
}

test "a pool may have 64 buffers" {
  var (region, _) = lent_region(0, "o.".repeat(70))
  pool = region.begin_pool(1, each(1, 64), 64)
  expect starts(pool) == List.filled_by(64, rank => 2 * rank + 1)
  release_all(edit region, pool)
}

test "a huge size or alignment is no mistake, and nor is an empty reserve" {
  var (region, _) = lent_region(0, "....")
  expect ask_for_pool(edit region, Int.max_value(), each(1, 64), 64) fails :no_span
  pool = region.begin_pool(2, 1, 64, alignment: Int.max_value())
  expect starts(pool) == [0]
  release_all(edit region, pool)

  var (other, _) = lent_region(4, each("", "...."))
  expect ask_for_pool(edit other, 1, 1, 64, Int.max_value()) fails :no_span
}

test "a request that makes no sense is the caller's mistake" {
  (pages, fewest, most, alignment) =
    each((0, 1, 1, 1), (1, 0, 1, 1), (1, 2, 1, 1), (1, 1, 65, 1), (1, 1, 1, 0))

  message = panic_of(() => {
    var (region, _) = lent_region(4, "....")
    ask_for_pool(edit region, pages, fewest, most, alignment)
  })

  expect message is not none
}
