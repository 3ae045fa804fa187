import video_reserve { Span }
import ./helpers {
  ask_for_span, expect_intact, fill, granted, lent_region, next_positions, panic_of, position_of,
  small_region, two_byte_region,
}

test "the cheapest span is chosen, aligned from the start of the region" {
  (alignment, start) = each((1, 6), (2, 6), (4, 8), (5, 5))
  var (region, _) = lent_region(3, "ooo...o..o")
  span = region.begin_clearing(3, alignment)
  expect span.start == start
  region.release(span)
}

test "a span with a pinned page is chosen last" {
  var (region, pages) = lent_region(8, "o...oooo")
  pin = region.pin(pages[8])
  first = granted(() => region.begin_clearing(4, alignment: 4))
  second = granted(() => region.begin_clearing(4, alignment: 4))
  expect first.start == 12 and second.start == 8
  region.unpin(pin)
  region.release(first)
  region.release(second)
}

test "a span has to fit in the reserve, beside the others" {
  var region = small_region(9, 4)
  expect ask_for_span(edit region, each(5, Int.max_value())) fails :no_span
  expect ask_for_span(edit region, 2, each(4, Int.max_value())) fails :no_span
  first = region.begin_clearing(3)
  expect ask_for_span(edit region, 2) fails :no_span
  second = granted(() => region.begin_clearing(1))
  expect second.start == 12
  region.release(first)
  third = granted(() => region.begin_clearing(2))
  expect third.start == 9
  region.release(second)
  region.release(third)
}

test "spans that are aligned to their size leave no gaps, from the first multiple of that size" {
  // Two spans would fit each time. The first case shows the gap that an unaligned one can leave.
  (alignment, ordinary, starts) = each((1, 4, "5"), (4, 4, "8 4"), (4, 5, "8"))
  var (region, _) = lent_region(ordinary, "o.......")
  var spans = List<Span>()
  granted(() => {
    loop {
      span = region.begin_clearing(4, alignment) catch :no_span { break }
      spans.push(span)
    }
  })

  expect spans.map(span => "{span.start}").join(" ") == starts
  for span in take spans { region.release(span) }
}

test "a span is refused until its borrowers have somewhere to go" {
  var region = small_region(3, 3)
  pages = fill(edit region)
  region.free(pages[0])
  expect ask_for_span(edit region, 3) fails :short_of(2)
  region.free(pages[1])
  region.free(pages[4])
  span = region.begin_clearing(3)

  // Two ordinary pages are free, but the borrowers need them.
  expect region.allocate_movable() fails :short_of(1)
  expect region.allocate_unmovable() fails :short_of(1)
  region.release(span)
}

test "a span takes no new borrowers, even where one has just left" {
  var (region, pages) = lent_region(1, ".o.ooo")
  span = region.begin_clearing(3)
  expect span.start == 1
  expect region.free(pages[2]) succeeds
  newcomer = granted(() => region.allocate_movable())
  expect position_of(region, newcomer) == 0
  expect region.allocate_movable() fails :short_of(1)
  region.release(span)
}

test "the buffer is withheld until the last borrower has left" {
  var (region, pages) = lent_region(2, "o.oo")
  span = region.begin_clearing(2)
  expect region.buffer(span) is none
  pin = granted(() => region.pin_long_term(pages[2]))

  edit buffer = region.buffer(span) else panic("the span is clear")
  expect buffer.size == 8
  buffer.fill(0xff)
  expect_intact(region, pages, [2, 4, 5])
  region.unpin(pin)
  region.release(span)
}

test "a released span is lent again, around the borrowers that never left" {
  var (region, pages) = lent_region(2, "o.o.")
  pin = region.pin(pages[4])
  span = granted(() => region.begin_clearing(4))
  region.release(span)
  expect next_positions(edit region) == [0, 1, 5, 3]
  region.unpin(pin)
}

test "a size or an alignment of 0 is the caller's mistake" {
  (pages, alignment) = each((0, 1), (1, 0))
  message = panic_of(() => {
    var region = two_byte_region(4, 2, 2)
    ask_for_span(edit region, pages, alignment)
  })

  expect message is not none
}
