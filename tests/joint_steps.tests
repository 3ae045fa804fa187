import video_reserve { JointProgress, Span, Status }
import ./helpers { expect_intact, granted, lent_region, position_of, release_all, starts }

fn report(copied: Size, remaining: Size, ready: Size, status: Status) -> JointProgress {
  JointProgress { copied, remaining, ready, status }
}

// Returns where the borrowers are in the picture of a reserve that starts at 12.
fn borrowers_in(picture: Str) -> List<Int> {
  List.filled_by(picture.size, offset => 12 + offset).filter(at => picture[at - 12] == 'o')
}

test "a pool takes fewer copies than spans that are chosen one by one" {
  picture = "oo.o....ooo"
  var (region, pages) = lent_region(12, picture)
  pool = region.begin_pool(3, 2, 2)
  expect starts(pool) == [14, 17]
  expect region.step_all(pool, 9) == report(1, 0, 2, :cleared)
  expect_intact(region, pages, borrowers_in(picture))
  release_all(edit region, pool)

  var (other, _) = lent_region(12, picture)
  singles: List<Span> = granted(() => [other.begin_clearing(3), other.begin_clearing(3)])
  expect starts(singles) == [16, 12]
  expect other.step_all(singles, 9) == report(2, 0, 2, :cleared)
  release_all(edit other, singles)
}

test "the lowest of the cheapest pools is chosen, and its gap stays lent" {
  picture = "ooo.o...oooo"
  var (region, pages) = lent_region(12, picture)
  pool = region.begin_pool(3, 2, 2)
  expect starts(pool) == [13, 17]
  expect region.step_all(pool, 9) == report(2, 0, 2, :cleared)
  expect position_of(region, pages[16]) == 16

  first = granted(() => region.pin(pages[16]))
  second = granted(() => region.pin(pages[16]))
  expect first.position == 16 and second.position == 16
  expect_intact(region, pages, borrowers_in(picture))
  region.unpin(first)
  region.unpin(second)
  release_all(edit region, pool)
}

test "spans clear by fewest borrowers, and a pinned one last, whatever the order of the list" {
  picture = "ooo.o.o...oo"
  var (region, pages) = lent_region(12, picture)
  pin = region.pin(pages[16])
  var pool = granted(() => region.begin_pool(4, 3, 3))
  expect starts(pool) == [12, 16, 20]
  pool.swap(0, each(0..3))
  pool.swap(1, each(1..3))

  expect region.step_all(pool, 0) == report(0, 7, 0, :under_way)
  expect region.step_all(pool, 3) == report(3, 4, 1, :under_way)
  expect [22, 23, 12].map(was => position_of(region, pages[was])) == [0, 1, 2]
  for span in pool {
    expect (region.buffer(span) is not none) == (span.start == 20)
  }

  expect region.step_all(pool, 2) == report(2, 2, 2, :under_way)
  expect region.step_all(pool, 9) == report(1, 1, 2, :blocked(pages[16]))
  region.unpin(pin)
  expect region.step_all(pool, 9) == report(1, 0, 3, :cleared)
  expect_intact(region, pages, borrowers_in(picture))
  release_all(edit region, pool)
}

test "a pool's buffers mix with other spans, and are drawn on and released one by one" {
  picture = "oo.oo.o...oo"
  var (region, pages) = lent_region(12, picture)
  single = region.begin_clearing(3)
  var spans = granted(() => region.begin_pool(3, 1, 5))
  spans.push(single)
  expect starts(spans) == [12, 15, 19]
  expect region.step_all(spans, 2) == report(2, 2, 2, :under_way)

  edit frame = region.buffer(spans[0]) else panic("the span at 12 is ready")
  frame.copy_from("first frame!")
  region.release(spans.remove(1))
  expect region.available() == 11
  expect region.step_all(spans, 9) == report(0, 0, 2, :cleared)
  expect region.buffer(spans[0]) == "first frame!".bytes
  expect_intact(region, pages, borrowers_in(picture))
  release_all(edit region, spans)
}

test "pinned spans go by all of their borrowers, and the lowest pinned page blocks the step" {
  // The first span has fewer unpinned borrowers, and the second has fewer in all.
  var (region, pages) = lent_region(12, "oooo.ooo")
  pins = granted(() => [
    region.pin(pages[13]),
    region.pin(pages[14]),
    region.pin(pages[15]),
    region.pin(pages[17]),
  ])

  var pool = granted(() => region.begin_pool(4, 2, 2))
  pool.swap(0, each(0, 1))
  expect region.step_all(pool, each(3, Int.max_value())) == report(3, 4, 0, :blocked(pages[13]))
  expect [18, 19, 12].map(was => position_of(region, pages[was])) == [0, 1, 2]
  for pin in take pins { region.unpin(pin) }
  release_all(edit region, pool)
}

test "a step touches only the spans in its list, and an empty list is cleared" {
  var (region, pages) = lent_region(12, "o.oo")
  pool = region.begin_pool(2, 2, 2)
  expect region.step_all(pool[..0], each(0, 9)) == report(0, 0, 0, :cleared)
  expect region.step_all(pool[1..], 9) == report(2, 0, 1, :cleared)
  expect position_of(region, pages[12]) == 12
  release_all(edit region, pool)
}
