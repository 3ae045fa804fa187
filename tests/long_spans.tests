// Random sessions have short spans. These are as long as real frames, and cross many words of a bit
// tree. A 4K frame has 6,075 pages.
import video_reserve { Handle, Pin, Region }
import ./helpers { granted, next_positions, position_of, small_region }

// Returns the positions in from..to, in the order that the reserve lends them.
fn descending(from: Size, to: Size) -> List<Int> { List.filled_by(to - from, k => to - 1 - k) }

test "a long span takes no new borrower, at any of its positions" {
  pages = each(100, 300, 6075, 70_000)
  var region = small_region(0, 2 * pages), borrowers = List<Handle>()
  for _ in 0..2 * pages { borrowers.push(region.allocate_movable()) }
  for page in borrowers[..pages] { region.free(page) }
  span = region.begin_clearing(pages)
  expect span.start == pages

  expect region.free(borrowers[2 * pages - 1]) succeeds
  expect next_positions(edit region) == [0]

  for page in borrowers[pages..2 * pages - 1] { expect region.free(page) succeeds }
  expect next_positions(edit region) == descending(1, pages)
  expect region.buffer(span) is not none
  region.release(span)
}

test "all of a long span is lent again after its release" {
  pages = each(100, 300, 6075, 70_000)
  ordinary = each(0, 37)
  var region = small_region(ordinary, pages)
  span = region.begin_clearing(pages)
  expect next_positions(edit region).size == ordinary
  region.release(span)
  expect next_positions(edit region) == descending(ordinary, ordinary + pages)
}

test "a long span that's called off is lent again around its borrowers" {
  pages = 6075
  var region = small_region(pages, pages), handles = List<Handle>()
  for _ in 0..2 * pages { handles.push(region.allocate_movable()) }
  var pins = List<Pin>()
  for page in handles {
    position = position_of(region, page)
    if position < pages or position % 7 != 0 {
      expect region.free(page) succeeds
    } else if position % 2 == 0 {
      pins.push(granted(() => region.pin(page)))
    }
  }

  span = granted(() => region.begin_clearing(pages))
  region.release(span)
  lent = next_positions(edit region)[pages..]
  expect lent == descending(pages, 2 * pages).filter(position => position % 7 != 0)
  for pin in take pins { region.unpin(pin) }
}
