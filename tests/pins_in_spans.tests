// The menus go on pinning pages while a span is being cleared.
import video_reserve { Handle, Pin, Progress, Region }
import ./helpers { ask_for_pin, expect_intact, fill, granted, lent_region, small_region }

// Asks for a pin, and carries on without one if the page is pinned in a span.
fn pin_if_allowed(edit region: Region, page: Handle) -> Pin? {
  granted(() => some(region.pin(page)) catch :pinned { none })
}

test "pins that overlap on one page don't keep its span from clearing" {
  var (region, pages) = lent_region(4, "oooo")
  var older = some(region.pin(pages[7]))
  span = granted(() => region.begin_clearing(4))
  var positions = List<Int?>(), steps = List<Progress>()
  for _ in 0..3 {
    newer = pin_if_allowed(edit region, pages[7])
    positions.push(newer?.position)
    if replace(edit older, newer) is some(pin) { region.unpin(pin) }
    steps.push(region.step(span, 1))
  }

  expect steps == [
    Progress { copied: 1, remaining: 3, status: :under_way },
    Progress { copied: 1, remaining: 1, status: :under_way },
    Progress { copied: 1, remaining: 0, status: :cleared },
  ]
  expect positions == [none, 1, 1]
  expect_intact(region, pages, [4, 5, 6, 7])
  if take older is some(pin) { region.unpin(pin) }
  region.release(span)
}

test "menus that keep drawing don't hold up a 4K frame" {
  frame = 6075
  var region = small_region(frame, frame)
  pages = List.filled_by(2 * frame, _ => region.allocate_movable())
  for page in pages[..frame] { region.free(page) }
  on_screen = List.filled_by(64, k => pages[frame + 90 * k])
  var pins = List<Pin>()
  for page in on_screen { pins.push(granted(() => region.pin(page))) }
  span = granted(() => region.begin_clearing(frame))

  // Each picture gets its own pins before the last one's end. The copying alone takes 24 steps.
  for _ in 0..24 {
    older = pins.take()
    for page in on_screen {
      if pin_if_allowed(edit region, page) is some(pin) { pins.push(pin) }
    }

    for pin in take older { region.unpin(pin) }
    _ = region.step(span, 256)
  }

  expect region.buffer(span) is not none and pins.size == 64
  for pin in take pins { region.unpin(pin) }
  region.release(span)
}

test "a pin moves a borrower out of its span, outside any step's budget" {
  var (region, pages) = lent_region(4, "oooo")
  span = region.begin_clearing(4)
  pin = granted(() => region.pin(pages[7]))
  expect pin.position == 0 and region.position(pages[7]) == 0 and region.available() == 0
  expect region.step(span, 4) == Progress { copied: 3, remaining: 0, status: :cleared }
  expect_intact(region, pages, [4, 5, 6, 7])
  region.unpin(pin)
  region.release(span)
}

test "a pinned borrower gets no other pin until it can leave its span" {
  var (region, pages) = lent_region(4, "oooo")
  first = region.pin(pages[7])
  span = granted(() => region.begin_clearing(4))
  expect ask_for_pin(edit region, pages[7]) fails :pinned
  expect region.position(pages[7]) == 7
  expect region.step(span, 4) == Progress { copied: 3, remaining: 1, status: :blocked(pages[7]) }

  region.unpin(first)
  expect region.buffer(span) is none
  second = granted(() => region.pin(pages[7]))
  expect second.position == 3 and region.buffer(span) is not none
  expect region.step(span, 4) == Progress { copied: 0, remaining: 0, status: :cleared }
  expect_intact(region, pages, [4, 5, 6, 7])
  region.unpin(second)
  region.release(span)
}

test "a page that's in the reserve, but not in a span, may have any number of pins" {
  var region = small_region(4, 4)
  pages = fill(edit region)
  for position in [7, 5] { region.free(pages[position]) }
  span = region.begin_clearing(2, alignment: 2)
  expect span.start == 4

  var pins = List<Pin>()
  for position in [4, 4, 6, 6] { pins.push(granted(() => region.pin(pages[position]))) }
  expect pins.map(pin => pin.position) == [7, 7, 6, 6]
  expect_intact(region, pages, [0, 1, 2, 3, 4, 6])
  for pin in take pins { region.unpin(pin) }
  region.release(span)
}

test "once a span is released, its borrowers are pinned where they are" {
  var (region, pages) = lent_region(4, "oooo")
  var pins: List<Pin> = [region.pin(pages[7])]
  span = granted(() => region.begin_clearing(4))
  region.release(span)
  for position in [7, 6] { pins.push(granted(() => region.pin(pages[position]))) }
  expect pins.map(pin => pin.position) == [7, 7, 6]
  expect_intact(region, pages, [4, 5, 6, 7])
  for pin in take pins { region.unpin(pin) }
}
