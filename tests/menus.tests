// The menus go on pinning pages while a span is being cleared.
import video_reserve { Handle, Pin, Progress, Region }
import ./helpers { granted, label, lent_region, read_page, small_region }

// Asks for a pin, and carries on without one if the page is pinned in a span.
fn pin_if_allowed(edit region: Region, page: Handle) -> Pin? {
  granted(() => some(region.pin(page)) catch :pinned { none })
}

test "pins that overlap on one page don't keep its span from clearing" {
  var (region, pages) = lent_region(4, "oooo")
  var older = some(region.pin(pages[7]))
  span = granted(() => region.begin_clearing(4))
  var positions = List<Int?>(), steps = List<Progress>()
  for _ in 0..3 {
    newer = pin_if_allowed(edit region, pages[7])
    positions.push(newer?.position)
    if replace(edit older, newer) is some(pin) { region.unpin(pin) }
    steps.push(region.step(span, 1))
  }

  expect steps == [
    Progress { copied: 1, remaining: 3, status: :under_way },
    Progress { copied: 1, remaining: 1, status: :under_way },
    Progress { copied: 1, remaining: 0, status: :cleared },
  ]
  expect positions == [none, 1, 1]
  for position in 4..8 { expect read_page(region, pages[position]) == label(position) }
  if take older is some(pin) { region.unpin(pin) }
  region.release(span)
}

test "menus that keep drawing don't hold up a 4K frame" {
  frame = 6075
  var region = small_region(frame, frame)
  pages = List.filled_by(2 * frame, _ => region.allocate_movable())
  for page in pages[..frame] { region.free(page) }
  on_screen = List.filled_by(64, k => pages[frame + 90 * k])
  var pins = List<Pin>()
  for page in on_screen { pins.push(granted(() => region.pin(page))) }
  span = granted(() => region.begin_clearing(frame))

  // Each picture gets its own pins before the last one's end. The copying alone takes 24 steps.
  for _ in 0..24 {
    older = pins.take()
    for page in on_screen {
      if pin_if_allowed(edit region, page) is some(pin) { pins.push(pin) }
    }

    for pin in take older { region.unpin(pin) }
    _ = region.step(span, 256)
  }

  expect region.buffer(span) is not none and pins.size == 64
  for pin in take pins { region.unpin(pin) }
  region.release(span)
}
