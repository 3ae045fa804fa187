import video_reserve { Handle, JointProgress, Layout, Region }
import ./helpers { release_all, small_region, starts }

// Random sessions are small. This region is large enough for its bit trees to have four levels.
test "a full reserve in the middle of a large region clears with every page intact" {
  set_time_limit(120s)

  var region = Region.new(Layout {
    page_size: 4,
    pages: 300_000,
    reserve_start: 200_001,
    reserve_pages: 70_000,
  })

  var pages = List<Handle>()
  for number in 0..300_000 {
    pages.push(region.allocate_movable())
    edit bytes = region.bytes(pages[number]) else panic("the page was just allocated")
    bytes.store_le32(0, u32(number))
  }

  // The first 230,000 pages are the ordinary ones, and every third of those is freed.
  for number in 0..230_000 by 3 { region.free(pages[number]) }
  span = region.begin_clearing(65_536, alignment: 4096)
  expect span.start == 200_704
  for steps in 1..=256 {
    progress = region.step(span, 256)
    expect progress.copied == 256 and progress.remaining == 65_536 - 256 * steps
  }

  edit buffer = region.buffer(span) else panic("the span is clear")
  buffer.fill(0xff)
  for number, page in pages {
    was_freed = number < 230_000 and number % 3 == 0
    expect region.bytes(page)?.le32(0) == if was_freed { none } else { some(u32(number)) }
  }

  region.release(span)
}

// The proofs count a call's copies, and can't see how much work one copy is. This takes a moment,
// but it would run out of time if each copy or swap went over all 64 MiB.
test "the work of a copy doesn't grow with the region" {
  var region = Region.new(Layout { pages: 16_384, reserve_start: 8192, reserve_pages: 8192 })
  var pages = List<Handle>()
  for _ in 0..16_384 { pages.push(region.allocate_movable()) }

  // With nothing free, each long-term pin swaps a borrower with the page at position 0.
  for turn in 0..2000 {
    pin = region.pin_long_term(pages[if turn % 2 == 0 { 8192 } else { 0 }])
    expect pin.position == 0
    region.unpin(pin)
  }

  for page in pages[..8192] { region.free(page) }
  span = region.begin_clearing(8192)
  for steps in 1..=8192 { expect region.step(span, 1).remaining == 8192 - steps }
  region.release(span)
}

test "a pool of 4K frames fills the reserve, and its buffers are ready one after another" {
  set_time_limit(120s)

  var region = small_region(425_984, 98_304), pages = List<Handle>()
  for number in 0..524_288 {
    pages.push(region.allocate_movable())
    edit bytes = region.bytes(pages[number]) else panic("the page was just allocated")
    bytes.store_le32(0, u32(number))
  }

  for page in pages[..131_072] { region.free(page) }
  pool = region.begin_pool(6075, 8, 64, alignment: 256)
  expect starts(pool) == List.filled_by(16, rank => 425_984 + rank * 6144)
  expect region.available() == 33_872
  for steps in 1..380 {
    expect region.step_all(pool, 256) == JointProgress {
      copied: 256,
      remaining: 16 * 6075 - 256 * steps,
      ready: 256 * steps / 6075,  // This is first 1 at step 24.
      status: :under_way,
    }
  }

  expect region.step_all(pool, 256)
    == JointProgress { copied: 176, remaining: 0, ready: 16, status: :cleared }

  for span in pool {
    edit buffer = region.buffer(span) else panic("the span is clear")
    buffer.fill(0xff)
  }

  for number in 131_072..524_288 { expect region.bytes(pages[number])?.le32(0) == u32(number) }
  release_all(edit region, pool)
}
