// Fails unless choosing 16 frames of 4K in a reserve of 512 MiB takes less than a picture's time.
// The pages are small here, since choosing reads none of their bytes.
import random
import video_reserve { Handle, Layout, Pin, Region }

const layout = Layout {
  page_size: 4,
  pages: 524_288,
  reserve_start: 393_216,
  reserve_pages: 131_072,
}

const picture_time = 16ms

// The best of several tries leaves out what else the machine was doing.
fn best_time(edit region: Region, alignment: Int) -> Duration {
  var best = 1h
  for _ in 0..7 {
    start = Clock.monotonic()
    pool = region.begin_pool(6075, 16, 16, alignment) catch _ { panic("16 frames fit") }
    best = min(best, Clock.monotonic() - start)
    for span in take pool { region.release(span) }
  }

  best
}

// Returns the time at the slowest alignment, when about that many in 100 of the reserve's positions
// have a borrower, and a few of those are pinned.
fn worst_time(lent_percent: Int) -> Duration {
  var region = Region.new(layout), rng = random.new(1), pages = List<Handle>()
  for _ in 0..layout.pages { pages.push(region.allocate_movable()) }
  for page in pages[..layout.reserve_pages] { region.free(page) }

  var pins = List<Pin>()
  for page in pages[layout.reserve_start..] {
    if rng.below(100) >= lent_percent {
      region.free(page) catch _ { panic("the page isn't pinned") }
    } else if rng.below(100) == 0 {
      pins.push(region.pin(page) catch _ { panic("no span is held") })
    }
  }

  var worst = 0ms
  for alignment in [1, 2, 3, 7, 63, 64, 256, 6075, 8192] {
    worst = max(worst, best_time(edit region, alignment))
  }

  for pin in take pins { region.unpin(pin) }
  worst
}

fn main() -> u8 {
  for lent_percent in [0, 50, 100] {
    time = worst_time(lent_percent)
    Console.print("with {lent_percent}% of the reserve lent, choosing took {time}")
    if time >= picture_time { return 1 }
  }

  0
}
