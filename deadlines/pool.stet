// Fails unless choosing 16 frames of 4K in a reserve of 512 MiB takes less than a picture's time.
import random
import video_reserve { Handle, Layout, Pin, Region }
import /bench/television { frame_pages, picture_time }
import ./measuring { Cost, measure }

// The pages are small here, since choosing reads none of their bytes.
const layout = Layout { ..television.layout, page_size: 4 }

fn cost_of_choosing(edit region: Region, alignment: Int) -> Cost {
  start = Clock.monotonic()
  pool = region.begin_pool(frame_pages, 16, 16, alignment) catch _ { panic("16 frames fit") }
  cost = Cost { time: Clock.monotonic() - start }
  for span in take pool { region.release(span) }
  cost
}

// Returns the time at the slowest alignment, when about that many in 100 of the reserve's positions
// have a borrower, and a few of those are pinned.
fn worst_time(lent_percent: Int) -> Duration {
  var region = Region.new(layout), rng = random.new(1), pages = List<Handle>()
  for _ in 0..layout.pages { pages.push(region.allocate_movable()) }
  for page in pages[..layout.reserve_pages] { region.free(page) }

  var pins = List<Pin>()
  for page in pages[layout.reserve_start..] {
    if rng.below(100) >= lent_percent {
      region.free(page) catch _ { panic("the page isn't pinned") }
    } else if rng.below(100) == 0 {
      pins.push(region.pin(page) catch _ { panic("no span is held") })
    }
  }

  var worst = 0ms
  for alignment in [1, 2, 3, 7, 63, 64, 256, frame_pages, 8192] {
    worst = max(worst, measure(() => cost_of_choosing(edit region, alignment)).best_time)
  }

  for pin in take pins { region.unpin(pin) }
  worst
}

fn main() -> u8 {
  for lent_percent in [0, 50, 100] {
    time = worst_time(lent_percent)
    Console.print("with {lent_percent}% of the reserve lent, choosing took {time}")
    if time >= picture_time { return 1 }
  }

  0
}
