// Fails unless wiping and releasing a 4K frame takes less than a picture's time.
import video_reserve { Layout, Region }

const layout = Layout { pages: 8192, reserve_start: 0, reserve_pages: 8192 }
const picture_time = 16ms

// The best of several tries leaves out what else the machine was doing. Each has a new region, so
// the wipe is the first to touch a frame that wasn't drawn on.
fn best_time(is_drawn: Bool) -> Duration {
  var best = 1h
  for _ in 0..7 {
    var region = Region.new(layout)
    span = region.begin_clearing(6075, is_protected: true)
    if is_drawn and edit region.buffer(span) is some(frame) { frame.fill(255) }
    start = Clock.monotonic()
    region.release(span)
    best = min(best, Clock.monotonic() - start)

    // Reading the frame again keeps the compiler from leaving out the wipe.
    next = region.begin_clearing(6075)
    is_wiped = region.buffer(next) is some(bytes) and bytes.all(byte => byte == 0)
    region.release(next)
    if not is_wiped { panic("the frame wasn't wiped") }
  }

  best
}

fn main() -> u8 {
  for (name, is_drawn) in [("a drawn", true), ("an untouched", false)] {
    time = best_time(is_drawn)
    Console.print("wiping and releasing {name} frame took {time}")
    if time >= picture_time { return 1 }
  }

  0
}
