// Fails unless wiping and releasing a 4K frame takes less than a picture's time, however much of it
// was drawn. Run it with STET_MEMORY=2400M, so that the region gets no huge pages.
import cores
import video_reserve { Layout, Region }

const layout = Layout { pages: 524_288, reserve_start: 393_216, reserve_pages: 131_072 }
const rows = 3240
const row_size = 7680
const picture_time = 16ms

// The best of several tries leaves out what else the machine was doing. Each has a new region, so
// the wipe is the first to touch whatever wasn't drawn on.
fn best_time(width: Int) -> Duration {
  var best = 1h
  for _ in 0..7 {
    var region = Region.new(layout)
    span = region.begin_clearing(6075, is_protected: true)
    edit frame = region.buffer(span) else panic("a new region has no borrowers")
    for row in 0..rows { frame[row * row_size..][..width].fill(255) }
    start = Clock.monotonic()
    region.release(span)
    best = min(best, Clock.monotonic() - start)

    // Reading the frame again keeps the compiler from leaving out the wipe.
    next = region.begin_clearing(6075)
    is_wiped = region.buffer(next) is some(bytes) and bytes.all(byte => byte == 0)
    region.release(next)
    if not is_wiped { panic("the frame wasn't wiped") }
  }

  best
}

fn check_releases() {
  for width in [0, 7680, 1280, 512, 128, 1] {
    time = best_time(width)
    Console.print("with {width} bytes of each row drawn, the release took {time}")
    if time >= picture_time { panic("the release missed its picture") }
  }
}

type Flag { is_up: Bool = false }

fn Flag.raise(edit self) { @is_up = true }

fn Flag.is_raised(self) -> Bool { @is_up }

locked port Finished = Flag { raise, is_raised }

// Two other cores are kept busy, since the system has to interrupt them when it remaps memory.
fn main() {
  with Finished = Flag {} {
    cores.each(3, core => {
      if core == 0 {
        check_releases() catch e { panic("the check couldn't run: {e}") }
        Finished.raise()
      }

      while not Finished.is_raised() {}
    })
  }
}
