// Fails unless wiping and releasing a 4K frame takes less than a picture's time, and no memory from
// the system, whichever of its bytes were drawn. With STET_MEMORY=2400M, it gets no huge pages.
import cores
import random { Rng }
import video_reserve { Layout, Region }
import /bench/television { frame_size, picture_time, row_size }
import ./measuring { Cost, measure, resident_memory }

// The system counts resident memory in batches, so that may seem to grow a little by itself.
const memory_noise = 256 * 1024

// Draws `width` bytes in every `stride`, starting at `first`.
data Drawing { layout: Layout, first: Int, width: Int, stride: Int }

// The region's pages may be larger or smaller than the system's, and lie anywhere across them. It
// has 2 GiB unless they're tiny, since a small region would get memory that was written before.
fn random_drawing(edit rng: Rng, page_size: Int) -> Drawing {
  pages = min((1 << 31) / page_size, 1 << 21)
  reserve_pages = frame_size.ceil_div(page_size)
  stride = rng.between(1, 1 << rng.between(10, 17))
  Drawing {
    layout: Layout { page_size, pages, reserve_start: rng.below(100), reserve_pages },
    first: rng.below(stride),
    width: rng.between(1, stride.ceil_div(1 << rng.below(12))),
    stride,
  }
}

// The region is new, so the wipe is the first to touch whatever wasn't drawn on.
fn cost_of_release(drawing: Drawing) -> Cost {
  var region = Region.new(drawing.layout)
  pages = frame_size.ceil_div(drawing.layout.page_size)
  span = region.begin_clearing(pages, is_protected: true)
  edit frame = region.buffer(span) else panic("a new region has no borrowers")
  for at in drawing.first..=frame.size - drawing.width by drawing.stride {
    frame[at..at + drawing.width].fill(255)
  }

  resident = resident_memory()
  start = Clock.monotonic()
  region.release(span)
  cost = Cost { time: Clock.monotonic() - start, memory: resident_memory() - resident }

  // Reading the frame again keeps the compiler from leaving out the wipe.
  next = region.begin_clearing(pages)
  is_wiped = region.buffer(next) is some(bytes) and bytes.count(byte => byte != 0) == 0
  region.release(next)
  if not is_wiped { panic("the frame wasn't wiped") }
  cost
}

fn is_within_limits(drawing: Drawing) -> Bool {
  cost = measure(() => cost_of_release(drawing))
  Console.print("{cost} for {drawing}")
  cost.best_time < picture_time and cost.least_memory <= memory_noise
}

fn count_misses() -> Int {
  var misses = 0
  for width in [0, 1, 128, 512, 1280, row_size] {
    drawing = Drawing { layout: television.layout, first: 0, width, stride: row_size }
    if not is_within_limits(drawing) { misses += 1 }
  }

  var rng = random.new(1)
  for page_size in [16, 67, 1000, 4096, 5000, 1 << 16, 1 << 21] {
    for _ in 0..3 {
      if not is_within_limits(random_drawing(edit rng, page_size)) { misses += 1 }
    }
  }

  misses
}

type Flag { is_up: Bool = false }

fn Flag.raise(edit self) { @is_up = true }

fn Flag.is_raised(self) -> Bool { @is_up }

locked port Finished = Flag { raise, is_raised }

// Two other cores are kept busy, since the system has to interrupt them when it remaps memory.
fn main() {
  with Finished = Flag {} {
    cores.each(3, core => {
      if core == 0 {
        misses = count_misses() catch _ { panic("each region has room for a frame") }
        if misses > 0 { panic("a release took too long, or took memory") }
        Finished.raise()
      }

      while not Finished.is_raised() {}
    })
  }
}
