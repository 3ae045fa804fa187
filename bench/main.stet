// Times each call on a television's region. It only prints the times, and the gate doesn't run it.
// The checks that can fail the gate are in deadlines/.
import random { Rng }
import video_reserve { Handle, Region, Span }
import ./television { frame_pages, layout }

const budget = 256
const rounds = 2_000_000

fn timed<E>(name: Str, calls: Int, work: fn() fails E) fails E {
  start = Clock.monotonic()
  work()
  elapsed = Clock.monotonic() - start
  Console.print(
    "{name.pad_end(44)} {(elapsed.float_seconds() * 1e9 / F64(calls)).to_fixed(0).pad_start(9)} ns"
  )
}

// Uses pages at random from the given ones. With all of them, cache misses take most of the time.
fn time_page_calls(edit region: Region, edit pages: [Handle], edit rng: Rng) {
  timed("free and allocate, among {pages.size} pages", rounds, () => {
    for _ in 0..rounds {
      index = rng.below(pages.size)
      region.free(pages[index])
      pages[index] = region.allocate_movable()
    }
  })

  time_pins("pin and unpin, among {pages.size} pages", edit region, pages, edit rng)
}

fn time_pins(name: Str, edit region: Region, pages: [Handle], edit rng: Rng) {
  timed(name, rounds, () => {
    for _ in 0..rounds {
      pin = region.pin(pages[rng.below(pages.size)])
      region.unpin(pin)
    }
  })
}

// The pages are the reserve's, and any that's in a span leaves it at its first pin.
fn time_pins_beside_spans(edit region: Region, pages: [Handle], edit rng: Rng) {
  var spans = List<Span>()
  for _ in 0..256 {
    spans.push(region.begin_clearing(16, 256) catch _ { panic("a quarter of the region is free") })
  }

  time_pins("pin and unpin, beside {spans.size} spans", edit region, pages, edit rng) catch _ {
    panic("each pin ends before the next")
  }

  for span in take spans { region.release(span) }
}

fn time_search(edit region: Region, alignment: Int) {
  timed("choose and release a span aligned to {alignment}", 200, () => {
    for _ in 0..200 {
      span = region.begin_clearing(frame_pages, alignment)
      region.release(span)
    }
  })
}

fn time_pool(edit region: Region, pages: Int, count: Int, alignment: Int) {
  timed("a pool of {count} x {pages} pages aligned to {alignment}", 20, () => {
    for _ in 0..20 {
      for span in take region.begin_pool(pages, count, count, alignment) { region.release(span) }
    }
  })
}

fn time_clearing(edit region: Region) {
  span = region.begin_clearing(16 * frame_pages, 256)
  var steps = List<Duration>(), copied = 0
  loop {
    start = Clock.monotonic()
    progress = region.step(span, budget)
    steps.push(Clock.monotonic() - start)
    copied += progress.copied
    if progress.status == :cleared { break }
  }

  steps.sort()
  Console.print("clearing 16 frames copied {copied} pages, in {steps.size} steps of {budget}")
  Console.print(
    "the median step took {steps[steps.size / 2]}, and the longest {steps[steps.size - 1]}"
  )
  region.release(span)
}

// Fills the reserve again, and then clears a pool in it.
fn time_joint_steps(edit region: Region, edit pages: List<Handle>) {
  while region.available() > 0 { pages.push(region.allocate_movable()) }
  for page in pages {
    if region.position(page) is some(at) and at < layout.reserve_pages { region.free(page) }
  }

  for (size, count) in [(4, 64), (frame_pages, 16)] {
    pool = region.begin_pool(size, count, count)
    steps = (size * count).ceil_div(budget)
    timed("a step over {count} spans of {size} pages", steps, () => {
      for _ in 0..steps { _ = region.step_all(pool, budget) }
    })

    for span in take pool { region.release(span) }
  }
}

fn main() {
  var region = Region.new(layout), rng = random.new(1), pages = List<Handle>()
  pages.reserve(layout.pages)
  timed("allocate, until the region is full", layout.pages, () => {
    for _ in 0..layout.pages { pages.push(region.allocate_movable()) }
  })

  // Touching each page keeps the system's page faults out of the later times.
  for page in pages {
    if edit region.bytes(page) is some(bytes) { bytes.fill(1) }
  }

  time_page_calls(edit region, edit pages[layout.pages - 1024..], edit rng)
  time_page_calls(edit region, edit pages, edit rng)

  rng.shuffle(edit pages)
  for page in pages.split_off(layout.pages * 3 / 4) { region.free(page) }
  for alignment in [1, 256] { time_search(edit region, alignment) }
  for alignment in [1, 256] { time_pool(edit region, frame_pages, 16, alignment) }
  time_pool(edit region, 1, 64, 1)
  time_clearing(edit region)

  borrowers = pages.filter(page => region.position(page) is some(at) and at >= layout.reserve_start)
  time_pins_beside_spans(edit region, borrowers[..1024], edit rng)
  time_joint_steps(edit region, edit pages)
}
