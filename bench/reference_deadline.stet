// Fails unless one 4K frame can be written from another with no time or heap spent on reaching
// them.
import runtime
import video_reserve { Layout, Region, Span }

const time_limit = 1ms
const heap_limit = 4096

data Cost { time: Duration, heap: Int }

fn heap_in_use() -> Int {
  _ = Timer.sleep(12ms)  // The runtime's sample is up to 10 ms old.
  runtime.read(:memory) else panic("the runtime doesn't report its memory")
}

// Adds 1 to each byte of the source, and returns what it cost to reach the two frames.
fn decode(edit region: Region, source: Span, target: Span) -> Cost {
  heap = heap_in_use()
  start = Clock.monotonic()
  region.edit_buffer(target, (edit frame, others) => {
    reference = others.buffer(source) else panic("a new region has no borrowers")
    cost = Cost { time: Clock.monotonic() - start, heap: heap_in_use() - heap }
    for at, byte in reference { frame[at] = byte + 1 }
    cost
  }) else panic("a new region has no borrowers")
}

fn main() -> u8 {
  var region = Region.new(Layout { pages: 16_384, reserve_start: 0, reserve_pages: 16_384 })
  pool = region.begin_pool(6075, fewest: 2, most: 2, is_protected: true)
  if pool[0].start != 0 or pool[1].start != 6075 { panic("the pool is in the wrong place") }
  if edit region.buffer(pool[0]) is some(frame) { frame.fill(3) }

  // The best of several tries leaves out what else the machine was doing.
  var best = decode(edit region, pool[0], pool[1])
  for _ in 0..6 {
    cost = decode(edit region, pool[0], pool[1])
    best = Cost { time: min(best.time, cost.time), heap: max(best.heap, cost.heap) }
  }

  is_decoded =
    region.buffer(pool[1]) is some(frame) and frame.count(byte => byte == 4) == 24_883_200
  for span in take pool { region.release(span) }
  if not is_decoded { panic("the frame has the wrong bytes") }

  Console.print("reaching two frames took {best.time}, and {best.heap} bytes of heap")
  if best.time < time_limit and best.heap < heap_limit { 0 } else { 1 }
}
