// Fails unless one 4K frame can be written from another with no time or heap spent on reaching
// them.
import video_reserve { Layout, Region, Span }
import /bench/television { frame_pages, frame_size }
import ./measuring { Cost, heap_in_use, measure }

const time_limit = 1ms
const heap_limit = 4096

// Adds 1 to each byte of the source, and returns what it cost to reach the two frames.
fn decode(edit region: Region, source: Span, target: Span) -> Cost {
  heap = heap_in_use()
  start = Clock.monotonic()
  region.edit_buffer(target, (edit frame, others) => {
    reference = others.buffer(source) else panic("a new region has no borrowers")
    cost = Cost { time: Clock.monotonic() - start, memory: heap_in_use() - heap }
    for at, byte in reference { frame[at] = byte + 1 }
    cost
  }) else panic("a new region has no borrowers")
}

fn main() -> u8 {
  var region = Region.new(Layout { pages: 16_384, reserve_start: 0, reserve_pages: 16_384 })
  pool = region.begin_pool(frame_pages, fewest: 2, most: 2, is_protected: true)
  if pool[0].start != 0 or pool[1].start != frame_pages { panic("the pool is in the wrong place") }
  if edit region.buffer(pool[0]) is some(frame) { frame.fill(3) }

  cost = measure(() => decode(edit region, pool[0], pool[1]))
  is_decoded =
    region.buffer(pool[1]) is some(frame) and frame.count(byte => byte == 4) == frame_size
  for span in take pool { region.release(span) }
  if not is_decoded { panic("the frame has the wrong bytes") }

  Console.print("reaching two frames took {cost.best_time}, and {cost.most_memory} bytes of heap")
  if cost.best_time < time_limit and cost.most_memory < heap_limit { 0 } else { 1 }
}
