// Places a pool of equal buffers. Each aligned start in the reserve is a slot, with a price that
// ranks the span there, and slot_choice.stet chooses among those.

part proofs/pool_search

import ./bit_tree { BitTree }
import ./occupancy { Occupancy, none_is_closed }
import ./slot_choice { PoolSize, Price, barred, is_choice, price_from }
import ./span_search { Count, Slider }

// A fixed page costs more than all the loose pages that 64 spans could hold.
const fixed_price: i128 = 1 << 40

// Whether buffers at these starts would be aligned, in order, and clear of each other and of the
// spans.
pub spec fn is_pool(occupancy: Occupancy, pages: Int, alignment: Count, starts: [Int]) -> Bool {
  every rank, start in starts {
    start % alignment == 0
      and occupancy.fits(start, pages)
      and every earlier in 0..rank { starts[earlier] + pages <= start }
  }
}

pub spec fn members_in(members: BitTree, pages: Int, starts: [Int]) -> Int {
  starts.sum(start => members.count(start, start + pages))
}

// Whether another pool of as many buffers costs more, or costs the same and has none that's lower.
pub spec fn beats(occupancy: Occupancy, pages: Int, starts: [Int], other: [Int]) -> Bool {
  more_fixed =
    members_in(occupancy.fixed, pages, other) - members_in(occupancy.fixed, pages, starts)
  more_loose =
    members_in(occupancy.loose, pages, other) - members_in(occupancy.loose, pages, starts)
  other.size == starts.size
    and if more_fixed != 0 {
      more_fixed > 0
    } else if more_loose != 0 {
      more_loose > 0
    } else {
      every rank, start in starts { start <= other[rank] }
    }
}

// Returns the starts of as many buffers as have a place, up to `most`, in order. They have the
// fewest fixed pages in all, and then the fewest loose ones, and are then as low as they can be.
pub fn best_pool(
  occupancy: Occupancy,
  pages: Count,
  alignment: Count,
  most: PoolSize,
) -> List<Int> {
  claim result.size <= most and is_pool(occupancy, pages, alignment, result)
  claim every other: List<Int> {
    if other.size <= most and is_pool(occupancy, pages, alignment, other) {
      other.size < result.size or beats(occupancy, pages, result, other)
    }
  }

  claim terminates
  claim never panics

  first = occupancy.layout.reserve_start.round_up(alignment)
  last = occupancy.layout.reserve_end() - pages
  if first > last { return [] }

  prices = slot_prices(occupancy, pages, alignment, first, (last - first) / alignment + 1)
  stride = pages.ceil_div(alignment)
  count = slot_choice.most_that_fit(prices, stride, most)
  spec row = Row { occupancy, pages, alignment, first, stride, prices }
  proof none_is_longer(row)
  if count == 0 { return [] }

  slots = slot_choice.cheapest(prices, stride, count)
  proof best_slots_are_best_pool(row, slots)
  slots.map(slot => first + slot * alignment)
}

// A slot is barred if its span would overlap one that's held.
fn slot_prices(
  occupancy: Occupancy,
  pages: Size,
  alignment: Count,
  first: Size,
  slots: Size,
) -> List<Price> {
  proved require slots >= 1 and first + (slots - 1) * alignment + pages <= occupancy.layout.pages

  claim result.size == slots
  claim every slot, price in result {
    price == span_price(occupancy, pages, first + slot * alignment)
  }

  claim terminates
  claim never panics

  var closed = Slider.new(occupancy.closed, first, pages)
  var fixed = Slider.new(occupancy.fixed, first, pages)
  var loose = Slider.new(occupancy.loose, first, pages)
  var prices = List<Price>.filled(slots, barred)
  for slot in 0..slots {
    spec next = first + slot * alignment

    // The starts only rise, so no slider has gone past the next one.
    invariant closed.can_reach(occupancy.closed, next, pages)
      and fixed.can_reach(occupancy.fixed, next, pages)
      and loose.can_reach(occupancy.loose, next, pages)

    start = first + slot * alignment
    if closed.count_at(occupancy.closed, start) > 0 { continue }
    fixed_pages = fixed.count_at(occupancy.fixed, start)
    prices[slot] = fixed_price * fixed_pages + loose.count_at(occupancy.loose, start)
  }

  prices
}
