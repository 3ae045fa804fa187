// Places a pool of equal buffers. Each aligned start in the reserve is a slot, with a price that
// ranks the span there, and slot_choice.stet chooses among those.

import ./occupancy { Occupancy }
import ./slot_choice { PoolSize, Price, barred }
import ./span_search { Count, Slider }

// A fixed page costs more than all the loose pages that 64 spans could hold.
const fixed_price: i128 = 1 << 40

// Returns the starts of as many buffers as have a place, up to `most`, in order. They have the
// fewest fixed pages in all, and then the fewest loose ones, and are then as low as they can be.
pub fn best_pool(
  occupancy: Occupancy,
  pages: Count,
  alignment: Count,
  most: PoolSize,
) -> List<Int> {
  first = occupancy.layout.reserve_start.round_up(alignment)
  last = occupancy.layout.reserve_end() - pages
  if first > last { return [] }

  prices = slot_prices(occupancy, pages, alignment, first, (last - first) / alignment + 1)
  stride = pages.ceil_div(alignment)
  count = slot_choice.most_that_fit(prices, stride, most)
  if count == 0 { return [] }
  slot_choice.cheapest(prices, stride, count).map(slot => first + slot * alignment)
}

// A slot is barred if its span would overlap one that's held.
fn slot_prices(
  occupancy: Occupancy,
  pages: Size,
  alignment: Count,
  first: Size,
  slots: Size,
) -> List<Price> {
  var closed = Slider.new(occupancy.closed, first, pages)
  var fixed = Slider.new(occupancy.fixed, first, pages)
  var loose = Slider.new(occupancy.loose, first, pages)
  var prices = List<Price>.filled(slots, barred)
  for slot in 0..slots {
    start = first + slot * alignment
    if closed.count_at(occupancy.closed, start) > 0 { continue }
    fixed_pages = fixed.count_at(occupancy.fixed, start)
    prices[slot] = fixed_price * fixed_pages + loose.count_at(occupancy.loose, start)
  }

  prices
}
