// Places a pool of equal buffers. Each aligned start in the reserve is a slot, with a price that
// ranks the span there, and slot_choice.stet chooses among those.

import ./bit_tree { BitTree }
import ./slot_choice { PoolSize, Price, barred }
import ./span_search { Count, Slider }

// A fixed page costs more than all the loose pages that 64 spans could hold.
const fixed_price: i128 = 1 << 40

// The slots start at `first`, and are `alignment` pages apart. One buffer covers `stride` of them.
pub type Slots { first: Size, alignment: Count, stride: Size, prices: List<Price> }

// Returns a slot for each aligned span of that many pages inside from..to, or none if none fits. A
// slot is barred if its span has a closed position.
pub fn Slots.new(
  fixed: BitTree,
  loose: BitTree,
  closed: BitTree,
  from: Size,
  to: Size,
  pages: Count,
  alignment: Count,
) -> Slots? {
  first = from.round_up(alignment)
  last = to - pages
  if first > last { return none }

  var fixed_slider = Slider.new(fixed, first, pages), loose_slider = Slider.new(loose, first, pages)
  var closed_slider = Slider.new(closed, first, pages)
  var prices = List<Price>.filled((last - first) / alignment + 1, barred)
  for slot in 0..prices.size {
    start = first + slot * alignment
    if closed_slider.count_at(closed, start) == 0 {
      prices[slot] =
        fixed_price * fixed_slider.count_at(fixed, start) + loose_slider.count_at(loose, start)
    }
  }

  Slots { first, alignment, stride: pages.ceil_div(alignment), prices }
}

// Returns how many buffers have a place, up to `most`.
pub fn Slots.most_that_fit(self, most: PoolSize) -> Size {
  slot_choice.most_that_fit(@prices, @stride, most)
}

// Returns the starts of the cheapest pool of that many buffers, which have to have a place.
pub fn Slots.cheapest(self, count: PoolSize) -> List<Int> {
  slot_choice.cheapest(@prices, @stride, count).map(slot => @first + slot * @alignment)
}
