// Why the best choice of slots is the best pool.

part of pool_search

spec fn span_price(occupancy: Occupancy, pages: Int, start: Int) -> Int {
  if occupancy.closed.count(start, start + pages) > 0 { return barred }
  fixed_price * occupancy.fixed.count(start, start + pages)
    + occupancy.loose.count(start, start + pages)
}

// The slots that stand for one request's spans.
spec data Row {
  occupancy: Occupancy,
  pages: Int,
  alignment: Count,
  first: Int,
  stride: Int,
  prices: [Price],
}

spec fn Row.start(self, slot: Int) -> Int { @first + slot * @alignment }

spec fn Row.slot(self, start: Int) -> Int { (start - @first) / @alignment }

spec fn Row.is_right(self) -> Bool {
  layout = @occupancy.layout
  last = layout.reserve_start + layout.reserve_pages - @pages
  1 <= @pages <= 1 << 32
    and @first % @alignment == 0
    and 0 <= layout.reserve_start <= @first < layout.reserve_start + @alignment
    and @stride >= 1
    and (@stride - 1) * @alignment < @pages <= @stride * @alignment
    and @start(@prices.size - 1) <= last < @start(@prices.size)
    and every slot, price in @prices { price == span_price(@occupancy, @pages, @start(slot)) }
}

spec fn Row.stands_for(self, slots: [Int], starts: [Int]) -> Bool {
  slots.size == starts.size and every rank, slot in slots { starts[rank] == @start(slot) }
}

proof fn slot_has_place(row: Row, slot: Int) {
  require row.is_right()

  claim row.start(slot) % row.alignment == 0
  claim row.occupancy.fits(row.start(slot), row.pages)
    == (0 <= slot < row.prices.size and row.prices[slot] < barred)

  none_is_closed(row.occupancy, row.start(slot), row.start(slot) + row.pages)
}

proof fn place_has_slot(row: Row, start: Int) {
  require row.is_right(), start % row.alignment == 0, row.occupancy.fits(start, row.pages)

  claim row.start(row.slot(start)) == start
}

proof fn choice_is_pool(row: Row, slots: [Int], starts: [Int]) {
  require row.is_right(), row.stands_for(slots, starts)

  claim is_choice(row.prices, row.stride, slots)
    == is_pool(row.occupancy, row.pages, row.alignment, starts)

  prove every rank, slot in slots {
    starts[rank] % row.alignment == 0
      and row.occupancy.fits(starts[rank], row.pages)
        == (0 <= slot < row.prices.size and row.prices[slot] < barred)
  } by {
    slot_has_place(row, slot)
  }

  prove every rank, slot in slots {
    every earlier in 0..rank {
      (slots[earlier] + row.stride <= slot) == (starts[earlier] + row.pages <= starts[rank])
    }
  }
}

proof fn pool_has_slots(row: Row, starts: [Int]) {
  require row.is_right(), is_pool(row.occupancy, row.pages, row.alignment, starts)

  spec slots = starts.map(start => row.slot(start))

  claim row.stands_for(slots, starts) and is_choice(row.prices, row.stride, slots)

  prove every start in starts { row.start(row.slot(start)) == start } by {
    place_has_slot(row, start)
  }

  choice_is_pool(row, slots, starts)
}

proof fn none_is_longer(row: Row) {
  require row.is_right()

  claim every other: List<Int> {
    if is_pool(row.occupancy, row.pages, row.alignment, other) {
      other.size <= slot_choice.first_fit(row.prices, row.stride, 0).size
    }
  } by {
    pool_has_slots(row, other)
    slot_choice.first_fit_is_longest(
      row.prices,
      row.stride,
      other.map(start => row.slot(start)),
      0,
      0,
    )
  }
}

proof fn prices_add_up(row: Row, slots: [Int], starts: [Int], rank: Int) {
  require row.is_right(), row.stands_for(slots, starts), is_choice(row.prices, row.stride, slots)
  require 0 <= rank <= slots.size
  decreases slots.size - rank

  spec fixed = members_in(row.occupancy.fixed, row.pages, starts[rank..])
  spec loose = members_in(row.occupancy.loose, row.pages, starts[rank..])

  claim price_from(row.prices, slots, rank) == fixed_price * fixed + loose
  claim 0 <= loose <= (slots.size - rank) * (1 << 32)

  if rank < slots.size { prices_add_up(row, slots, starts, rank + 1) }
}

proof fn beats_one_pool(row: Row, slots: [Int], starts: [Int], other_slots: [Int], other: [Int]) {
  require row.is_right(), slots.size <= 64, slot_choice.beats(row.prices, slots, other_slots)
  require row.stands_for(slots, starts), is_choice(row.prices, row.stride, slots)
  require row.stands_for(other_slots, other), is_choice(row.prices, row.stride, other_slots)

  claim beats(row.occupancy, row.pages, starts, other)

  prices_add_up(row, slots, starts, 0)
  prices_add_up(row, other_slots, other, 0)
}

proof fn best_slots_are_best_pool(row: Row, slots: [Int]) {
  require row.is_right(), slots.size <= 64, is_choice(row.prices, row.stride, slots)
  require every other: List<Int> {
    if other.size == slots.size and is_choice(row.prices, row.stride, other) {
      slot_choice.beats(row.prices, slots, other)
    }
  }

  spec starts = slots.map(slot => row.start(slot))

  claim is_pool(row.occupancy, row.pages, row.alignment, starts) by {
    choice_is_pool(row, slots, starts)
  }

  claim every other: List<Int> {
    if other.size == slots.size and is_pool(row.occupancy, row.pages, row.alignment, other) {
      beats(row.occupancy, row.pages, starts, other)
    }
  } by {
    pool_has_slots(row, other)
    beats_one_pool(row, slots, starts, other.map(start => row.slot(start)), other)
  }
}
