// What the search's totals and bits mean, and why following the bits gives the best choice.

part of slot_choice

// The least price of the ranks from `rank` on, if none of them is shifted by less than `shift`.
spec fn least_price(prices: [Price], stride: Int, count: Int, rank: Int, shift: Int) -> Int {
  opaque

  decreases (count - rank, prices.size - (count - 1) * stride - shift)
  claim 0 <= result <= max(count - rank, 0) * barred

  if rank >= count { return 0 }
  here =
    price_at(prices, rank * stride + shift) + least_price(prices, stride, count, rank + 1, shift)
  if shift + 1 >= prices.size - (count - 1) * stride { return here }
  min(here, least_price(prices, stride, count, rank, shift + 1))
}

// Whether a rank gains nothing from a later shift.
spec fn is_taken(prices: [Price], stride: Int, count: Int, rank: Int, shift: Int) -> Bool {
  opaque

  shift + 1 >= prices.size - (count - 1) * stride
    or price_at(prices, rank * stride + shift) + least_price(prices, stride, count, rank + 1, shift)
      <= least_price(prices, stride, count, rank, shift + 1)
}

proof fn least_price_steps(prices: [Price], stride: Int, count: Int, rank: Int, shift: Int) {
  spec shifts = prices.size - (count - 1) * stride

  require stride >= 0, 0 <= rank < count, 0 <= shift < shifts

  spec here =
    price_at(prices, rank * stride + shift) + least_price(prices, stride, count, rank + 1, shift)
  spec later = least_price(prices, stride, count, rank, shift + 1)

  claim 0 <= rank * stride + shift < prices.size
  claim is_taken(prices, stride, count, rank, shift) == (shift + 1 == shifts or here <= later)
  claim least_price(prices, stride, count, rank, shift)
    == if is_taken(prices, stride, count, rank, shift) { here } else { later }
}

// The shift of the slot before a rank, which is the least that the rank can have.
spec fn shift_before(stride: Int, slots: [Int], rank: Int) -> Int {
  if 1 <= rank <= slots.size { slots[rank - 1] - (rank - 1) * stride } else { 0 }
}

// Whether a shift is the first that's taken, from a given one on.
spec fn is_first_taken(
  prices: [Price],
  stride: Int,
  count: Int,
  rank: Int,
  from: Int,
  shift: Int,
) -> Bool {
  0 <= from <= shift < prices.size - (count - 1) * stride
    and is_taken(prices, stride, count, rank, shift)
    and every passed in from..shift { not is_taken(prices, stride, count, rank, passed) }
}

spec fn follows_takes(prices: [Price], stride: Int, count: Int, slots: [Int]) -> Bool {
  opaque

  every rank, slot in slots {
    is_first_taken(
      prices,
      stride,
      count,
      rank,
      shift_before(stride, slots, rank),
      slot - rank * stride,
    )
  }
}

pub proof fn first_fit_is_choice(prices: [Price], stride: Int, from: Int) {
  require stride >= 1, from >= 0
  decreases prices.size - from

  claim is_choice(prices, stride, first_fit(prices, stride, from))
  claim every slot in first_fit(prices, stride, from) { slot >= from }

  if from < prices.size {
    first_fit_is_choice(
      prices,
      stride,
      if prices[from] < barred { from + stride } else { from + 1 },
    )
  }
}

pub proof fn first_fit_is_longest(
  prices: [Price],
  stride: Int,
  slots: [Int],
  rank: Int,
  from: Int,
) {
  require stride >= 1, is_choice(prices, stride, slots), rank >= 0, from >= 0
  require rank >= slots.size or from <= slots[rank]
  decreases prices.size - from

  claim slots.size - rank <= first_fit(prices, stride, from).size

  if rank < slots.size {
    if prices[from] < barred {
      first_fit_is_longest(prices, stride, slots, rank + 1, from + stride)
    } else {
      first_fit_is_longest(prices, stride, slots, rank, from + 1)
    }
  }
}

proof fn slots_are_apart(row: Int, stride: Int, slots: [Int], low: Int, high: Int) {
  require are_spaced(row, stride, slots), 0 <= low <= high < slots.size
  decreases high - low

  claim slots[low] - low * stride <= slots[high] - high * stride

  if low < high { slots_are_apart(row, stride, slots, low, high - 1) }
}

proof fn shift_is_in_range(row: Int, stride: Int, slots: [Int], rank: Int) {
  require are_spaced(row, stride, slots), 0 <= rank < slots.size

  claim 0
    <= shift_before(stride, slots, rank)
    <= slots[rank] - rank * stride
    < row - (slots.size - 1) * stride

  slots_are_apart(row, stride, slots, rank, slots.size - 1)
}

proof fn count_fits(prices: [Price], stride: Int, count: Int) {
  require stride >= 1, 1 <= count <= first_fit(prices, stride, 0).size

  claim 0 <= (count - 1) * stride < prices.size

  first_fit_is_choice(prices, stride, 0)
  slots_are_apart(prices.size, stride, first_fit(prices, stride, 0), 0, count - 1)
}

// No choice costs less than the least price. If one costs just that, its shift is one that's taken.
proof fn least_is_least(prices: [Price], stride: Int, slots: [Int], rank: Int, from: Int) {
  spec count = slots.size

  require stride >= 1, are_spaced(prices.size, stride, slots), 0 <= rank < count
  require 0 <= from <= slots[rank] - rank * stride
  decreases (count - rank, slots[rank] - rank * stride - from)

  spec shift = slots[rank] - rank * stride

  claim least_price(prices, stride, count, rank, from) <= price_from(prices, slots, rank)
  claim if least_price(prices, stride, count, rank, from) == price_from(prices, slots, rank) {
    is_taken(prices, stride, count, rank, shift)
      and least_price(prices, stride, count, rank + 1, shift) == price_from(prices, slots, rank + 1)
  }

  shift_is_in_range(prices.size, stride, slots, rank)
  if from < shift {
    least_is_least(prices, stride, slots, rank, from + 1)
  } else if rank + 1 < count {
    least_is_least(prices, stride, slots, rank + 1, shift)
  }
}

proof fn passing_costs_nothing(
  prices: [Price],
  stride: Int,
  count: Int,
  rank: Int,
  from: Int,
  shift: Int,
) {
  require stride >= 1, 0 <= rank < count, is_first_taken(prices, stride, count, rank, from, shift)
  decreases shift - from

  claim least_price(prices, stride, count, rank, from)
    == price_at(prices, rank * stride + shift) + least_price(prices, stride, count, rank + 1, shift)

  if from < shift {
    passing_costs_nothing(prices, stride, count, rank, from + 1, shift)
  }
}

proof fn followed_is_least(prices: [Price], stride: Int, slots: [Int], rank: Int) {
  require stride >= 1, follows_takes(prices, stride, slots.size, slots), 0 <= rank <= slots.size
  decreases slots.size - rank

  spec from = shift_before(stride, slots, rank)

  claim price_from(prices, slots, rank) == least_price(prices, stride, slots.size, rank, from)

  if rank < slots.size {
    passing_costs_nothing(prices, stride, slots.size, rank, from, slots[rank] - rank * stride)
    followed_is_least(prices, stride, slots, rank + 1)
  }
}

// Another choice that's as cheap takes a shift at each rank, and following takes the first.
proof fn followed_is_lowest(prices: [Price], stride: Int, slots: [Int], other: [Int], rank: Int) {
  spec count = slots.size
  spec from = shift_before(stride, other, rank)

  require stride >= 1, follows_takes(prices, stride, count, slots), 0 <= rank <= count
  require other.size == count, are_spaced(prices.size, stride, other)
  require shift_before(stride, slots, rank) <= from
  require price_from(prices, other, rank) == least_price(prices, stride, count, rank, from)
  decreases count - rank

  claim every later in rank..count { slots[later] <= other[later] }

  if rank < count {
    least_is_least(prices, stride, other, rank, from)
    followed_is_lowest(prices, stride, slots, other, rank + 1)
  }
}

proof fn is_unbeaten(prices: [Price], stride: Int, slots: [Int], other: [Int]) {
  require stride >= 1, slots.size >= 1, follows_takes(prices, stride, slots.size, slots)
  require other.size == slots.size, are_spaced(prices.size, stride, other)

  claim beats(prices, slots, other)

  followed_is_least(prices, stride, slots, 0)
  least_is_least(prices, stride, other, 0, 0)
  if price_from(prices, other, 0) == price_from(prices, slots, 0) {
    followed_is_lowest(prices, stride, slots, other, 0)
  }
}

// A choice costs as much as a barred slot just if it has one.
proof fn barred_outweighs(prices: [Price], slots: [Int], rank: Int) {
  require 0 <= rank <= slots.size
  decreases slots.size - rank

  claim price_from(prices, slots, rank) >= 0
  claim every later in rank..slots.size {
    price_at(prices, slots[later]) <= price_from(prices, slots, rank)
  }

  claim if (every slot in slots { price_at(prices, slot) < barred }) {
    price_from(prices, slots, rank) <= (slots.size - rank) * (barred / 64 - 1)
  }

  if rank < slots.size { barred_outweighs(prices, slots, rank + 1) }
}

proof fn none_is_barred(prices: [Price], stride: Int, slots: [Int]) {
  require stride >= 1, 1 <= slots.size <= 64, slots.size <= first_fit(prices, stride, 0).size
  require follows_takes(prices, stride, slots.size, slots)

  claim is_choice(prices, stride, slots)

  spec first = first_fit(prices, stride, 0)[..slots.size]
  first_fit_is_choice(prices, stride, 0)
  is_unbeaten(prices, stride, slots, first)
  barred_outweighs(prices, first, 0)
  barred_outweighs(prices, slots, 0)
}
