// Chooses several slots from a row of them, so that each is at least `stride` past the one before.
// It knows only what each slot costs. pool_search.stet makes the slots stand for spans.

part proofs/slot_choice

// The search keeps a bit of one word for each slot that it has to choose.
pub type PoolSize = Int where 1 <= it <= 64

// A slot is either barred, or so cheap that 64 such slots cost less than one that's barred.
pub type Price = i128 where 0 <= it <= barred and (it == barred or it < barred / 64)

pub const barred: i128 = 1 << 80

// The claims below are in terms of these definitions.

// Whether the slots are in the row and in order, keep their distance, and aren't barred.
pub spec fn is_choice(prices: [Price], stride: Int, slots: [Int]) -> Bool {
  are_spaced(prices.size, stride, slots) and every slot in slots { price_at(prices, slot) < barred }
}

pub spec fn are_spaced(row: Int, stride: Int, slots: [Int]) -> Bool {
  every rank, slot in slots {
    0 <= slot < row and every earlier in 0..rank { slots[earlier] + stride <= slot }
  }
}

pub spec fn price_at(prices: [Price], slot: Int) -> Int {
  if 0 <= slot < prices.size { prices[slot] } else { 0 }
}

// The price of the slots from one rank on.
pub spec fn price_from(prices: [Price], slots: [Int], rank: Int) -> Int {
  decreases slots.size - rank

  if 0 <= rank < slots.size {
    price_at(prices, slots[rank]) + price_from(prices, slots, rank + 1)
  } else {
    0
  }
}

// Whether another choice of as many slots costs more, or costs the same and has none that's lower.
pub spec fn beats(prices: [Price], slots: [Int], other: [Int]) -> Bool {
  extra = price_from(prices, other, 0) - price_from(prices, slots, 0)
  other.size == slots.size
    and (extra > 0 or (extra == 0 and every rank, slot in slots { slot <= other[rank] }))
}

// The choice that always takes the first slot that it can. No other has more slots.
pub spec fn first_fit(prices: [Price], stride: Int, from: Int) -> [Int] {
  decreases prices.size - from

  if stride < 1 or not 0 <= from < prices.size {
    []
  } else if prices[from] < barred {
    [from] + first_fit(prices, stride, from + stride)
  } else {
    first_fit(prices, stride, from + 1)
  }
}

// Returns how many slots can be chosen with none of them barred, up to `most`.
pub fn most_that_fit(prices: [Price], stride: Size, most: PoolSize) -> Size {
  proved require stride >= 1

  claim result == min(most, first_fit(prices, stride, 0).size)
  claim terminates
  claim never panics

  var count: Size = 0, slot = 0
  while count < most and slot < prices.size {
    invariant count + first_fit(prices, stride, slot).size == first_fit(prices, stride, 0).size
    decreases prices.size - slot

    if prices[slot] < barred {
      count += 1
      slot += stride
    } else {
      slot += 1
    }
  }

  count
}

// Returns the slots with the least price in all, in order. Of several such choices, it returns the
// one whose first slot is lowest, then whose second is, and so on.
//
// Packed tightly, the slot of each rank would be `rank * stride`, and its shift is how far past
// that it lies. Shifts never fall from one rank to the next, and the last has to stay in the row.
// So the work is `count` times the number of shifts, which is small when the slots nearly fill the
// row.
pub fn cheapest(prices: [Price], stride: Size, count: PoolSize) -> List<Int> {
  proved require stride >= 1 and count <= first_fit(prices, stride, 0).size

  claim result.size == count and is_choice(prices, stride, result) by {
    none_is_barred(prices, stride, result)
  }

  claim every other: List<Int> {
    if other.size == count and is_choice(prices, stride, other) { beats(prices, result, other) }
  } by {
    is_unbeaten(prices, stride, result, other)
  }

  claim terminates
  claim never panics

  proof count_fits(prices, stride, count)
  shifts = prices.size - (count - 1) * stride
  takes = best_takes(prices, stride, count, shifts)
  var slots = List<Int>(), shift = 0
  for rank in 0..count {
    invariant slots.size == rank
      and 0 <= shift < shifts
      and shift == shift_before(stride, slots, rank)
    invariant follows_takes(prices, stride, count, slots)

    spec from = shift
    while (takes[shift] & (u64(1) << rank)) == 0 {
      invariant every passed in from..shift { not is_taken(prices, stride, count, rank, passed) }
      decreases shifts - shift

      shift += 1
    }

    slots.push(rank * stride + shift)
  }

  slots
}

// Returns a word for each shift. Its bit for a rank is set if no later shift would make that rank
// and those after it cheaper.
fn best_takes(prices: [Price], stride: Size, count: PoolSize, shifts: Size) -> List<u64> {
  proved require shifts >= 1 and shifts == prices.size - (count - 1) * stride

  claim result.size == shifts
  claim every shift, word in result {
    every rank in 0..count {
      has_bit(word, rank) == is_taken(prices, stride, count, rank, shift)
    }
  }

  claim never panics

  // For each shift, this has the least price of the ranks that are done, if none is shifted less.
  var totals = List.filled(shifts, i128(0)), takes = List.filled(shifts, u64(0))
  for rank in reverse 0..count {
    var least = i128.max_value()
    for shift in reverse 0..shifts {
      invariant least == if shift == shifts { i128.max_value() } else { totals[shift] }
      invariant every at, total in totals {
        total == least_price(prices, stride, count, rank + Int(at < shift), at)
      }

      invariant every at, word in takes {
        every k in 0..count {
          has_bit(word, k)
            == (k >= rank + Int(at < shift) and is_taken(prices, stride, count, k, at))
        }
      }

      proof least_price_steps(prices, stride, count, rank, shift)
      total = prices[rank * stride + shift] + totals[shift]
      if total <= least {
        least = total
        takes[shift] |= u64(1) << rank
      }

      totals[shift] = least
    }
  }

  takes
}
