// Chooses several slots from a row of them, so that each is at least `stride` past the one before.
// It knows only what each slot costs. pool_search.stet makes the slots stand for spans.

// The search keeps a bit of one word for each slot that it has to choose.
pub type PoolSize = Int where 1 <= it <= 64

// A slot is either barred, or so cheap that 64 such slots cost less than one that's barred.
pub type Price = i128 where 0 <= it <= barred

pub const barred: i128 = 1 << 80

// Returns how many slots can be chosen with none of them barred, up to `most`.
pub fn most_that_fit(prices: [Price], stride: Size, most: PoolSize) -> Size {
  var count: Size = 0, slot = 0
  while count < most and slot < prices.size {
    if prices[slot] < barred {
      count += 1
      slot += stride
    } else {
      slot += 1
    }
  }

  count
}

// Returns the slots with the least price in all, in order. Of several such choices, it returns the
// one whose first slot is lowest, then whose second is, and so on.
//
// Packed tightly, the slot of each rank would be `rank * stride`, and its shift is how far past
// that it lies. Shifts never fall from one rank to the next, and the last has to stay in the row.
// So the work is `count` times the number of shifts, which is small when the slots nearly fill the
// row.
pub fn cheapest(prices: [Price], stride: Size, count: PoolSize) -> List<Size> {
  shifts = prices.size - (count - 1) * stride
  takes = best_takes(prices, stride, count, shifts)
  var slots = List<Size>(), shift = 0
  for rank in 0..count {
    while (takes[shift] & (u64(1) << rank)) == 0 { shift += 1 }
    slots.push(rank * stride + shift)
  }

  slots
}

// Returns a word for each shift. Its bit for a rank is set if no later shift would make that rank
// and those after it cheaper.
fn best_takes(prices: [Price], stride: Size, count: PoolSize, shifts: Size) -> List<u64> {
  // For each shift, this has the least price of the ranks that are done, if none is shifted less.
  var totals = List.filled(shifts, i128(0)), takes = List.filled(shifts, u64(0))
  for rank in reverse 0..count {
    var least = i128.max_value()
    for shift in reverse 0..shifts {
      total = prices[rank * stride + shift] + totals[shift]
      if total <= least {
        least = total
        takes[shift] |= u64(1) << rank
      }

      totals[shift] = least
    }
  }

  takes
}
