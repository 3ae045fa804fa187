// The lemmas about a sliding window.

part of span_search

spec fn Window.is_at(self, members: BitTree, start: Int, width: Int) -> Bool {
  @count == members.count(start, start + width)
    and (every k in 0..64 { has_bit(@leaving, k) == members.contains(start + k) })
    and (every k in 0..64 { has_bit(@entering, k) == members.contains(start + width + k) })
}

proof fn none_aligned_before(from: Int, next: Int, alignment: Int) {
  require alignment >= 1, 0 <= from <= next < from + alignment, next % alignment == 0

  claim every start in from..next { start % alignment != 0 }
}

// A window knows its count after each of its next 64 moves, and none is below its least count.
proof fn window_counts(window: Window, members: BitTree, start: Size, width: Size) {
  require window.is_at(members, start, width)

  claim every other in start..start + 65 {
    window.count_after(other - start) == members.count(other, other + width)
  } by {
    count_in_word(members, start, window.leaving, other - start)
    count_in_word(members, start + width, window.entering, other - start)
    count_splits(members, start, other, other + width)
    count_splits(members, start, start + width, other + width)
  }

  claim every other in start..start + 65 {
    window.least_count() <= members.count(other, other + width)
  } by {
    falls_at_most(window.leaving, window.entering, other - start)
    ones_grow(window.leaving & ~window.entering, other - start)
  }
}

proof fn falls_at_most(leaving: u64, entering: u64, moves: Int) {
  require 0 <= moves <= 64
  decreases moves

  spec passed = bits_below(moves)

  claim (leaving & passed).count_ones() - (entering & passed).count_ones()
    <= ((leaving & ~entering) & passed).count_ones()

  if moves > 0 {
    falls_at_most(leaving, entering, moves - 1)
    ones_below(leaving, moves - 1)
    ones_below(entering, moves - 1)
    ones_below(leaving & ~entering, moves - 1)
  }
}

proof fn ones_grow(word: u64, count: Int) {
  require 0 <= count <= 64
  decreases 64 - count

  claim (word & bits_below(count)).count_ones() <= word.count_ones()

  if count < 64 {
    ones_grow(word, count + 1)
    ones_below(word, count)
  }
}
