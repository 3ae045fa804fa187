// The lemmas about a sliding window.

part of span_search

spec fn Window.is_at(self, members: BitTree, start: Int, width: Int) -> Bool {
  @count == members.count(start, start + width)
    and (every k in 0..64 { has_bit(@leaving, k) == members.contains(start + k) })
    and (every k in 0..64 { has_bit(@entering, k) == members.contains(start + width + k) })
}

proof fn none_aligned_before(from: Int, next: Int, alignment: Int) {
  require alignment >= 1, 0 <= from <= next < from + alignment, next % alignment == 0

  claim every start in from..next { start % alignment != 0 }
}

// A window knows its count after each of its next 64 moves, and none is below its least count.
proof fn window_counts(window: Window, members: BitTree, start: Size, width: Size) {
  require window.is_at(members, start, width)

  claim every other in start..start + 65 {
    window.count_after(other - start) == members.count(other, other + width)
  } by {
    count_in_word(members, start, window.leaving, other - start)
    count_in_word(members, start + width, window.entering, other - start)
    count_splits(members, start, other, other + width)
    count_splits(members, start, start + width, other + width)
  }

  claim every other in start..start + 65 {
    window.least_count() <= members.count(other, other + width)
  }
}
