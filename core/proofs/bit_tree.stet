// What a bit tree's levels mean, and the lemmas about them.

part of bit_tree

spec fn is_set(level: [u64], number: Int) -> Bool {
  0 <= number < level.size * 64 and has_bit(level[number / 64], number % 64)
}

// Each level has just enough words for its bits.
spec fn has_sizes(levels: [List<u64>], size: Int) -> Bool {
  levels.size >= 1
    and levels[0].size == (max(size, 1) + 63) / 64
    and every height in 1..levels.size {
      levels[height].size == (levels[height - 1].size + 63) / 64
    }
}

spec fn summarizes(summary: [u64], level: [u64]) -> Bool {
  opaque

  every at: Int {
    is_set(summary, at) == (0 <= at < level.size and level[at] != 0)
  }
}

// The summary is wrong about one word of the level, and right about the others.
spec fn is_stale_at(summary: [u64], level: [u64], stale: Int) -> Bool {
  opaque

  every at: Int {
    (is_set(summary, at) == (0 <= at < level.size and level[at] != 0)) == (at != stale)
  }
}

spec fn is_well_formed(levels: [List<u64>], size: Int) -> Bool {
  opaque

  claim if result {
    has_sizes(levels, size) and levels[levels.size - 1].size == 1
  }

  has_sizes(levels, size)
    and levels[levels.size - 1].size == 1
    and (every number: Int { number < size or not is_set(levels[0], number) })
    and every height in 1..levels.size { summarizes(levels[height], levels[height - 1]) }
}

// Which bit of a level stands for a number.
spec fn ancestor(number: Int, height: Int) -> Int {
  claim if number >= 0 { result >= 0 }

  if height <= 0 { number } else { ancestor(number, height - 1) / 64 }
}

// Bit `at` of a level stands for no number below `from`, and the bits before it stand for no member
// that is `from` or more.
spec fn is_lower_bound(tree: BitTree, from: Int, height: Int, at: Int) -> Bool {
  at >= ancestor(from, height) + Int(height > 0) and every number in from..tree.size {
    if tree.contains(number) { ancestor(number, height) >= at }
  }
}

// Bit `at` of a level is set, and the bits after it stand for no member.
spec fn is_last(tree: BitTree, height: Int, at: Int) -> Bool {
  0 <= height < tree.levels.size
    and is_set(tree.levels[height], at)
    and every number in 0..tree.size {
      if tree.contains(number) { ancestor(number, height) <= at }
    }
}

proof fn one_bit_changes(word: u64, number: Size) {
  claim every k in 0..64 {
    has_bit(word | bit(number), k) == (k == number % 64 or has_bit(word, k))
  }

  claim every k in 0..64 {
    has_bit(word & ~bit(number), k) == (k != number % 64 and has_bit(word, k))
  }
}

proof fn word_changes(summary: [u64], before: [u64], after: [u64], at: Int) {
  require summarizes(summary, before), 0 <= at < before.size == after.size
  require after == before.with_item_at(at, after[at])

  claim if (before[at] == 0) == (after[at] == 0) {
    summarizes(summary, after)
  } else {
    is_stale_at(summary, after, at)
  }
}

proof fn summary_is_mended(before: [u64], after: [u64], level: [u64], at: Size) {
  require is_stale_at(before, level, at),
    at < level.size <= before.size * 64,
    after.size == before.size
  require after == before.with_item_at(at / 64, after[at / 64])
  require every k in 0..64 {
    has_bit(after[at / 64], k)
      == if k == at % 64 { level[at] != 0 } else { has_bit(before[at / 64], k) }
  }

  claim summarizes(after, level)
  claim has_bit(before[at / 64], at % 64) == (level[at] == 0)
}

proof fn ends_of_word(word: u64) {
  claim if word != 0 {
    has_bit(word, word.trailing_zeros()) and has_bit(word, word.bit_width() - 1)
  } by bits

  claim every k in 0..64 {
    if has_bit(word, k) { word != 0 and word.trailing_zeros() <= k < word.bit_width() }
  } by bits
}

proof fn members_are_summarized(tree: BitTree, height: Int) {
  require 0 <= height < tree.levels.size
  claim every number in 0..tree.size {
    if tree.contains(number) { is_set(tree.levels[height], ancestor(number, height)) }
  }
}

// The search either finds its bit in this word, or goes on from the next word, one level up.
proof fn search_in_word(tree: BitTree, from: Size, height: Int, at: Size) {
  require 0 <= height < tree.levels.size, is_lower_bound(tree, from, height, at)

  spec level = tree.levels[height]
  spec later = (level.get(at >> 6) else 0) & ~bits_below(at & 63)
  spec first = (at & ~63) + later.trailing_zeros()

  claim if later != 0 {
    is_lower_bound(tree, from, height, first) and is_set(level, first)
  }

  claim if later == 0 { is_lower_bound(tree, from, height + 1, (at >> 6) + 1) }
  claim if later == 0 and at >> 6 >= level.size - 1 { tree.has_none_in(from, tree.size) }

  members_are_summarized(tree, height)
}

proof fn descend_to_first(tree: BitTree, from: Size, height: Int, at: Size) {
  require 0 <= height < tree.levels.size - 1
  require is_lower_bound(tree, from, height + 1, at), is_set(tree.levels[height + 1], at)

  spec level = tree.levels[height]
  spec first = at * 64 + level[at].trailing_zeros()

  claim at < level.size and is_lower_bound(tree, from, height, first) and is_set(level, first)

  members_are_summarized(tree, height)
}

proof fn descend_to_last(tree: BitTree, height: Int, at: Size) {
  require 0 <= height < tree.levels.size
  require if height + 1 == tree.levels.size { at == 0 } else { is_last(tree, height + 1, at) }

  spec level = tree.levels[height]

  claim at < level.size
  claim if at < level.size and level[at] == 0 { tree.has_none_in(0, tree.size) }
  claim if at < level.size and level[at] != 0 {
    is_last(tree, height, at * 64 + level[at].bit_width() - 1)
  }

  members_are_summarized(tree, height)

  ends_of_word(level[at])
}

pub proof fn count_splits(tree: BitTree, from: Int, middle: Int, to: Int) {
  require from <= middle <= to
  decreases to - middle

  claim tree.count(from, to) == tree.count(from, middle) + tree.count(middle, to)

  if middle < to { count_splits(tree, from, middle, to - 1) }
}

proof fn ones_below(word: u64, count: Int) {
  require 0 <= count < 64

  claim (word & bits_below(count + 1)).count_ones()
    == (word & bits_below(count)).count_ones() + Int(has_bit(word, count)) by bits
}

pub proof fn count_in_word(tree: BitTree, from: Int, word: u64, count: Int) {
  require 0 <= count <= 64, every k in 0..64 { has_bit(word, k) == tree.contains(from + k) }
  decreases count

  claim (word & bits_below(count)).count_ones() == tree.count(from, from + count)

  if count > 0 {
    count_in_word(tree, from, word, count - 1)
    ones_below(word, count - 1)
  }
}

pub proof fn count_is_zero(tree: BitTree, from: Int, to: Int) {
  decreases to - from

  claim (tree.count(from, to) == 0) == tree.has_none_in(from, to)

  if from < to { count_is_zero(tree, from, to - 1) }
}

proof fn one_member_changes(before: BitTree, after: BitTree, number: Int) {
  require every other: Int {
    other == number or after.contains(other) == before.contains(other)
  }

  claim after.counts_differ_at(before, number) by {
    prove every from: Int {
      every to: Int {
        after.count(from, to) - Int(from <= number < to and after.contains(number))
          == before.count(from, to) - Int(from <= number < to and before.contains(number))
      }
    } by {
      count_changes_once(before, after, number, from, to)
    }
  }
}

proof fn count_changes_once(before: BitTree, after: BitTree, number: Int, from: Int, to: Int) {
  require every other in from..to {
    other == number or after.contains(other) == before.contains(other)
  }

  decreases to - from

  claim after.count(from, to) - Int(from <= number < to and after.contains(number))
    == before.count(from, to) - Int(from <= number < to and before.contains(number))

  if from < to { count_changes_once(before, after, number, from, to - 1) }
}
