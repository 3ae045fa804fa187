// A set of the numbers below a fixed size, which finds its next member in a few instructions
// however far away that is.

part proofs/bit_tree

// The first level has a bit for each number. Each later level has a bit for each word of the one
// before, which is set unless that word is zero. The last level is a single word.
pub type BitTree { levels: List<List<u64>>, pub readonly size: Size }
  claim is_well_formed(@levels, @size)

// Whether a number is a member. The claims below are in terms of this.
pub spec fn BitTree.contains(self, number: Int) -> Bool {
  opaque

  claim if result { 0 <= number < @size }

  is_set(@levels[0], number)
}

pub spec fn BitTree.has_none_in(self, from: Int, to: Int) -> Bool {
  every number in from..to { not @contains(number) }
}

// How many members are in from..to.
pub spec fn BitTree.count(self, from: Int, to: Int) -> Int {
  opaque

  decreases to - from
  claim 0 <= result <= max(to - from, 0)

  if to <= from { 0 } else { @count(from, to - 1) + Int(@contains(to - 1)) }
}

// Whether the counts differ from those before only by what has become of one number.
pub spec fn BitTree.counts_differ_at(self, before: BitTree, number: Int) -> Bool {
  change = Int(@contains(number)) - Int(before.contains(number))
  every from: Int {
    every to: Int {
      @count(from, to) == before.count(from, to) + if from <= number < to { change } else { 0 }
    }
  }
}

// Returns an empty set that has room for the numbers below size.
pub fn BitTree.new(size: Size) -> BitTree {
  claim result.size == size
  claim every number: Int { not result.contains(number) }

  var levels = List<List<u64>>(), words: Size = max(size, 1)
  loop {
    invariant words == if levels.is_empty() { max(size, 1) } else { levels[levels.size - 1].size }
    invariant levels.is_empty() or has_sizes(levels, size)
    invariant every level in levels {
      every word in level { word == 0 }
    }

    decreases words

    words = words.ceil_div(64)
    levels.push(List.filled(words, u64(0)))
    if words <= 1 { return BitTree { levels, size } }
  }
}

pub fn BitTree.has(self, number: Size) -> Bool {
  claim result == @contains(number)
  claim never panics

  (@word(number >> 6) & bit(number)) != 0
}

pub fn BitTree.add(edit self, number: Size) {
  require number < @size

  claim @size == old @size
  claim every other: Int {
    @contains(other) == (other == number or (old self).contains(other))
  }

  claim @counts_differ_at(old self, number) by { one_member_changes(old self, self, number) }
  claim never panics

  @set_word(number >> 6, @levels[0][number >> 6] | bit(number))
}

pub fn BitTree.remove(edit self, number: Size) {
  require number < @size

  claim @size == old @size
  claim every other: Int {
    @contains(other) == (other != number and (old self).contains(other))
  }

  claim @counts_differ_at(old self, number) by { one_member_changes(old self, self, number) }
  claim never panics

  @set_word(number >> 6, @levels[0][number >> 6] & ~bit(number))
}

// Returns the least member that is `from` or more.
pub fn BitTree.first_from(self, from: Size) -> Size? {
  claim if result is some(found) { found >= from and @contains(found) }
  claim @has_none_in(from, result else @size)
  claim never panics

  var at = from
  for height, level in @levels {
    // The search passes over no member on its way up.
    invariant is_lower_bound(self, from, height, at)
    invariant height < @levels.size or @has_none_in(from, @size)

    proof search_in_word(self, from, height, at)
    later = (try level.get(at >> 6)) & ~bits_below(at & 63)
    if later != 0 {
      at = (at & ~63) + later.trailing_zeros()
      for below in reverse 0..height {
        // Each step down stays above the least member that is `from` or more.
        invariant is_lower_bound(self, from, below, at) and is_set(@levels[below], at)

        proof descend_to_first(self, from, below, at)
        at = at * 64 + @levels[below][at].trailing_zeros()
      }

      return at
    }

    at = (at >> 6) + 1
  }

  none
}

// Returns the greatest member.
pub fn BitTree.last(self) -> Size? {
  claim if result is some(found) { @contains(found) }
  claim @has_none_in((result else -1) + 1, @size)
  claim never panics

  var at: Size = 0
  for height, level in reverse @levels {
    // Each step down stays above the greatest member.
    invariant if height == @levels.size { at == 0 } else { is_last(self, height, at) }

    proof descend_to_last(self, height, at)
    if level[at] == 0 { return none }
    at = at * 64 + level[at].bit_width() - 1
  }

  at
}

// Returns a word whose bit k says whether from + k is a member.
pub fn BitTree.bits_from(self, from: Size) -> u64 {
  claim every k in 0..64 { has_bit(result, k) == @contains(from + k) }
  claim never panics

  shift = from & 63
  low = @word(from >> 6) >> shift
  if shift == 0 { low } else { low | (@word((from >> 6) + 1) <<% (64 - shift)) }
}

// Counts the members in from..to.
pub fn BitTree.count_in(self, from: Size, to: Size) -> Size {
  claim result == @count(from, to)
  claim never panics

  var count: Size = 0
  for at in from..to by 64 {
    invariant count == @count(from, min(at, to))

    proof count_in_word(self, at, @bits_from(at), min(to - at, 64))
    proof count_splits(self, from, at, min(at + 64, to))
    count += (@bits_from(at) & bits_below(min(to - at, 64))).count_ones()
  }

  count
}

// Replaces the members in from..to, 64 at a time. Bit k of members_from(n) says whether n + k is to
// be a member, and is ignored if that's outside the range.
pub fn BitTree.set_range(edit self, from: Size, to: Size, members_from: fn(Size) -> u64) {
  require from <= to <= @size

  claim @size == old @size
  claim every number in from..to {
    @contains(number) == has_bit(members_from(number - number % 64), number % 64)
  }

  claim every number: Int {
    from <= number < to or @contains(number) == (old self).contains(number)
  }

  for at in (from & ~63)..to by 64 {
    invariant @size == old @size
    invariant every number in from..min(at, to) {
      @contains(number) == has_bit(members_from(number - number % 64), number % 64)
    }

    inside = bits_below(min(to - at, 64)) & ~bits_below(max(from - at, 0))
    @set_word(at >> 6, (@word(at >> 6) & ~inside) | (members_from(at) & inside))
  }
}

// Returns a word whose lowest `count` bits are set.
pub fn bits_below(count: Int) -> u64 {
  require 0 <= count <= 64

  claim every k in 0..64 { has_bit(result, k) == (k < count) }

  if count == 64 { u64.max_value() } else { (u64(1) << count) - 1 }
}

fn bit(number: Size) -> u64 { u64(1) << (number & 63) }

// There are no members past the end, so a word there is zero.
fn BitTree.word(self, index: Size) -> u64 {
  claim every k in 0..64 { has_bit(result, k) == @contains(index * 64 + k) }

  @levels[0].get(index) else 0
}

// The levels above only change while a word turns to zero or from it.
fn BitTree.set_word(edit self, index: Size, word: u64) {
  proved require index < @levels[0].size
  proved require every k in 0..64 { index * 64 + k < @size or not has_bit(word, k) }

  claim @size == old @size
  claim every number: Int {
    @contains(number)
      == if number >> 6 == index { has_bit(word, number & 63) } else { (old self).contains(number) }
  }

  claim never panics

  var at = index, was_empty = replace(edit @levels[0][at], word) == 0
  proof if @levels.size > 1 { word_changes(@levels[1], old @levels[0], @levels[0], index) }
  if was_empty == (word == 0) { return }

  for height in 1..@levels.size {
    invariant has_sizes(@levels, @size)
      and @levels.size == old @levels.size
      and @levels[@levels.size - 1].size == 1
    invariant @levels[0] == (old @levels[0]).with_item_at(index, word)
    invariant at < @levels[height - 1].size and (@levels[height - 1][at] != 0) == was_empty
    invariant every h in 1..@levels.size { h == height or summarizes(@levels[h], @levels[h - 1]) }
    invariant if height < @levels.size { is_stale_at(@levels[height], @levels[height - 1], at) }

    spec before = @levels[height]
    proof one_bit_changes(before[at >> 6], at)
    edit summary = @levels[height][at >> 6]
    others = summary & ~bit(at)
    summary = if was_empty { others | bit(at) } else { others }
    proof summary_is_mended(before, @levels[height], @levels[height - 1], at)
    prove (before[at >> 6] != 0) == (others != 0 or not was_empty)
    prove (@levels[height][at >> 6] != 0) == (others != 0 or was_empty)
    proof if height + 1 < @levels.size {
      word_changes(@levels[height + 1], before, @levels[height], at >> 6)
    }

    if others != 0 { return }
    at >>= 6
  }
}
