// A set of the numbers below a fixed size, which finds its next member in a few instructions
// however far away that is.

// The first level has a bit for each number. Each later level has a bit for each word of the one
// before, which is set unless that word is zero. The last level is a single word.
pub type BitTree { levels: List<List<u64>>, pub readonly size: Size }

// Returns an empty set that has room for the numbers below size.
pub fn BitTree.new(size: Size) -> BitTree {
  var levels = List<List<u64>>(), words: Size = max(size, 1)
  loop {
    decreases words

    words = words.ceil_div(64)
    levels.push(List.filled(words, u64(0)))
    if words <= 1 { return BitTree { levels, size } }
  }
}

pub fn BitTree.has(self, number: Size) -> Bool { (@word(number >> 6) & bit(number)) != 0 }

pub fn BitTree.add(edit self, number: Size) {
  require number < @size

  @set_word(number >> 6, @levels[0][number >> 6] | bit(number))
}

pub fn BitTree.remove(edit self, number: Size) {
  require number < @size

  @set_word(number >> 6, @levels[0][number >> 6] & ~bit(number))
}

// Returns the least member that is `from` or more.
pub fn BitTree.first_from(self, from: Size) -> Size? {
  claim if result is some(found) { found >= from }

  var at = from
  for height, level in @levels {
    invariant at >= 0 and at * reach(height) >= from

    later = (try level.get(at >> 6)) & ~bits_below(at & 63)
    if later != 0 {
      prove later.trailing_zeros() >= (at & 63) by bits
      at = (at & ~63) + later.trailing_zeros()
      for below in reverse 0..height {
        invariant at >= 0 and at * reach(below) >= from

        at = at * 64 + @levels[below][at].trailing_zeros()
      }

      return at
    }

    at = (at >> 6) + 1
  }

  none
}

// How many numbers one bit of a level stands for.
spec fn reach(height: Int) -> Int {
  claim result >= 1

  if height <= 0 { 1 } else { 64 * reach(height - 1) }
}

// Returns the greatest member.
pub fn BitTree.last(self) -> Size? {
  var at: Size = 0
  for level in reverse @levels {
    if level[at] == 0 { return none }
    at = at * 64 + level[at].bit_width() - 1
  }

  at
}

// Returns a word whose bit k says whether from + k is a member.
pub fn BitTree.bits_from(self, from: Size) -> u64 {
  shift = from & 63
  low = @word(from >> 6) >> shift
  if shift == 0 { low } else { low | (@word((from >> 6) + 1) <<% (64 - shift)) }
}

// Counts the members in from..to.
pub fn BitTree.count_in(self, from: Size, to: Size) -> Size {
  var count: Size = 0
  for at in from..to by 64 {
    count += (@bits_from(at) & bits_below(min(to - at, 64))).count_ones()
  }

  count
}

// Replaces the members in from..to, 64 at a time. Bit k of members_from(n) says whether n + k is to
// be a member, and is ignored if that's outside the range.
pub fn BitTree.set_range(edit self, from: Size, to: Size, members_from: fn(Size) -> u64) {
  require from <= to <= @size

  for at in (from & ~63)..to by 64 {
    inside = bits_below(min(to - at, 64)) & ~bits_below(max(from - at, 0))
    @set_word(at >> 6, (@word(at >> 6) & ~inside) | (members_from(at) & inside))
  }
}

// Returns a word whose lowest `count` bits are set.
pub fn bits_below(count: Int) -> u64 {
  require 0 <= count <= 64

  if count == 64 { u64.max_value() } else { (u64(1) << count) - 1 }
}

fn bit(number: Size) -> u64 { u64(1) << (number & 63) }

// There are no members past the end, so a word there is zero.
fn BitTree.word(self, index: Size) -> u64 { @levels[0].get(index) else 0 }

// The levels above only change while a word turns to zero or from it.
fn BitTree.set_word(edit self, index: Size, word: u64) {
  var at = index, was_empty = replace(edit @levels[0][at], word) == 0
  if was_empty == (word == 0) { return }

  for height in 1..@levels.size {
    edit summary = @levels[height][at >> 6]
    others = summary & ~bit(at)
    summary = if was_empty { others | bit(at) } else { others }
    if others != 0 { return }
    at >>= 6
  }
}
