import random

test "an empty tree has no first or last member" {
  tree = BitTree.new(each(0, 1, 64, 65, 4097))
  expect tree.first_from(0) is none and tree.last() is none and tree.bits_from(0) == 0
}

test "a lone member is found from far away, through four levels" {
  number = each(0, 63, 64, 4095, 4096, 262_143, 262_144, 299_999)
  var tree = BitTree.new(300_000)
  tree.add(number)
  expect tree.first_from(0) == number and tree.first_from(number) == number
  expect tree.first_from(number + 1) is none and tree.last() == number
  tree.remove(number)
  expect tree.first_from(0) is none and tree.last() is none
}

test "it agrees with a list of Bools" (seed: u32) {
  var rng = random.new(seed)
  size = [1, 63, 64, 65, 200, 4096, 4200][rng.below(7)]
  var tree = BitTree.new(size), plain = List.filled(size, false)
  for _ in 0..30 {
    from = rng.below(size)
    to = from + rng.below(size - from + 1)
    match rng.below(4) {
      0 => {
        tree.add(from)
        plain[from] = true
      }
      1 => {
        number = tree.first_from(from) else from
        tree.remove(number)
        plain[number] = false
      }
      else => {
        pattern = [0, 0, 1 << 63, 0x0123_4567_89ab_cdef, u64.max_value()][rng.below(5)]
        tree.set_range(from, to, _ => pattern)
        for number in from..to { plain[number] = ((pattern >> (number % 64)) & 1) == 1 }
      }
    }

    at = rng.below(size)
    end = at + rng.below(size - at + 1)
    expect tree.has(at) == plain[at]
    expect tree.first_from(at) == plain[at..].find(true).map(offset => at + offset)
    expect tree.last() == plain.find_last(true)
    expect tree.count_in(at, end) == plain[at..end].count(is_member => is_member)
    bits = tree.bits_from(at)
    for k in 0..64 {
      expect (((bits >> k) & 1) == 1) == (plain.get(at + k) == true)
    }
  }
}
