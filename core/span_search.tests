import random

// In a picture, each character is a position: x is fixed, o is loose and a dot is free.
fn members(picture: [u8], mark: u8) -> BitTree {
  var tree = BitTree.new(picture.size)
  for position, cell in picture {
    if cell == mark { tree.add(position) }
  }

  tree
}

fn start_in(picture: Str, pages: Count, alignment: Count) -> Size? {
  cheapest(members(picture, 'x'), members(picture, 'o'), 0, picture.size, pages, alignment)?.start
}

test start_in {
  "oo.o..o.", 3, 1           => 2
  "oo.o..o.", 2, 1           => 4
  "ooo..ooo", 2, 2           => 2
  "oooooo..", 2, 1           => 6
  "x..ooo", 3, 3             => 3
  "xx.xoo", 3, 3             => 3
  "xoox.o", 3, 3             => 3
  "oo..", 2, Int.max_value() => 0
  "....", 4, 1               => 0
  "....", 5, 1               => none
  "....", Int.max_value(), 1 => none
  "", 1, 1                   => none
}

// The plain version counts every span from scratch.
fn plain_cheapest(
  picture: [u8],
  from: Size,
  to: Size,
  pages: Count,
  alignment: Count,
) -> Candidate? {
  var candidates = List<Candidate>()
  for start in from..to {
    if start % alignment == 0 and start + pages <= to {
      cells = picture[start..start + pages]
      cost = Cost {
        fixed: cells.count(cell => cell == 'x'),
        loose: cells.count(cell => cell == 'o'),
      }

      candidates.push(Candidate { start, cost })
    }
  }

  candidates.min_by(candidate => (candidate.cost.fixed, candidate.cost.loose, candidate.start))
}

test "it agrees with counting every span" (seed: u32) {
  var rng = random.new(seed), picture = List<u8>()
  for _ in 0..rng.between(1, 8) {
    mix = ["o", ".", "x", "o.", "ooooooo.", "oooooooooo..........x", "xo."][rng.below(7)]
    for _ in 0..rng.between(1, 100) { picture.push(mix[rng.below(mix.size)]) }
  }

  fixed = members(picture, 'x')
  loose = members(picture, 'o')
  for _ in 0..10 {
    from = rng.below(picture.size / 3 + 1)
    to = picture.size - rng.below(picture.size / 3 + 1)
    pages = rng.between(1, [4, 70, 200][rng.below(3)])
    alignment = [1, 1, 2, 3, 16, 63, 64, 65, 128][rng.below(9)]
    expected = plain_cheapest(picture, from, to, pages, alignment)
    expect cheapest(fixed, loose, from, to, pages, alignment) == expected
  }
}
