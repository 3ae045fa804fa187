import random

// In a picture, each character is a slot: a digit is its price, and any other is barred.
fn prices_in(picture: [u8]) -> List<Price> {
  picture.map(cell => if cell.is_digit() { Price(cell - '0') } else { barred })
}

fn most_in(picture: Str, stride: Size, most: PoolSize) -> Size {
  most_that_fit(prices_in(picture), stride, most)
}

fn cheapest_in(picture: Str, stride: Size, count: PoolSize) -> Text? {
  // `cheapest` is only for a count that fits, which its caller is proved to check.
  if most_in(picture, stride, count) < count { return none }
  cheapest(prices_in(picture), stride, count).map(slot => "{slot}").join(" ")
}

test most_in {
  "", 1, 64       => 0
  "xxx", 1, 64    => 0
  "99999", 2, 64  => 3
  "99999", 2, 2   => 2
  "x9999", 2, 64  => 2
  "9xxx99", 2, 64 => 2
  "999", 9, 64    => 1
}

test cheapest_in {
  "7", 9, 1      => "0"
  "10001", 4, 2  => "0 4"
  "31013", 2, 2  => "1 3"
  "00000", 2, 2  => "0 2"
  "1110x0", 2, 3 => "0 3 5"
  "9x0x9", 3, 2  => "0 4"
  "", 1, 1       => none
}

test "each of 64 slots passes over a dear one" {
  expect cheapest(prices_in("10".repeat(64)), 1, 64) == List.filled_by(64, rank => 2 * rank + 1)
}

// The plain version lists every choice of slots that aren't barred, of any number.
fn every_choice(prices: [Price], stride: Size) -> List<List<Int>> {
  var choices: List<List<Int>> = [[]]
  for slot, price in prices {
    if price == barred { continue }
    earlier = choices.filter(choice => choice.all(chosen => chosen + stride <= slot))
    for choice in earlier { choices.push(choice + [slot]) }
  }

  choices
}

test "it agrees with trying every choice" (seed: u32) {
  var rng = random.new(seed)
  stride = rng.between(1, 5)
  mix = ["0", "01", "0123456789", "01x", "09xx"][rng.below(5)]
  prices = prices_in(List.filled_by(rng.below(6 + 4 * stride), _ => mix[rng.below(mix.size)]))
  choices = every_choice(prices, stride)
  greatest = choices.map(choice => choice.size).max() else panic("the empty choice is there")
  expect most_that_fit(prices, stride, 64) == greatest
  for count in 1..=greatest {
    expect most_that_fit(prices, stride, count) == count
    expected = choices
      .filter(choice => choice.size == count)
      .min_by(choice => (choice.sum(slot => Int(prices[slot])), copy choice))
    expect cheapest(prices, stride, count) == expected
  }
}
