// Finds the aligned span that's cheapest to clear, by sliding a window 64 positions at a time.

part proofs/span_search

import ./bit_tree { BitTree, bits_below, count_in_word, count_splits }

pub type Count = Int where it >= 1

// The pages in a span. Costs are ordered by `fixed` first, since no amount of copying clears those.
pub data Cost { fixed: Int, loose: Int }

pub Cost is Ordered

pub data Candidate { start: Size, cost: Cost }

// Whether the candidate has the true cost of the span at its start.
pub spec fn Candidate.is_counted(self, fixed: BitTree, loose: BitTree, pages: Int) -> Bool {
  @cost.fixed == fixed.count(@start, @start + pages)
    and @cost.loose == loose.count(@start, @start + pages)
}

// Whether the span at another start costs more, or costs the same and isn't lower.
pub spec fn Candidate.beats(self, other: Int, fixed: BitTree, loose: BitTree, pages: Int) -> Bool {
  other_fixed = fixed.count(other, other + pages)
  other_loose = loose.count(other, other + pages)
  if @cost.fixed != other_fixed {
    @cost.fixed < other_fixed
  } else if @cost.loose != other_loose {
    @cost.loose < other_loose
  } else {
    @start <= other
  }
}

// Returns the cheapest span of that many pages inside from..to, or none if none fits. Of several
// that cost the same, it returns the first.
pub fn cheapest(
  fixed: BitTree,
  loose: BitTree,
  from: Size,
  to: Size,
  pages: Count,
  alignment: Count,
) -> Candidate? {
  require to <= fixed.size

  claim if result is some(best) {
    from <= best.start <= to - pages
      and best.start % alignment == 0
      and best.is_counted(fixed, loose, pages)
  }

  claim every start in from..to - pages + 1 {
    if start % alignment == 0 {
      result is some(best) and best.beats(start, fixed, loose, pages)
    }
  }

  claim never panics

  first = from.round_up(alignment)
  proof none_aligned_before(from, first, alignment)
  last = to - pages
  if first > last { return none }

  var fixed_window = Window.new(fixed, first, pages), loose_window = Window.new(loose, first, pages)
  var best = Candidate {
    start: first,
    cost: Cost { fixed: fixed_window.count, loose: loose_window.count },
  }

  for block in first..=last by 64 {
    invariant fixed_window.is_at(fixed, block, pages) and loose_window.is_at(loose, block, pages)
    invariant first <= best.start <= min(block, last)
      and best.start % alignment == 0
      and best.is_counted(fixed, loose, pages)
    invariant every other in from..min(block, last + 1) {
      if other % alignment == 0 { best.beats(other, fixed, loose, pages) }
    }

    proof window_counts(fixed_window, fixed, block, pages)
    proof window_counts(loose_window, loose, block, pages)

    // Most blocks can't beat the best so far, and their spans needn't be tried one by one.
    if Cost { fixed: fixed_window.least_count(), loose: loose_window.least_count() } < best.cost {
      for start in block.round_up(alignment)..=min(block + 63, last) by alignment {
        invariant start % alignment == 0
        invariant first <= best.start <= min(min(block + 63, last), start)
          and best.start % alignment == 0
          and best.is_counted(fixed, loose, pages)
        invariant every other in from..min(start, min(block + 64, last + 1)) {
          if other % alignment == 0 { best.beats(other, fixed, loose, pages) }
        }

        cost = Cost {
          fixed: fixed_window.count_after(start - block),
          loose: loose_window.count_after(start - block),
        }

        if cost < best.cost { best = Candidate { start, cost } }
      }
    }

    fixed_window.slide_to(fixed, block + 64, pages)
    loose_window.slide_to(loose, block + 64, pages)
  }

  best
}

// Counts a set's members in one span after another, all of one width.
pub type Slider { window: Window, block: Size, width: Size }

// Whether a slider counts that set's spans of that width, and hasn't gone past a start.
pub spec fn Slider.can_reach(self, members: BitTree, start: Int, width: Int) -> Bool {
  @width == width and @block <= start and @window.is_at(members, @block, width)
}

pub fn Slider.new(members: BitTree, start: Size, width: Size) -> Slider {
  proved require start + width <= 1 << 32

  claim result.can_reach(members, start, width)
  claim never panics

  Slider { window: Window.new(members, start, width), block: start, width }
}

pub fn Slider.count_at(edit self, members: BitTree, start: Size) -> Int {
  proved require @can_reach(members, start, @width) and start + @width <= 1 << 32

  claim result == members.count(start, start + old @width)
    and @can_reach(members, start, old @width)
  claim terminates
  claim never panics

  while start - @block >= 64 {
    invariant @can_reach(members, start, old @width)
    decreases start - @block

    proof window_counts(@window, members, @block, @width)
    @block += 64
    @window.slide_to(members, @block, @width)
  }

  proof window_counts(@window, members, @block, @width)
  @window.count_after(start - @block)
}

// How many of a set's members are in a window, and which will leave and enter it over its next 64
// moves.
type Window { count: Int, leaving: u64, entering: u64 }

fn Window.new(members: BitTree, start: Size, width: Size) -> Window {
  Window.with_count(members, start, width, members.count_in(start, start + width))
}

fn Window.with_count(members: BitTree, start: Size, width: Size, count: Int) -> Window {
  Window { count, leaving: members.bits_from(start), entering: members.bits_from(start + width) }
}

// The new start has to be 64 past the old one.
fn Window.slide_to(edit self, members: BitTree, start: Size, width: Size) {
  self = Window.with_count(members, start, width, @count_after(64))
}

fn Window.count_after(self, moves: Int) -> Int {
  passed = bits_below(moves)
  @count - (@leaving & passed).count_ones() + (@entering & passed).count_ones()
}

// The count can't fall below this in 64 moves, as it falls only if one leaves while none enters.
fn Window.least_count(self) -> Int { @count - (@leaving & ~@entering).count_ones() }
