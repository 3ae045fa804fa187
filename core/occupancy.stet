// Keeps track of what each position of a region is used for, and chooses where a page goes.
import ./bit_tree { BitTree }
import ./layout { Layout }

// A position is in exactly one of the sets.
pub type Occupancy {
  layout: Layout,
  free: BitTree,
  loose: BitTree,  // These have a page that may be moved.
  fixed: BitTree,  // These have a page that has to stay where it is.
}

pub fn Occupancy.new(layout: Layout) -> Occupancy {
  var free = BitTree.new(layout.pages)
  free.set_range(0, layout.pages, _ => u64.max_value())
  Occupancy { layout, free, loose: BitTree.new(layout.pages), fixed: BitTree.new(layout.pages) }
}

// Returns the best free position for a movable page. The reserve is lent only once the ordinary
// pages have run out, and from its end, which leaves its start cheap to clear.
pub fn Occupancy.vacancy(self) -> Size? { @first_ordinary(@free) else @free.last() }

// Returns the best position for a page that can't be in the reserve. That's a free one if there is
// one, and otherwise one whose page could move away.
pub fn Occupancy.ordinary_position(self) -> Size? {
  @first_ordinary(@free) else @first_ordinary(@loose)
}

pub fn Occupancy.is_free(self, position: Size) -> Bool { @free.has(position) }

fn Occupancy.first_ordinary(self, positions: BitTree) -> Size? {
  first = try positions.first_from(0)
  if @layout.is_reserved(first) { positions.first_from(@layout.reserve_end()) } else { first }
}

// Puts a loose page at a free position.
pub fn Occupancy.occupy(edit self, position: Size) {
  require @free.has(position)

  @free.remove(position)
  @loose.add(position)
}

// Takes a loose page away.
pub fn Occupancy.vacate(edit self, position: Size) {
  require @loose.has(position)

  @loose.remove(position)
  @free.add(position)
}

pub fn Occupancy.fix(edit self, position: Size) {
  require @loose.has(position)

  @loose.remove(position)
  @fixed.add(position)
}

pub fn Occupancy.loosen(edit self, position: Size) {
  require @fixed.has(position)

  @fixed.remove(position)
  @loose.add(position)
}
