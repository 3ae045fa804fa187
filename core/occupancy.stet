// Keeps track of what each position of a region is used for, and chooses where a page goes.
import ./bit_tree { BitTree }
import ./layout { Layout }

pub type Occupancy { layout: Layout, free: BitTree }

pub fn Occupancy.new(layout: Layout) -> Occupancy {
  var free = BitTree.new(layout.pages)
  free.set_range(0, layout.pages, _ => u64.max_value())
  Occupancy { layout, free }
}

// Returns the best free position for a movable page. The reserve is lent only once the ordinary
// pages have run out, and from its end, which leaves its start cheap to clear.
pub fn Occupancy.vacancy(self) -> Size? { @first_ordinary(@free) else @free.last() }

fn Occupancy.first_ordinary(self, positions: BitTree) -> Size? {
  first = try positions.first_from(0)
  if @layout.is_reserved(first) { positions.first_from(@layout.reserve_end()) } else { first }
}

pub fn Occupancy.occupy(edit self, position: Size) {
  require @free.has(position)

  @free.remove(position)
}

pub fn Occupancy.vacate(edit self, position: Size) { @free.add(position) }
