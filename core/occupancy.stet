// Keeps track of what each position of a region is used for, and chooses where a page goes.
import ./bit_tree { BitTree }
import ./layout { Layout }
import ./span_search { Candidate, Count }

// A span that's being cleared, or is in use. `borrowers` counts the pages that are still in it.
pub data ClosedSpan { start: Size, end: Size, borrowers: Size }

// A position is in exactly one of the sets, except that an empty one in a closed span is in none.
// Pages only ever go to free positions, which is what keeps new borrowers out of those spans.
pub type Occupancy {
  pub readonly layout: Layout,
  free: BitTree,
  loose: BitTree,                // These have a page that may be moved.
  fixed: BitTree,                // These have a page that has to stay where it is.
  spans: List<ClosedSpan> = [],  // These are in order of position.
  pub readonly closed_pages: Size = 0,
}

pub fn Occupancy.new(layout: Layout) -> Occupancy {
  var free = BitTree.new(layout.pages)
  free.set_range(0, layout.pages, _ => u64.max_value())
  Occupancy { layout, free, loose: BitTree.new(layout.pages), fixed: BitTree.new(layout.pages) }
}

// Returns the best free position for a movable page. The reserve is lent only once the ordinary
// pages have run out, and from its end, which leaves its start cheap to clear.
pub fn Occupancy.vacancy(self) -> Size? { @first_ordinary(@free) else @free.last() }

// Returns the best position for a page that can't be in the reserve. That's a free one if there is
// one, and otherwise one whose page could move away.
pub fn Occupancy.ordinary_position(self) -> Size? {
  @first_ordinary(@free) else @first_ordinary(@loose)
}

pub fn Occupancy.is_free(self, position: Size) -> Bool { @free.has(position) }

fn Occupancy.first_ordinary(self, positions: BitTree) -> Size? {
  claim if result is some(position) { not @layout.is_reserved(position) }

  first = try positions.first_from(0)
  if @layout.is_reserved(first) { positions.first_from(@layout.reserve_end()) } else { first }
}

// Puts a loose page at a free position.
pub fn Occupancy.occupy(edit self, position: Size) {
  require @free.has(position)

  @free.remove(position)
  @loose.add(position)
}

// Takes a loose page away.
pub fn Occupancy.vacate(edit self, position: Size) {
  require @loose.has(position)

  @loose.remove(position)
  match @find_span(position) {
    some(index) => @spans[index].borrowers -= 1
    none => @free.add(position)
  }
}

pub fn Occupancy.fix(edit self, position: Size) {
  require @loose.has(position)

  @loose.remove(position)
  @fixed.add(position)
}

pub fn Occupancy.loosen(edit self, position: Size) {
  require @fixed.has(position)

  @fixed.remove(position)
  @loose.add(position)
}

// Returns the cheapest aligned span of the reserve that doesn't overlap a closed one.
pub fn Occupancy.cheapest_span(self, pages: Count, alignment: Count) -> Candidate? {
  var best: Candidate? = none
  for gap in 0..=@spans.size {
    from = if gap == 0 { @layout.reserve_start } else { @spans[gap - 1].end }
    to = if gap == @spans.size { @layout.reserve_end() } else { @spans[gap].start }
    found = span_search.cheapest(@fixed, @loose, from, to, pages, alignment) else continue
    if best is some(earlier) and earlier.cost <= found.cost { continue }
    best = found
  }

  best
}

// Closes a span that cheapest_span has just returned.
pub fn Occupancy.close(edit self, chosen: Candidate, pages: Size) {
  start = chosen.start
  span = ClosedSpan { start, end: start + pages, borrowers: chosen.cost.fixed + chosen.cost.loose }
  @spans.insert(@spans.partition_point(other => other.start < start), span)
  @closed_pages += pages
  @free.set_range(span.start, span.end, _ => 0)
}

// Lends a closed span again. Any borrowers that it still has stay where they are.
pub fn Occupancy.reopen(edit self, start: Size) {
  span = @spans.remove(@index_of_span(start))
  @closed_pages -= span.end - span.start
  @free.set_range(span.start, span.end, at => ~(@loose.bits_from(at) | @fixed.bits_from(at)))
}

pub fn Occupancy.span_at(self, start: Size) -> ClosedSpan { @spans[@index_of_span(start)] }

pub fn Occupancy.first_loose_in(self, span: ClosedSpan) -> Size? { first_in(@loose, span) }

pub fn Occupancy.first_fixed_in(self, span: ClosedSpan) -> Size? { first_in(@fixed, span) }

fn first_in(positions: BitTree, span: ClosedSpan) -> Size? {
  first = try positions.first_from(span.start)
  if first < span.end { first } else { none }
}

fn Occupancy.index_of_span(self, start: Size) -> Size {
  @find_span(start) else panic("the span is from another region")
}

// Returns the index of the closed span that a position is in.
fn Occupancy.find_span(self, position: Size) -> Size? {
  index = @spans.partition_point(span => span.end <= position)
  if index < @spans.size and @spans[index].start <= position { index } else { none }
}
