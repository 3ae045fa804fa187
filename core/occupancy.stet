// Keeps track of what each position of a region is used for, and chooses where a page goes.

part proofs/occupancy

import ./bit_tree { BitTree, count_splits }
import ./layout { Layout }
import ./span_search { Candidate, Cost, Count }

// A span that's being cleared, or is in use. It has the fields of the caller's Span, and a count of
// the pages that are still in it.
pub data ClosedSpan { start: Size, pages: Size, is_protected: Bool, borrowers: Size }

// The definitions in proofs/occupancy.stet spell this out, so that one slip can't change both.
pub fn ClosedSpan.end(self) -> Int { @start + @pages }

// A position is just one of free, loose and fixed, but an empty one in a closed span is none of
// them. Pages only ever go to free positions, which is what keeps new borrowers out of those spans.
pub type Occupancy {
  pub readonly layout: Layout,
  free: BitTree,
  pub readonly loose: BitTree,   // These have a page that may be moved.
  pub readonly fixed: BitTree,   // These have a page that has to stay where it is.
  spans: List<ClosedSpan> = [],  // These are in order of position.
  pub readonly closed: BitTree,  // These are in a span. It saves each pin a search of the spans.
  pub readonly closed_pages: Size = 0,
}
  claim @layout.is_valid() and @free.size == @loose.size == @fixed.size == @layout.pages
  claim are_apart(@free, @loose, @fixed, @spans)
  claim are_in_order(@spans, @layout)
  claim @closed.size == @layout.pages and are_marked(@spans, @closed)
  claim are_counted(@spans, @loose, @fixed)
  claim @closed_pages == @spans.sum(span => span.pages)
  claim every method { @layout == old @layout }
  claim every method except [close, reopen] { @has_same_spans(old self) }

// The claims below are in terms of these definitions.

pub spec type Cell = empty | loose | fixed

pub spec fn Occupancy.cell(self, at: Int) -> Cell {
  if @loose.contains(at) { :loose } else if @fixed.contains(at) { :fixed } else { :empty }
}

pub spec fn Occupancy.is_closed(self, at: Int) -> Bool { is_covered(@spans, at) }

pub spec fn Occupancy.is_protected(self, at: Int) -> Bool { is_covered_by_protected(@spans, at) }

pub spec fn Occupancy.has_span(self, start: Int, end: Int) -> Bool { is_listed(@spans, start, end) }

// Whether a page may go to a position.
pub spec fn Occupancy.is_open(self, at: Int) -> Bool {
  0 <= at < @layout.pages and @cell(at) == :empty and not @is_closed(at)
}

// Whether a span could be closed here.
pub spec fn Occupancy.fits(self, start: Int, pages: Int) -> Bool {
  @layout.reserve_start <= start
    and start + pages <= @layout.reserve_start + @layout.reserve_pages
    and every at in start..start + pages { not @is_closed(at) }
}

pub spec fn Occupancy.pages_in(self, from: Int, to: Int) -> Int {
  @loose.count(from, to) + @fixed.count(from, to)
}

pub spec fn Occupancy.used(self) -> Int { @pages_in(0, @layout.pages) }

// How many positions would be free if every borrower left its span.
pub spec fn Occupancy.spare(self) -> Int { @layout.pages - @used() - @closed_pages }

pub spec fn Occupancy.has_same_spans(self, before: Occupancy) -> Bool {
  @closed_pages == before.closed_pages and are_alike(@spans, before.spans)
}

// Whether one position now has the given cell, and the others are as they were.
pub spec fn Occupancy.differs_at(self, before: Occupancy, position: Int, cell: Cell) -> Bool {
  every at: Int {
    @cell(at) == if at == position { cell } else { before.cell(at) }
  }
}

pub fn Occupancy.new(layout: Layout) -> Occupancy {
  proved require layout.is_valid()

  claim result.layout == layout and result.closed_pages == 0 and result.used() == 0
  claim every at: Int { result.cell(at) == :empty and not result.is_closed(at) }

  var free = BitTree.new(layout.pages)
  free.set_range(0, layout.pages, _ => u64.max_value())
  Occupancy {
    layout,
    free,
    loose: BitTree.new(layout.pages),
    fixed: BitTree.new(layout.pages),
    closed: BitTree.new(layout.pages),
  }
}

// Returns the best free position for a movable page. The reserve is lent only once the ordinary
// pages have run out, and from its end, which leaves its start cheap to clear.
pub fn Occupancy.vacancy(self) -> Size? {
  claim if result is some(position) { @is_open(position) }

  // There's a position for each spare page, and for each borrower in a span.
  claim if result is none and @spare() >= 0 {
    @spare() == 0 and every at: Int { not @is_closed(at) or @cell(at) == :empty }
  } by {
    none_is_free(self)
  }

  claim never panics

  @first_ordinary(@free) else @free.last()
}

// Returns the best position for a page that can't be in the reserve. That's a free one if there is
// one, and otherwise one whose page could move away.
pub fn Occupancy.ordinary_position(self) -> Size? {
  claim if result is some(position) {
    position < @layout.pages and not @layout.reserves(position) and @cell(position) != :fixed
  }

  claim if result is none {
    every at in 0..@layout.pages { @layout.reserves(at) or @cell(at) == :fixed }
  }

  claim never panics

  @first_ordinary(@free) else @first_ordinary(@loose)
}

pub fn Occupancy.is_free(self, position: Size) -> Bool {
  claim result == @is_open(position)

  @free.has(position)
}

pub fn Occupancy.is_in_span(self, position: Size) -> Bool {
  claim result == @is_closed(position)

  @closed.has(position)
}

fn Occupancy.first_ordinary(self, positions: BitTree) -> Size? {
  claim if result is some(position) {
    positions.contains(position) and not @layout.reserves(position)
  }

  claim if result is none {
    every at: Int { @layout.reserves(at) or not positions.contains(at) }
  }

  claim never panics

  first = try positions.first_from(0)
  if @layout.is_reserved(first) { positions.first_from(@layout.reserve_end()) } else { first }
}

// Puts a loose page at a free position.
pub fn Occupancy.occupy(edit self, position: Size) {
  require @free.has(position)

  claim @differs_at(old self, position, :loose) and @used() == (old self).used() + 1
  claim @loose.counts_differ_at(old @loose, position) and @fixed == old @fixed
  claim never panics

  @free.remove(position)
  @loose.add(position)
}

// Takes a loose page away.
pub fn Occupancy.vacate(edit self, position: Size) {
  require @loose.has(position)

  claim @differs_at(old self, position, :empty) and @used() == (old self).used() - 1
  claim @loose.counts_differ_at(old @loose, position) and @fixed == old @fixed
  claim never panics

  index = @find_span(position)
  @loose.remove(position)
  match index {
    some(found) => @spans[found].borrowers -= 1
    none => @free.add(position)
  }
}

pub fn Occupancy.fix(edit self, position: Size) {
  require @loose.has(position)

  claim @differs_at(old self, position, :fixed) and @used() == (old self).used()
  claim never panics

  @loose.remove(position)
  @fixed.add(position)
}

pub fn Occupancy.loosen(edit self, position: Size) {
  require @fixed.has(position)

  claim @differs_at(old self, position, :loose) and @used() == (old self).used()
  claim never panics

  @fixed.remove(position)
  @loose.add(position)
}

// Returns the cheapest aligned span of the reserve that doesn't overlap a closed one.
pub fn Occupancy.cheapest_span(self, pages: Count, alignment: Count) -> Candidate? {
  claim if result is some(best) {
    @fits(best.start, pages)
      and best.start % alignment == 0
      and best.is_counted(@fixed, @loose, pages)
  }

  claim every start in 0..@layout.pages {
    if start % alignment == 0 and @fits(start, pages) {
      result is some(best) and best.beats(start, @fixed, @loose, pages)
    }
  }

  claim never panics

  var best: Candidate? = none
  for gap in 0..@spans.size + 1 {
    spec searched = if gap == 0 {
      @layout.reserve_start
    } else if gap > @spans.size {
      @layout.pages
    } else {
      @spans[gap - 1].end()
    }

    invariant if best is some(chosen) {
      chosen.start < searched
        and @fits(chosen.start, pages)
        and chosen.start % alignment == 0
        and chosen.is_counted(@fixed, @loose, pages)
    }

    invariant every start in 0..searched {
      if start % alignment == 0 and @fits(start, pages) {
        best is some(chosen) and chosen.beats(start, @fixed, @loose, pages)
      }
    }

    from = if gap == 0 { @layout.reserve_start } else { @spans[gap - 1].end() }
    to = if gap == @spans.size { @layout.reserve_end() } else { @spans[gap].start }
    proof fits_in_gap(self, gap, from, to, pages)
    found = span_search.cheapest(@fixed, @loose, from, to, pages, alignment) else continue
    if best is some(earlier) and earlier.cost <= found.cost { continue }
    best = found
  }

  best
}

pub fn Occupancy.candidate_at(self, start: Size, pages: Size) -> Candidate {
  proved require start + pages <= @layout.pages

  claim result.start == start and result.is_counted(@fixed, @loose, pages)
  claim never panics

  end = start + pages
  Candidate {
    start,
    cost: Cost { fixed: @fixed.count_in(start, end), loose: @loose.count_in(start, end) },
  }
}

// Closes a span that cheapest_span or candidate_at has just returned.
pub fn Occupancy.close(edit self, chosen: Candidate, pages: Count, is_protected: Bool) {
  proved require @fits(chosen.start, pages) and chosen.is_counted(@fixed, @loose, pages)
  proved require @spare() >= pages

  spec from = chosen.start
  spec to = chosen.start + pages

  claim every at: Int {
    @is_closed(at) == ((old self).is_closed(at) or from <= at < to)
  }

  claim every at: Int {
    @is_protected(at) == if from <= at < to { is_protected } else { (old self).is_protected(at) }
  }

  claim every start: Int {
    every end: Int {
      @has_span(start, end) == ((old self).has_span(start, end) or (start == from and end == to))
    }
  }

  claim @loose == old @loose and @fixed == old @fixed and @closed_pages == old @closed_pages + pages
  claim never panics

  start = chosen.start
  borrowers = chosen.cost.fixed + chosen.cost.loose
  span = ClosedSpan { start, pages, is_protected, borrowers }
  index = @spans.partition_point(other => other.start < start)
  @spans.insert(index, span)
  proof span_is_inserted(old @spans, @spans, index, span, @layout)
  @closed_pages += pages
  @closed.set_range(span.start, span.end(), _ => u64.max_value())
  @free.set_range(span.start, span.end(), _ => 0)
}

// Lends a closed span again. Any borrowers that it still has stay where they are.
pub fn Occupancy.reopen(edit self, from: Size, pages: Size, is_protected: Bool) {
  spec to = from + pages

  claim (old self).has_span(from, to) and @closed_pages == old @closed_pages - pages
  claim every at: Int {
    @is_closed(at) == ((old self).is_closed(at) and not from <= at < to)
  }

  claim every at in from..to { (old self).is_protected(at) == is_protected }
  claim every at: Int {
    @is_protected(at) == ((old self).is_protected(at) and not from <= at < to)
  }

  claim every start: Int {
    every end: Int {
      @has_span(start, end) == ((old self).has_span(start, end) and start != from)
    }
  }

  claim @loose == old @loose and @fixed == old @fixed and @closed_pages <= old @closed_pages
  claim never panics except [foreign_span]

  index = @index_of_span(from, pages, is_protected)
  span = @spans.remove(index)
  proof span_is_removed(old @spans, @spans, index, @layout)
  @closed_pages -= span.pages
  @closed.set_range(span.start, span.end(), _ => 0)
  @free.set_range(span.start, span.end(), at => ~(@loose.bits_from(at) | @fixed.bits_from(at)))
}

pub fn Occupancy.span_at(self, start: Size, pages: Size, is_protected: Bool) -> ClosedSpan {
  spec end = start + pages

  claim @has_span(start, end) and result.start == start and result.pages == pages
  claim every at in start..end { @is_protected(at) == is_protected }
  claim result.borrowers == @pages_in(start, end)
  claim (result.borrowers == 0) == (every at in start..end { @cell(at) == :empty }) by {
    no_pages_in(self, start, end)
  }

  claim never panics except [foreign_span]

  @spans[@index_of_span(start, pages, is_protected)]
}

// Returns the start and the end of the first stretch of free positions in from..to.
pub fn Occupancy.first_free_stretch(self, from: Size, to: Size) -> (Size, Size)? {
  proved require to <= @layout.pages and every at in from..to { not @is_closed(at) }

  claim match result {
    some((start, end)) => from <= start < end <= to
      and every at in from..end { @is_open(at) == (at >= start) }
    none => every at in from..to { not @is_open(at) }
  }

  claim never panics

  start = try @free.first_from(from)
  if start >= to { return none }
  next_page = min(@loose.first_from(start) else to, @fixed.first_from(start) else to)
  (start, min(next_page, to))
}

pub fn Occupancy.first_loose_in(self, span: ClosedSpan) -> Size? { first_in(@loose, span) }

pub fn Occupancy.first_fixed_in(self, span: ClosedSpan) -> Size? { first_in(@fixed, span) }

fn first_in(positions: BitTree, span: ClosedSpan) -> Size? {
  claim if result is some(first) {
    span.start <= first < span.end() and positions.contains(first)
  }

  claim positions.has_none_in(span.start, result else span.end())
  claim never panics

  first = try positions.first_from(span.start)
  if first < span.end() { first } else { none }
}

fn Occupancy.index_of_span(self, start: Size, pages: Size, is_protected: Bool) -> Size {
  index = @find_span(start) else foreign_span()
  span = @spans[index]
  if span.start != start or span.pages != pages or span.is_protected != is_protected {
    foreign_span()
  }

  index
}

fn foreign_span() -> never { panic("the span is from another region") }

// Returns the index of the closed span that a position is in.
fn Occupancy.find_span(self, position: Size) -> Size? {
  claim (result is not none) == @is_closed(position)
  claim every index, span in @spans { (result == index) == (span.start <= position < span.end()) }
  claim if result is some(index) { index < @spans.size }
  claim never panics

  index = @spans.partition_point(span => span.end() <= position)
  if index < @spans.size and @spans[index].start <= position { index } else { none }
}
