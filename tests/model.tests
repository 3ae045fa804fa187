// Compares a region with a plain version, which keeps no counts or indexes and searches every time.
import random { Rng }
import video_reserve { Layout, Refusal, Region }
import ./session { Action, Outcome, Report, Request, Session, opening, random_layout }

data Range { start: Int, end: Int, is_protected: Bool = false }

data Model {
  layout: Layout,
  cells: List<Int?>,  // This has the number of the page at each position.
  shades: List<u8>,   // Every byte at a position has this value, whether or not a page is there.
  allocated: Int = 0,
  unmovable: List<Int> = [],
  pinned: List<Int> = [],  // This has a page's number for each pin.
  spans: List<Range> = [],
}

fn Model.position(self, page: Int) -> Int { @cells.find(page) else fail Refusal.already_freed }

fn Model.in_reserve(self, at: Int) -> Bool {
  @layout.reserve_start <= at < @layout.reserve_start + @layout.reserve_pages
}

fn Model.in_span(self, at: Int) -> Bool { @spans.any(span => span.start <= at < span.end) }

fn Model.is_free(self, at: Int) -> Bool { @cells[at] is none and not @in_span(at) }

fn Model.can_move(self, at: Int) -> Bool {
  @cells[at] is some(page) and not @pinned.has(page) and not @unmovable.has(page)
}

fn Model.positions(self, matches: fn(Int) -> Bool) -> List<Int> {
  List.filled_by(@cells.size, at => at).filter(at => matches(at))
}

fn Model.pages_in(self, span: Range) -> List<Int> {
  @cells[span.start..span.end].filter_map(cell => cell)
}

fn Model.available(self) -> Int {
  @positions(at => @is_free(at)).size - @spans.sum(span => @pages_in(span).size)
}

fn Model.need(self, pages: Int) {
  if @available() < pages { fail Refusal.short_of(pages - @available()) }
}

fn Model.vacancy(self) -> Int? {
  free = @positions(at => @is_free(at))
  free.first_where(at => not @in_reserve(at)) else free.last()
}

fn Model.ordinary_position(self) -> Int {
  ordinary = @positions(at => not @in_reserve(at))
  if ordinary.first_where(at => @is_free(at)) is some(at) { return at }
  ordinary.first_where(at => @can_move(at)) else fail Refusal.no_ordinary_page
}

fn Model.move_away(edit self, at: Int) {
  if @cells[at] is not none and @vacancy() is some(to) { @move(at, to) }
}

// A page leaves its bytes behind, unless it changes places with another.
fn Model.move(edit self, from: Int, to: Int) {
  if @cells[to] is none { @shades[to] = @shades[from] } else { @shades.swap(from, to) }
  @cells.swap(from, to)
}

fn Model.release(edit self, index: Int) {
  span = @spans.remove(index)
  for at in span.start..span.end {
    if span.is_protected and @cells[at] is none { @shades[at] = 0 }
  }
}

fn Model.add_page(edit self, at: Int) {
  @cells[at] = @allocated
  @allocated += 1
}

fn Model.places(self, pages: Int, alignment: Int) -> List<Int> {
  @positions(start => {
    start % alignment == 0
      and pages.all_below(k => @in_reserve(start + k) and not @in_span(start + k))
  })
}

fn Model.begin_clearing(edit self, pages: Int, alignment: Int, is_protected: Bool) -> Int {
  start = @places(pages, alignment).min_by(start => {
    inside = @pages_in(Range { start, end: start + pages })
    (inside.count(page => @pinned.has(page)), inside.size, start)
  }) else fail Refusal.no_span

  @need(pages)
  @spans.push(Range { start, end: start + pages, is_protected })
  start
}

// The fields are in the order that makes one pool better than another.
data Pool { pinned: Int = 0, pages: Int = 0, starts: List<Int> = [] }

Pool is Ordered

// Returns, for each place, the best pool that adds a last buffer there to one of the given pools.
fn Model.grow(self, pools: [Pool], request: Request) -> List<Pool> {
  @places(request.pages, request.alignment).filter_map(start => {
    below = try pools.filter(pool => pool.starts.all(other => other + request.pages <= start)).min()
    inside = @pages_in(Range { start, end: start + request.pages })
    Pool {
      pinned: below.pinned + inside.count(page => @pinned.has(page)),
      pages: below.pages + inside.size,
      starts: below.starts + [start],
    }
  })
}

fn Model.begin_pool(edit self, request: Request) -> List<Int> {
  var pools: List<Pool> = [Pool {}], chosen = List<Int>()
  for count in 1..=request.most {
    pools = @grow(pools, request)
    if count == request.fewest {
      if pools.is_empty() { fail Refusal.no_span }
      @need(count * request.pages)
    }

    if count * request.pages <= @available() and pools.min() is some(best) { chosen = best.starts }
  }

  for start in chosen {
    @spans.push(Range { start, end: start + request.pages, is_protected: request.is_protected })
  }

  chosen
}

fn Model.step_all(edit self, spans: [Range], budget: Int) -> Report {
  in_turn = spans.sorted_by(span => {
    (@pages_in(span).any(page => @pinned.has(page)), @pages_in(span).size, span.start)
  })

  var copied = 0
  for span in in_turn { copied += @step(span, budget - copied).copied }
  left = spans.sorted_by(span => span.start).flat_map(span => @pages_in(span))
  Report {
    copied,
    remaining: left.size,
    ready: spans.count(span => @pages_in(span).is_empty()),
    is_cleared: left.is_empty(),
    blocker: if left.all(page => @pinned.has(page)) { left.first() } else { none },
  }
}

fn Model.step(edit self, span: Range, budget: Int) -> Report {
  movable = @positions(at => span.start <= at < span.end and @can_move(at))
  for at in movable.first_items(budget) { @move_away(at) }
  left = @pages_in(span)
  Report {
    copied: min(budget, movable.size),
    remaining: left.size,
    ready: Int(left.is_empty()),
    is_cleared: left.is_empty(),
    blocker: if left.all(page => @pinned.has(page)) { left.first() } else { none },
  }
}

fn Model.perform(edit self, action: Action) -> Outcome {
  match action {
    :allocate_movable => {
      @need(1)
      @add_page(@vacancy() else panic("there's room"))
    }
    :allocate_unmovable => {
      at = @ordinary_position()
      @need(1)
      @move_away(at)
      @unmovable.push(@allocated)
      @add_page(at)
    }
    :free(page) => {
      at = @position(page)
      if @pinned.has(page) { fail Refusal.pinned }
      @cells[at] = none
    }
    :pin(page) => {
      if @in_span(@position(page)) {
        if @pinned.has(page) { fail Refusal.pinned }
        @move_away(@position(page))
      }

      @pinned.push(page)
      return :placed(@position(page))
    }
    :pin_long_term(page) => {
      if @in_reserve(@position(page)) {
        if @pinned.has(page) { fail Refusal.pinned }
        to = @ordinary_position()
        @move_away(to)
        @move(@position(page), to)
      }

      return @perform(:pin(page))
    }
    :unpin(index) => _ = @pinned.remove(index)
    :begin_clearing(pages, alignment, is_protected) =>
      return :placed(@begin_clearing(pages, alignment, is_protected))
    :step(index, budget) => return :stepped(@step(@spans[index], budget))
    :release(index) => @release(index)
    :begin_pool(request) => return :pooled(@begin_pool(request))
    :step_all(indexes, budget) =>
      return :stepped(@step_all(indexes.map(index => @spans[index]), budget))
  }

  :done
}

fn compare(edit session: Session, edit model: Model, edit rng: Rng, action: Action) {
  expected = model.perform(action) catch refusal { :refused(refusal) }
  expect session.perform(action) == expected
  expect session.region.available() == model.available()

  var positions = List<Int?>.filled(model.allocated, none)
  for at, cell in model.cells {
    if cell is some(page) { positions[page] = at }
  }

  expect session.positions() == positions
  compare_and_draw(edit session, edit model, edit rng)
}

// Checks the bytes of every page and buffer, including those that it was given, and then draws on
// some of them. Nobody draws zeros.
fn compare_and_draw(edit session: Session, edit model: Model, edit rng: Rng) {
  for at, cell in model.cells {
    page = cell else continue
    edit bytes = session.region.bytes(session.handles[page]) else panic("the page is there")
    expect bytes.all(byte => byte == model.shades[at])
    if rng.below(2) == 0 { continue }
    model.shades[at] = u8(rng.between(1, 255))
    bytes.fill(model.shades[at])
  }

  for span in session.spans {
    edit bytes = session.region.buffer(span) else continue
    edit shades = model.shades[span.start..span.start + span.pages]
    expect bytes == shades.flat_map(shade => List.filled(model.layout.page_size, shade))
    if rng.below(4) > 0 { continue }
    shades.fill(u8(rng.between(1, 255)))
    bytes.fill(shades[0])
  }
}

test "every answer, position and byte is the plain version's" (seed: u32) {
  var rng = random.new(seed)
  layout = random_layout(edit rng)
  var session = Session { region: Region.new(layout) }
  var model = Model {
    layout,
    cells: List<Int?>.filled(layout.pages, none),
    shades: List.filled(layout.pages, u8(0)),
  }

  for action in opening(layout) { compare(edit session, edit model, edit rng, action) }
  for _ in 0..200 {
    compare(edit session, edit model, edit rng, session.random_action(edit rng))
  }

  session.finish()
}
