// Drives a region with random calls, for the tests that watch what happens.
import random { Rng }
import video_reserve { Handle, Layout, Pin, Refusal, Region, Span, Status }
import ./helpers { starts }

// Pages are numbered in the order they were allocated. Pins and spans are picked by their index
// among those that are still held.
pub type Action =
  | allocate_movable
  | allocate_unmovable
  | free(Int)
  | pin(Int)
  | pin_long_term(Int)
  | unpin(Int)
  | begin_clearing(Int, Int, Bool)  // These are the size, the alignment and whether it's protected.
  | step(Int, Int)                  // These are the span and the budget.
  | release(Int)
  | begin_pool(Request)
  | step_all(List<Int>, Int)  // These are the spans and the budget.

pub data Request { pages: Int, fewest: Int, most: Int, alignment: Int, is_protected: Bool }

pub type Outcome = done | refused(Refusal) | placed(Int) | pooled(List<Int>) | stepped(Report)

// A step's Progress or JointProgress, with a page's number in place of its handle.
pub data Report { copied: Int, remaining: Int, ready: Int, is_cleared: Bool, blocker: Int? }

pub data Session {
  region: Region,
  handles: List<Handle> = [],
  pins: List<Pin> = [],
  spans: List<Span> = [],
}

// Most regions are tiny, so that they're often full, and some cross several words of a bit set.
pub fn random_layout(edit rng: Rng) -> Layout {
  pages = rng.between(1, [6, 12, 24, 160][rng.below(4)])
  reserve_pages = rng.between(pages / 4, pages)
  Layout {
    page_size: rng.between(4, 9),
    pages,
    reserve_start: rng.between(0, pages - reserve_pages),
    reserve_pages,
  }
}

// Returns calls that fill a region, so that a session starts with the reserve lent.
pub fn opening(layout: Layout) -> List<Action> {
  List.filled(layout.pages, Action.allocate_movable)
}

pub fn Session.random_action(self, edit rng: Rng) -> Action {
  match rng.below(25) {
    0..=4 => :free(@random_page(edit rng))
    5..=6 => :pin(@random_page(edit rng))
    7 => :pin_long_term(@random_page(edit rng))
    8..=10 if @pins.size > 0 => :unpin(rng.below(@pins.size))
    11..=12 => {
      pages = rng.between(1, @region.layout.reserve_pages / 3 + 1)
      :begin_clearing(pages, rng.between(1, 4), rng.below(2) == 0)
    }
    13..=15 if @spans.size > 0 => :step(rng.below(@spans.size), rng.below(4))
    16 if @spans.size > 0 => :release(rng.below(@spans.size))
    17 => :allocate_unmovable
    20 => :begin_pool(@random_request(edit rng))
    21..=22 => :step_all(@random_spans(edit rng), rng.below([4, 20][rng.below(2)]))
    23..=24 if @spans.size > 1 => :release(rng.below(@spans.size))
    else => :allocate_movable
  }
}

fn Session.random_request(self, edit rng: Rng) -> Request {
  fewest = rng.between(1, 3)
  Request {
    pages: rng.between(1, @region.layout.reserve_pages / [3, 12][rng.below(2)] + 1),
    fewest,
    most: rng.between(fewest, 6),
    alignment: rng.between(1, 4),
    is_protected: rng.below(2) == 0,
  }
}

// Picks most of the spans, in any order.
fn Session.random_spans(self, edit rng: Rng) -> List<Int> {
  var indexes = List.filled_by(@spans.size, index => index)
  rng.shuffle(edit indexes)
  if rng.below(3) == 0 { _ = indexes.pop() }
  indexes
}

// Picks a page that's usually still there, and sometimes has been freed.
fn Session.random_page(self, edit rng: Rng) -> Int {
  for _ in 0..8 {
    page = rng.below(@handles.size)
    if @region.position(@handles[page]) is not none { return page }
  }

  rng.below(@handles.size)
}

pub fn Session.perform(edit self, action: Action) -> Outcome {
  @call(action) catch refusal { :refused(refusal) }
}

fn Session.call(edit self, action: Action) -> Outcome {
  match action {
    :allocate_movable => @handles.push(@region.allocate_movable())
    :allocate_unmovable => @handles.push(@region.allocate_unmovable())
    :free(page) => @region.free(@handles[page])
    :pin(page) => return @keep_pin(@region.pin(@handles[page]))
    :pin_long_term(page) => return @keep_pin(@region.pin_long_term(@handles[page]))
    :unpin(index) => @region.unpin(@pins.remove(index))
    :begin_clearing(pages, alignment, is_protected) => {
      @spans.push(@region.begin_clearing(pages, alignment, is_protected))
      return :placed(@spans[@spans.size - 1].start)
    }
    :step(index, budget) => return :stepped(@step(index, budget))
    :release(index) => @region.release(@spans.remove(index))
    :begin_pool(Request { pages, fewest, most, alignment, is_protected }) => {
      pool = @region.begin_pool(pages, fewest, most, alignment, is_protected)
      placed = starts(pool)
      @spans.append(pool)
      return :pooled(placed)
    }
    :step_all(indexes, budget) => return :stepped(@step_all(indexes, budget))
  }

  :done
}

fn Session.keep_pin(edit self, take pin: Pin) -> Outcome {
  position = pin.position
  @pins.push(pin)
  :placed(position)
}

fn Session.step(edit self, index: Int, budget: Int) -> Report {
  progress = @region.step(@spans[index], budget)
  @report(progress.copied, progress.remaining, Int(progress.status == :cleared), progress.status)
}

// Moves the spans to a list of their own for the step, and then puts them back where they were.
fn Session.step_all(edit self, indexes: [Int], budget: Int) -> Report {
  order = starts(@spans)
  var picked = List<Span>()
  for index in indexes {
    picked.push(@spans.remove(starts(@spans).find(order[index]) else panic("it's picked once")))
  }

  progress = @region.step_all(picked, budget)
  @spans.append(picked)
  @spans.sort_by(span => order.find(span.start) else panic("it was there before"))
  @report(progress.copied, progress.remaining, progress.ready, progress.status)
}

fn Session.report(self, copied: Int, remaining: Int, ready: Int, status: Status) -> Report {
  Report {
    copied,
    remaining,
    ready,
    is_cleared: status == :cleared,
    blocker: if status is :blocked(handle) { @handles.find(handle) } else { none },
  }
}

// Gives back the pins and spans that are still held.
pub fn Session.finish(take self) {
  var region = take @region
  for pin in take @pins { region.unpin(pin) }
  for span in take @spans { region.release(span) }
}

// Returns where each page is, by its number.
pub fn Session.positions(self) -> List<Int?> { @handles.map(handle => @region.position(handle)) }
