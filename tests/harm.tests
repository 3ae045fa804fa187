// Checks the rules of NOTES.md from the outside, knowing nothing of where pages are meant to go.
import random { Rng }
import video_reserve { Region, Span }
import ./helpers { granted, position_of }
import ./session { Action, Outcome, Session, opening, random_layout }

// What the owners of the memory believe. The first two lists are by page number.
data Owners {
  contents: List<List<u8>> = [],
  is_unmovable: List<Bool> = [],
  pictures: Map<Int, List<u8>> = Map(),  // This has what was drawn in each buffer, by its start.

  // For each span, this says how many of the session's pins are older. Those come first in its
  // list.
  older_pins: List<Int> = [],
}

fn Owners.count_older_pins(edit self, session: Session, action: Action, outcome: Outcome) {
  match action {
    :begin_clearing(_, _, _) if outcome is :placed(_) => @older_pins.push(session.pins.size)
    :begin_pool(_) if outcome is :pooled(starts) =>
      @older_pins.grow_by(starts.size, session.pins.size)
    :release(index) => _ = @older_pins.remove(index)
    :unpin(index) => for edit count in @older_pins {
      if index < count { count -= 1 }
    }
    else => {}
  }
}

fn is_inside(span: Span, position: Int?) -> Bool {
  position is some(at) and span.start <= at < span.start + span.pages
}

fn spans_and_budget(action: Action) -> (List<Int>, Int)? {
  match action {
    :step(index, budget) => ([index], budget)
    :step_all(indexes, budget) => (indexes, budget)
    else => none
  }
}

// Takes one action, and checks that it harmed nobody.
fn watch(edit session: Session, edit owners: Owners, edit rng: Rng, action: Action) {
  before = session.positions()
  if action is :release(index) { _ = owners.pictures.swap_remove(session.spans[index].start) }
  outcome = session.perform(action)
  after = session.positions()
  owners.count_older_pins(session, action, outcome)
  if after.size > before.size {
    owners.contents.push([])
    owners.is_unmovable.push(action == :allocate_unmovable)
    scribble(edit session, edit owners, edit rng, after.size - 1)
  }

  check_moves(session, owners, action, outcome, before, after)
  check_places(session, owners, action, outcome, after)
  scribble(edit session, edit owners, edit rng, rng.below(after.size))
  draw_in_new_buffers(edit session, edit owners, edit rng)
  if session.spans.size > 0 { redraw_from_others(edit session, edit owners, edit rng) }
  check_contents(session, owners)
}

fn check_moves(
  session: Session,
  owners: Owners,
  action: Action,
  outcome: Outcome,
  before: [Int?],
  after: [Int?],
) {
  if outcome is :refused(_) { expect after == before }

  var moved = 0
  for page, position in after {
    was = if page < before.size { before[page] } else { none }
    if position == was { continue }
    expect not session.spans.any(span => is_inside(span, position))
    if position is none {
      expect action == :free(page)
    } else if page < before.size {
      expect was is not none and not owners.is_unmovable[page]
      moved += 1
    }
  }

  if spans_and_budget(action) is some((indexes, budget)) and outcome is :stepped(report) {
    left = indexes.map(index => after.count(position => is_inside(session.spans[index], position)))
    expect moved <= budget and moved == report.copied
    expect report.remaining == left.sum() and report.ready == left.count(pages => pages == 0)
    expect report.is_cleared == (report.remaining == 0)
    expect report.is_cleared or report.blocker is not none or moved == budget
    if report.blocker is some(page) {
      index = indexes.first_where(index => is_inside(session.spans[index], after[page]))
        else panic("the blocker isn't in the step's spans")
      expect session.pins[..owners.older_pins[index]].any(pin => pin.page == session.handles[page])
    }
  } else {
    expect moved <= match action {
      :allocate_unmovable => 1
      :pin(page) if session.spans.any(span => is_inside(span, before[page])) => 1
      :pin_long_term(_) => 2
      else => 0
    }
  }
}

fn check_places(
  session: Session,
  owners: Owners,
  action: Action,
  outcome: Outcome,
  positions: [Int?],
) {
  layout = session.region.layout
  reserve_end = layout.reserve_start + layout.reserve_pages
  for page, position in positions {
    at = position else continue
    if owners.is_unmovable[page] or (action == :pin_long_term(page) and outcome is :placed(_)) {
      expect at < layout.reserve_start or at >= reserve_end
    }
  }

  for pin in session.pins { expect position_of(session.region, pin.page) == pin.position }
  for span in session.spans {
    expect layout.reserve_start <= span.start and span.start + span.pages <= reserve_end
    is_empty = not positions.any(position => is_inside(span, position))
    expect (session.region.buffer(span) is not none) == is_empty
  }
}

// Two owners of the same memory would overwrite each other's random bytes.
fn check_contents(session: Session, owners: Owners) {
  for page, handle in session.handles {
    if session.region.bytes(handle) is some(bytes) { expect bytes == owners.contents[page] }
  }

  for span in session.spans {
    if session.region.buffer(span) is some(bytes) { expect bytes == owners.pictures[span.start] }
  }
}

fn scribble(edit session: Session, edit owners: Owners, edit rng: Rng, page: Int) {
  edit bytes = session.region.bytes(session.handles[page]) else return
  owners.contents[page] = rng.bytes(session.region.layout.page_size)
  bytes.copy_from(owners.contents[page])
}

fn draw_in_new_buffers(edit session: Session, edit owners: Owners, edit rng: Rng) {
  for span in session.spans {
    if owners.pictures.has(span.start) { continue }
    picture = rng.bytes(span.pages * session.region.layout.page_size)
    edit buffer = session.region.buffer(span) else continue
    buffer.copy_from(picture)
    owners.pictures[span.start] = picture
  }
}

// Draws on one buffer, and meanwhile reads every page and span, including those that it's refused.
fn redraw_from_others(edit session: Session, edit owners: Owners, edit rng: Rng) {
  target = session.spans[rng.below(session.spans.size)]
  picture = rng.bytes(target.pages * session.region.layout.page_size)
  positions = session.positions()
  drawn = session.region.edit_buffer(target, (edit frame, others) => {
    expect frame == owners.pictures[target.start]
    frame.copy_from(picture)
    for page, handle in session.handles {
      expect (others.bytes(handle) is none) == (positions[page] is none)
      if others.bytes(handle) is some(bytes) { expect bytes == owners.contents[page] }
    }

    for span in session.spans {
      is_readable = span.start != target.start and owners.pictures.has(span.start)
      expect (others.buffer(span) is not none) == is_readable
      if others.buffer(span) is some(bytes) { expect bytes == owners.pictures[span.start] }
    }
  })

  expect (drawn is not none) == owners.pictures.has(target.start)
  if drawn is not none { owners.pictures[target.start] = picture }
}

test "no call harms a page or a buffer, and every span clears once its pins end" (seed: u32) {
  var rng = random.new(seed)
  layout = random_layout(edit rng)
  var session = Session { region: Region.new(layout) }, owners = Owners {}
  for action in opening(layout) { watch(edit session, edit owners, edit rng, action) }
  for _ in 0..200 {
    watch(edit session, edit owners, edit rng, session.random_action(edit rng))
  }

  while session.pins.size > 0 { watch(edit session, edit owners, edit rng, :unpin(0)) }
  for index in 0..session.spans.size {
    watch(edit session, edit owners, edit rng, :step(index, session.spans[index].pages))
    expect session.region.buffer(session.spans[index]) is not none
  }

  // Nothing has leaked: with everything given back, the whole reserve is one clear span.
  while session.spans.size > 0 { watch(edit session, edit owners, edit rng, :release(0)) }
  for page in 0..session.handles.size { _ = session.perform(:free(page)) }
  expect session.region.available() == layout.pages
  if layout.reserve_pages > 0 {
    whole = granted(() => session.region.begin_clearing(layout.reserve_pages))
    expect session.region.buffer(whole) is not none
    session.region.release(whole)
  }

  session.finish()
}
