// Writes one buffer while reading others, as a decoder does with its reference frames.
import video_reserve { JointProgress, Region, Span }
import ./helpers {
  draw, granted, position_of, read_buffer, read_new_span, read_page, release_all, starts,
  two_byte_region, write,
}

// Returns a region of 12 pages of 2 bytes, whose reserve is positions 4 to 11.
fn new_region() -> Region { two_byte_region(12, 4, 8) }

type Copying = done | no_source | no_target

fn copy_buffer(edit region: Region, source: Span, target: Span) -> Copying {
  region.edit_buffer(target, (edit frame, others) => {
    frame.copy_from(others.buffer(source) else return Copying.no_source)
    Copying.done
  }) else :no_target
}

test "a buffer is written from those on both sides of it, and all are then wiped" {
  var region = new_region()
  pool = region.begin_pool(2, fewest: 4, most: 4, is_protected: true)
  expect starts(pool) == [4, 6, 8, 10]
  for index, byte in [1, 2, 10, 100] { draw(edit region, pool[index], u8(byte)) }

  region.edit_buffer(pool[1], (edit frame, others) => {
    references = [0, 2, 3].map(index => others.buffer(pool[index]) else panic("it's clear"))
    for at in 0..frame.size {
      frame[at] = references[0][at] + references[1][at] + references[2][at]
    }
  }) else panic("the span is clear")

  for index, byte in [1, 111, 10, 100] { expect read_buffer(region, pool[index]) == [u8(byte); 4] }

  release_all(edit region, pool)
  for _ in 0..12 {
    page = region.allocate_movable()
    expect read_page(region, page) == [0, 0]
  }
}

test "a buffer is written from a page, which stays as it was" {
  var region = new_region()
  page = region.allocate_movable()
  write(edit region, page, [5, 6])
  span = region.begin_clearing(2)
  expect span.start == 4

  region.edit_buffer(span, (edit frame, others) => {
    first = others.bytes(page) else panic("the page is there")
    second = others.bytes(page) else panic("the page is there")
    frame[..2].copy_from(first)
    frame[2..].copy_from(second)
  }) else panic("the span is clear")

  expect read_buffer(region, span) == [5, 6, 5, 6]
  expect position_of(region, page) == 0 and read_page(region, page) == [5, 6]
  expect region.available() == 9
  region.release(span)
}

test "a span that isn't clear can be neither read nor written" {
  var region = new_region()
  pages =
    List.filled_by(12, _ => region.allocate_movable()).sorted_by(page => position_of(region, page))
  for position, page in pages { write(edit region, page, [u8(position + 1); 2]) }
  for page in pages[..4] { region.free(page) }
  first = region.begin_clearing(2)
  second = granted(() => region.begin_clearing(2))
  expect first.start == 4 and second.start == 6
  expect region.step(first, 2).status == :cleared

  expect copy_buffer(edit region, source: second, target: first) == :no_source
  expect copy_buffer(edit region, source: first, target: second) == :no_target
  expect read_buffer(region, first) == [5, 5, 6, 6]
  for position in 4..12 {
    expect read_page(region, pages[position]) == [u8(position + 1); 2]
  }

  expect region.step(second, 2).status == :cleared
  expect copy_buffer(edit region, source: second, target: first) == :done
  expect read_buffer(region, first) == [7, 7, 8, 8]
  release_all(edit region, [first, second])
}

test "neither a freed page nor the written buffer can be read" {
  var region = new_region()
  freed = region.allocate_movable()
  region.free(freed)
  page = region.allocate_movable()
  write(edit region, page, [9, 9])
  span = region.begin_clearing(2)
  draw(edit region, span, 3)

  expect region.edit_buffer(span, (_, others) => others.bytes(freed) is none) == true
  expect copy_buffer(edit region, source: span, target: span) == :no_source
  expect read_buffer(region, span) == [3, 3, 3, 3]
  region.release(span)
}

test "one buffer can be read twice at once" {
  var region = new_region()
  pool = region.begin_pool(2, fewest: 2, most: 2)
  draw(edit region, pool[1], 3)
  region.edit_buffer(pool[0], (edit frame, others) => {
    first = others.buffer(pool[1]) else panic("the span is clear")
    second = others.buffer(pool[1]) else panic("the span is clear")
    for at in 0..frame.size { frame[at] = first[at] + second[at] }
  }) else panic("the span is clear")

  expect read_buffer(region, pool[0]) == [6, 6, 6, 6]
  release_all(edit region, pool)
}

test "what's copied from a protected buffer to an unprotected one isn't wiped" {
  var region = two_byte_region(5, 0, 5)
  first = region.begin_clearing(2, is_protected: true)
  second = granted(() => region.begin_clearing(3))
  expect first.start == 0 and first.is_protected
  expect second.start == 2 and not second.is_protected
  draw(edit region, first, 7)
  draw(edit region, second, 1)

  region.edit_buffer(second, (edit frame, others) => {
    frame[..4].copy_from(others.buffer(first) else panic("the span is clear"))
  }) else panic("the span is clear")

  release_all(edit region, [first, second])
  expect read_new_span(edit region, 5) == [0, 0, 0, 0, 7, 7, 7, 7, 1, 1]
}

test "a pinned borrower can be read though its span can't, and so can an unmovable page" {
  var region = two_byte_region(8, 0, 4)
  unmovable = region.allocate_unmovable()
  expect position_of(region, unmovable) == 4
  write(edit region, unmovable, [5, 5])
  pages = List.filled_by(4, _ => region.allocate_movable())
  expect pages.map(page => position_of(region, page)) == [5, 6, 7, 3]
  for page in pages[..3] { region.free(page) }
  write(edit region, pages[3], [9, 9])
  pin = region.pin(pages[3])
  pool = granted(() => region.begin_pool(2, fewest: 2, most: 2))
  expect starts(pool) == [0, 2]

  region.edit_buffer(pool[0], (edit frame, others) => {
    expect others.buffer(pool[1]) is none
    frame[..2].copy_from(others.bytes(pages[3]) else panic("the page is there"))
    frame[2..].copy_from(others.bytes(unmovable) else panic("the page is there"))
  }) else panic("the span is clear")

  expect read_buffer(region, pool[0]) == [9, 9, 5, 5]
  expect region.step_all(pool, 9)
    == JointProgress { copied: 0, remaining: 1, ready: 1, status: :blocked(pages[3]) }
  region.unpin(pin)
  release_all(edit region, pool)
}

type Damaged { at: Int }

test "a decoder's failure reaches its caller, and what it had written stays" {
  var region = new_region()
  span = region.begin_clearing(2)
  expect region.edit_buffer(span, (edit frame, _) => {
    for at in 0..frame.size {
      if at == 2 { fail Damaged { at } }
      frame[at] = 7
    }
  }) fails Damaged { at: 2 }

  expect read_buffer(region, span) == [7, 7, 0, 0]
  region.release(span)
}
