// Writes one buffer while reading others, as a decoder does with its reference frames.
import video_reserve { Layout, Region, Span }
import ./helpers { draw, granted, position_of, read_buffer, read_page, release_all, starts, write }

// Returns a region of 12 pages of 2 bytes, whose reserve is positions 4 to 11.
fn new_region() -> Region {
  Region.new(Layout { page_size: 2, pages: 12, reserve_start: 4, reserve_pages: 8 })
}

type Copying = done | no_source | no_target

fn copy_buffer(edit region: Region, source: Span, target: Span) -> Copying {
  region.edit_buffer(target, (edit frame, others) => {
    frame.copy_from(others.buffer(source) else return Copying.no_source)
    Copying.done
  }) else :no_target
}

test "a buffer is written from those on both sides of it, and all are then wiped" {
  var region = new_region()
  pool = region.begin_pool(2, fewest: 4, most: 4, is_protected: true)
  expect starts(pool) == [4, 6, 8, 10]
  for index, byte in [1, 2, 10, 100] { draw(edit region, pool[index], u8(byte)) }

  region.edit_buffer(pool[1], (edit frame, others) => {
    references = [0, 2, 3].map(index => others.buffer(pool[index]) else panic("it's clear"))
    for at in 0..frame.size {
      frame[at] = references[0][at] + references[1][at] + references[2][at]
    }
  }) else panic("the span is clear")

  for index, byte in [1, 111, 10, 100] { expect read_buffer(region, pool[index]) == [u8(byte); 4] }

  release_all(edit region, pool)
  for _ in 0..12 {
    page = region.allocate_movable()
    expect read_page(region, page) == [0, 0]
  }
}

test "a buffer is written from a page, which stays as it was" {
  var region = new_region()
  page = region.allocate_movable()
  write(edit region, page, [5, 6])
  span = region.begin_clearing(2)
  expect span.start == 4

  region.edit_buffer(span, (edit frame, others) => {
    first = others.bytes(page) else panic("the page is there")
    second = others.bytes(page) else panic("the page is there")
    frame[..2].copy_from(first)
    frame[2..].copy_from(second)
  }) else panic("the span is clear")

  expect read_buffer(region, span) == [5, 6, 5, 6]
  expect position_of(region, page) == 0 and read_page(region, page) == [5, 6]
  expect region.available() == 9
  region.release(span)
}

test "a span that isn't clear can be neither read nor written" {
  var region = new_region()
  pages =
    List.filled_by(12, _ => region.allocate_movable()).sorted_by(page => position_of(region, page))
  for position, page in pages { write(edit region, page, [u8(position + 1); 2]) }
  for page in pages[..4] { region.free(page) }
  first = region.begin_clearing(2)
  second = granted(() => region.begin_clearing(2))
  expect first.start == 4 and second.start == 6
  expect region.step(first, 2).status == :cleared

  expect copy_buffer(edit region, source: second, target: first) == :no_source
  expect copy_buffer(edit region, source: first, target: second) == :no_target
  expect read_buffer(region, first) == [5, 5, 6, 6]
  for position in 4..12 {
    expect read_page(region, pages[position]) == [u8(position + 1); 2]
  }

  expect region.step(second, 2).status == :cleared
  expect copy_buffer(edit region, source: second, target: first) == :done
  expect read_buffer(region, first) == [7, 7, 8, 8]
  release_all(edit region, [first, second])
}

test "neither a freed page nor the written buffer can be read" {
  var region = new_region()
  freed = region.allocate_movable()
  region.free(freed)
  page = region.allocate_movable()
  write(edit region, page, [9, 9])
  span = region.begin_clearing(2)
  draw(edit region, span, 3)

  expect region.edit_buffer(span, (_, others) => others.bytes(freed) is none) == true
  expect copy_buffer(edit region, source: span, target: span) == :no_source
  expect read_buffer(region, span) == [3, 3, 3, 3]
  region.release(span)
}

test "one buffer can be read twice at once" {
  var region = new_region()
  pool = region.begin_pool(2, fewest: 2, most: 2)
  draw(edit region, pool[1], 3)
  region.edit_buffer(pool[0], (edit frame, others) => {
    first = others.buffer(pool[1]) else panic("the span is clear")
    second = others.buffer(pool[1]) else panic("the span is clear")
    for at in 0..frame.size { frame[at] = first[at] + second[at] }
  }) else panic("the span is clear")

  expect read_buffer(region, pool[0]) == [6, 6, 6, 6]
  release_all(edit region, pool)
}

type Damaged { at: Int }

test "a decoder's failure reaches its caller, and what it had written stays" {
  var region = new_region()
  span = region.begin_clearing(2)
  expect region.edit_buffer(span, (edit frame, _) => {
    for at in 0..frame.size {
      if at == 2 { fail Damaged { at } }
      frame[at] = 7
    }
  }) fails Damaged { at: 2 }

  expect read_buffer(region, span) == [7, 7, 0, 0]
  region.release(span)
}
