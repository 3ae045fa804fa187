// Claims that are made from the outside, by functions that use a region as a caller would. This
// file is about single calls, chiefly those that lend bytes, and proved_sequences.stet is about any
// sequence of calls. There's no "pub module" line, so users can't import either.
//
// This is where each rule of NOTES.md is proved. Ledger is in proved_sequences.stet, Region and its
// methods are in video_reserve.stet and calls/, and the other functions are here.
//
//    1. No two owners          pages_are_apart, spans_are_apart, write_page, write_buffer,
//                              write_while_reading and Ledger.run
//    2. Contents are kept      Ledger.run, with bytes_are_contents
//    3. Fixed pages stay       The claims on Ledger and Region, and Ledger.run
//    4. Spans stay closed      Ledger.run and Region.step
//    5. The best span or pool  Region.begin_clearing and Region.begin_pool
//    6. Steps and budgets      Region.step and Region.step_all
//    7. Nothing is dropped     The compiler enforces this, and test/misuse.sh tests that it does.
//    8. A film is wiped        draw_and_release and draw_in_any_region
//    9. The wipe is quick      Region.release claims to use no heap. Its time, and the memory that
//                              the system supplies, are only tested, by deadlines/wipe.stet.
//   10. Lending copies nothing look_while_writing and write_while_reading. It's the compiler that
//                              ends the loan, and test/misuse.sh tests that it does.

part proved_sequences

import ./core/memory { Memory }
import ./core/occupancy
import ./core/page_table
import ./video_reserve { Budget, Count, Handle, Layout, Pin, PoolSize, Region, Span }

// `bytes` finds just the pages that the region has, and returns what's at a page's position.
pub proof fn bytes_are_contents(region: Region, page: Handle) {
  claim (region.bytes(page) is not none) == region.has(page)
  claim if region.place(page) is some(at) {
    region.bytes(page) is some(bytes)
      and bytes == region.contents(at)
      and bytes.size == region.layout.page_size
  }
}

// `buffer` is withheld just while some page is in the span, and is then the span's positions in
// order.
pub proof fn buffer_is_contents(region: Region, span: Span) {
  require region.holds(span)

  spec size = region.layout.page_size

  claim (region.buffer(span) is not none) == region.is_clear(span)
  claim if region.buffer(span) is some(bytes) {
    bytes.size == span.pages * size and every k in 0..span.pages {
      bytes[k * size..k * size + size] == region.contents(span.start + k)
    }
  }
}

// `buffer` panics unless the region holds just that span, so it never lends another's bytes. The
// claim says so because it's about the calls that return.
pub fn buffer_panics_at_foreign_span(region: Region, span: Span) -> Bool {
  claim region.holds(span)

  region.buffer(span) is not none
}

// So do `edit_buffer`, and the `buffer` of the others that it lends.
pub fn edit_buffer_panics_at_foreign_span(
  edit region: Region,
  target: Span,
  source: Span,
) -> Bool? {
  claim (old region).holds(target)
  claim if result is not none { (old region).holds(source) }

  region.edit_buffer(target, (_, others) => others.buffer(source) is not none)
}

// Rule 1: Two pages are never at one position.
pub proof fn pages_are_apart(region: Region, a: Handle, b: Handle) {
  claim if region.position(a) is some(at) {
    at < region.layout.pages and (a == b or region.position(b) != at)
  }
}

// Rule 1: Two spans never overlap.
pub proof fn spans_are_apart(region: Region, first: Span, second: Span) {
  claim if region.holds(first) and region.holds(second) {
    first.start + first.pages <= second.start
      or second.start + second.pages <= first.start
      or (first.start == second.start and first.pages == second.pages)
  }
}

// Rule 1: Writing to a page changes no other page and no buffer, and needs no copy on the heap.
pub fn write_page(edit region: Region, page: Handle, contents: [u8]) {
  spec before = old region

  claim if before.has(page) and contents.size == before.layout.page_size {
    region.bytes(page) is some(bytes) and bytes == contents
  }

  claim every other: Handle { other == page or region.has_same_bytes(before, other) }
  claim every span: Span {
    if before.holds(span) and before.is_clear(span) { region.has_same_buffer(before, span) }
  }

  claim region.has_same_records(before)
  claim never panics
  claim never allocates

  if edit region.bytes(page) is some(bytes) and bytes.size == contents.size {
    bytes.copy_from(contents)
  }
}

// What a write to a span's buffer does, whichever call lent it.
spec fn has_written_buffer(before: Region, after: Region, span: Span, picture: [u8]) -> Bool {
  is_clear = before.is_clear(span)
  fits = picture.size == span.pages * before.layout.page_size
  has_picture = after.buffer(span) is some(bytes) and bytes == picture

  // Only a span that's clear is written to, and no byte outside it changes.
  stays_inside = every at: Int {
    (is_clear and span.start <= at < span.start + span.pages)
      or after.contents(at) == before.contents(at)
  }

  keeps_pages = every page: Handle { after.has_same_bytes(before, page) }
  keeps_buffers = every other: Span {
    if before.holds(other) and other.start != span.start { after.has_same_buffer(before, other) }
  }

  (has_picture or not (is_clear and fits))
    and stays_inside
    and keeps_pages
    and keeps_buffers
    and after.has_same_records(before)
}

// Rule 1: Writing to a buffer changes no page and no other buffer, and needs no copy on the heap.
pub fn write_buffer(edit region: Region, span: Span, contents: [u8]) {
  proved require region.holds(span)

  spec before = old region

  claim has_written_buffer(before, region, span, contents)
  claim never panics
  claim never allocates

  proof buffer_is_contents(region, span)
  if edit region.buffer(span) is some(bytes) and bytes.size == contents.size {
    bytes.copy_from(contents)
  }

  // The write stays in the span, where there's no page and no other span.
  prove every at: Int {
    span.start <= at < span.start + span.pages or region.contents(at) == before.contents(at)
  }
}

// Copies of the bytes that `edit_buffer` lent.
pub data Lent { target: List<u8>, source: List<u8>?, page: List<u8>? }

// Rule 10: `edit_buffer` lends just what `buffer` and `bytes` would, whatever has been drawn
// meanwhile. But it never lends the target as one of the others.
pub fn look_while_writing(
  edit region: Region,
  target: Span,
  source: Span,
  page: Handle,
  picture: [u8],
) -> Lent? {
  proved require region.holds(target) and region.holds(source)

  spec before = old region

  claim (result is not none) == before.is_clear(target)
  claim if result is some(lent) {
    before.buffer(target) is some(bytes) and lent.target == bytes
  }

  claim if result is some(lent) {
    if source.start != target.start and before.buffer(source) is some(bytes) {
      lent.source is some(seen) and seen == bytes
    } else {
      lent.source is none
    }
  }

  claim if result is some(lent) {
    if before.bytes(page) is some(bytes) {
      lent.page is some(seen) and seen == bytes
    } else {
      lent.page is none
    }
  }

  claim never panics

  region.edit_buffer(target, (edit frame, others) => {
    first_seen = copy frame
    if frame.size == picture.size { frame.copy_from(picture) }
    Lent { target: first_seen, source: copy others.buffer(source), page: copy others.bytes(page) }
  })
}

// Rules 1 and 10: Writing to a buffer while reading any others changes no page and no other buffer.
// Nothing is copied, in the region or on the heap.
pub fn write_while_reading(
  edit region: Region,
  target: Span,
  sources: [Span],
  pages: [Handle],
  picture: [u8],
) {
  proved require region.holds(target) and every source in sources { region.holds(source) }

  spec before = old region

  claim has_written_buffer(before, region, target, picture)
  claim never panics
  claim never allocates
  claim Memory.copy_page never called and Memory.swap_pages never called
  claim Memory.wipe never called

  proof buffer_is_contents(region, target)
  _ = region.edit_buffer(target, (edit frame, others) => {
    for source in sources { _ = others.buffer(source) }
    for page in pages { _ = others.bytes(page) }
    if frame.size == picture.size { frame.copy_from(picture) }
  })

  prove every at: Int {
    target.start <= at < target.start + target.pages or region.contents(at) == before.contents(at)
  }
}

// Rule 8: Whatever is drawn on a protected span, no trace of it is left anywhere after the release.
// Every position is either all zeros, or has what it had before the drawing.
pub fn draw_and_release(edit region: Region, take span: Span, picture: [u8]) {
  proved require region.holds(span)
  proved require every at in span.start..span.start + span.pages { region.is_protected(at) }

  spec before = old region

  claim every at: Int {
    region.is_blank(at) or region.contents(at) == before.contents(at)
  }

  // If it had a buffer, all of that is zeros, including anything that was drawn on it earlier.
  claim if before.is_clear(span) {
    every at in span.start..span.start + span.pages { region.is_blank(at) }
  }

  write_buffer(edit region, span, picture)
  region.release(span)
}

// Rule 8: Whichever region a protected span is used with, a drawing lands only on positions that
// are protected there and have no page. Only `release` opens those again, and it wipes them.
pub fn draw_in_any_region(
  edit maker: Region,
  edit region: Region,
  pages: Count,
  alignment: Count,
  picture: [u8],
  reads_others: Bool,
) {
  claim every at: Int {
    region.contents(at) == (old region).contents(at) or region.will_wipe(at)
  }

  span = maker.begin_clearing(pages, alignment, is_protected: true)
  if reads_others {
    _ = region.edit_buffer(span, (edit bytes, _) => bytes.copy_from(picture))
  } else if edit region.buffer(span) is some(bytes) {
    bytes.copy_from(picture)
  }

  maker.release(span)
}
