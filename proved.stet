// The rules of NOTES.md, proved of the calls that a user makes. This file has no "pub module" line,
// so users can't import it.
import ./video_reserve { Handle, Region, Span }

// `bytes` finds just the pages that the region has, and returns what's at a page's position.
pub proof fn bytes_are_contents(region: Region, page: Handle) {
  claim (region.bytes(page) is not none) == region.has(page)
  claim if region.place(page) is some(at) {
    region.bytes(page) is some(bytes)
      and bytes == region.contents(at)
      and bytes.size == region.layout.page_size
  }
}

// `buffer` is withheld just while some page is in the span, and is then the span's positions in
// order.
pub proof fn buffer_is_contents(region: Region, span: Span) {
  require region.holds(span)

  spec size = region.layout.page_size

  claim (region.buffer(span) is not none) == region.is_clear(span)
  claim if region.buffer(span) is some(bytes) {
    bytes.size == span.pages * size and every k in 0..span.pages {
      bytes[k * size..k * size + size] == region.contents(span.start + k)
    }
  }
}

// No memory has two owners: two pages are never at one position, and two spans never overlap.
pub proof fn owners_are_apart(region: Region, a: Handle, b: Handle, first: Span, second: Span) {
  claim if region.position(a) is some(at) {
    at < region.layout.pages and (a == b or region.position(b) != at)
  }

  claim if region.holds(first) and region.holds(second) {
    first.start + first.pages <= second.start
      or second.start + second.pages <= first.start
      or (first.start == second.start and first.pages == second.pages)
  }
}

// Writing to a page changes no other page, and no buffer.
pub fn write_page(edit region: Region, page: Handle, contents: [u8]) {
  require contents.size == region.layout.page_size

  spec before = old region

  claim if before.has(page) { region.bytes(page) is some(bytes) and bytes == contents }
  claim every other: Handle { other == page or region.has_same_bytes(before, other) }
  claim every span: Span {
    if before.holds(span) and before.is_clear(span) { region.has_same_buffer(before, span) }
  }

  claim region.has_same_records(before)
  claim never panics

  if edit region.bytes(page) is some(bytes) { bytes.copy_from(contents) }
}

// Writing to a buffer changes no page, and no other buffer.
pub fn write_buffer(edit region: Region, span: Span, contents: [u8]) {
  require contents.size == span.pages * region.layout.page_size
  proved require region.holds(span)

  spec before = old region

  claim if before.is_clear(span) { region.buffer(span) is some(bytes) and bytes == contents }
  claim every page: Handle { region.has_same_bytes(before, page) }
  claim every other: Span {
    if before.holds(other) and other.start != span.start { region.has_same_buffer(before, other) }
  }

  claim region.has_same_records(before)
  claim never panics

  proof buffer_is_contents(region, span)
  if edit region.buffer(span) is some(bytes) { bytes.copy_from(contents) }
}
