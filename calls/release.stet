// Gives a span back, and wipes it if it's protected.

part of video_reserve

// Lends a span out again, whether playback has ended or was called off before the span was clear.
// If it's protected, all that it gives back is zeros. Any borrowers still in it keep their bytes.
pub fn Region.release(edit self, take span: Span) {
  claim (old self).has_closed(self, span) and @available() == (old self).available() + span.pages
  claim if (old self).holds(span) { occupancy.foreign_span never called }
  claim @has_same_pages(old self)

  // It wipes just what a protected span gives back, and that span's protection ends.
  claim @has_wiped(old self, span.start, span.start + span.pages)
  claim every at: Int {
    @is_protected(at)
      == ((old self).is_protected(at) and not span.start <= at < span.start + span.pages)
  }

  claim never panics except [occupancy.foreign_span]
  claim never allocates

  Span { start, pages, is_protected } = take span
  @occupancy.reopen(start, pages, is_protected)
  if is_protected {
    wipe_free_positions(edit @memory, @occupancy, start, start + pages)
  }
}

fn wipe_free_positions(edit memory: Memory, occupancy: Occupancy, from: Size, to: Size) {
  proved require from <= to <= memory.pages and memory.pages == occupancy.layout.pages
  proved require every at in from..to { not occupancy.is_closed(at) }

  claim memory.pages == old memory.pages and memory.page_size == old memory.page_size
  claim every at: Int {
    if from <= at < to and occupancy.is_open(at) {
      memory.is_blank(at)
    } else {
      memory.page(at) == (old memory).page(at)
    }
  }

  claim never panics

  var done = from
  while occupancy.first_free_stretch(done, to) is some((start, end)) {
    invariant from <= done <= to and memory.pages == old memory.pages

    // The free positions so far are zeros, and nothing else has changed.
    invariant every at: Int {
      if from <= at < done and occupancy.is_open(at) {
        memory.is_blank(at)
      } else {
        memory.page(at) == (old memory).page(at)
      }
    }

    decreases to - done

    memory.wipe(start, end)
    done = end
  }
}
