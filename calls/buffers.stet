// Lends out the bytes of spans that are clear.

part of video_reserve

// Returns the span's own bytes, to read or change in place, or none while it still has a borrower.
// They start as whatever was there before.
pub fn Region.buffer(self, span: Span) -> edit [u8]? {
  (from, to) = try span.buffer_positions(@occupancy)
  @memory.at(from, to)
}

// Calls `work` with the span's own bytes to change, and with the region's other buffers and pages
// to read. It returns what `work` does, or none, without calling it, while the span has a borrower.
//
// It's inline so that the prover sees `work` together with the code around the call. Otherwise
// proved.stet couldn't show that `others` doesn't panic there, and your closure would keep guards.
pub inline fn Region.edit_buffer<R: Any + Owned, E>(
  edit self,
  span: Span,
  work: fn(edit [u8], Others) -> R fails E,
) -> R? fails E {
  (from, to) = try span.buffer_positions(@occupancy)
  some(@memory.edit_at(from, to, (edit bytes, around) => {
    work(edit bytes, Others { memory: around, table: @table, occupancy: @occupancy })
  }))
}

// What can be read of a region while `edit_buffer` lends one of its buffers.
pub type Others { memory: Surroundings, table: read PageTable, occupancy: read Occupancy }

// Returns the span's own bytes, or none if it still has a borrower or is the one being written.
pub fn Others.buffer(self, span: Span) -> [u8]? {
  from self

  (from, to) = try span.buffer_positions(@occupancy)
  @memory.at(from, to)
}

// Returns the page's own bytes, or none if it has been freed.
pub fn Others.bytes(self, handle: Handle) -> [u8]? {
  position = Int((try @table.get(handle)).position)
  @memory.at(position, position + 1)
}

// Returns the positions from..to of a span's buffer. It has one once its last borrower has left.
fn Span.buffer_positions(self, occupancy: Occupancy) -> (Size, Size)? {
  spec end = @start + @pages

  claim occupancy.has_span(@start, end)
  claim (result is not none) == (occupancy.pages_in(@start, end) == 0)
  claim if result is some((from, to)) { from == @start and to == end }

  closed = @record(occupancy)
  if closed.borrowers > 0 { return none }
  (closed.start, closed.end())
}
