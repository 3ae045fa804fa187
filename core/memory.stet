// Holds a region's bytes, and does all that's done to them: it lends them, copies them and wipes
// them. Region's claims count or rule out the calls of each function here that does one of those,
// so a new one has to be named there too.

import ./zeroing { wipe_bytes }

// Being unique, it can't be copied whole.
pub unique type Memory { bytes: List<u8>, pub readonly page_size: Size, pub readonly pages: Size }
  claim @page_size >= 1 and @bytes.size == @pages * @page_size
  claim every method except [at] { @page_size == old @page_size and @pages == old @pages }

// The bytes of the page at a position.
pub spec fn Memory.page(self, position: Int) -> [u8] {
  opaque

  if 0 <= position and position * @page_size + @page_size <= @bytes.size {
    @bytes[position * @page_size..position * @page_size + @page_size]
  } else {
    []
  }
}

pub spec fn Memory.is_blank(self, position: Int) -> Bool {
  every byte in @page(position) { byte == 0 }
}

pub fn Memory.new(pages: Size, page_size: Size) -> Memory {
  proved require page_size >= 1 and pages * page_size <= 1 << 48

  claim result.pages == pages and result.page_size == page_size
  claim never panics

  Memory { bytes: List.filled(pages * page_size, u8(0)), page_size, pages }
}

// Returns the bytes of the positions from..to.
pub fn Memory.at(self, from: Size, to: Size) -> edit [u8] {
  (start, end) = @lent_range(from, to)
  @bytes[start..end]
}

// Calls `work` with the bytes of the positions from..to, and with all of the others to read. It's
// inline, as `Region.edit_buffer` is, so that a guard in a user's closure can be proved from what's
// known where the closure is written.
pub inline fn Memory.edit_at<R: Any + Owned, E>(
  edit self,
  from: Size,
  to: Size,
  work: fn(edit [u8], Surroundings) -> R fails E,
) -> R fails E {
  (start, end) = @lent_range(from, to)
  page_size = @page_size
  @bytes.edit_split(start, (below, edit rest) => {
    rest.edit_split(end - start, (edit middle, above) => {
      work(edit middle, Surroundings { below, above, from, to, page_size })
    })
  })
}

// The bytes on either side of the positions from..to.
pub type Surroundings { below: [u8], above: [u8], from: Size, to: Size, page_size: Size }

// Returns the bytes of the positions from..to, or none unless all of them are on one side.
pub fn Surroundings.at(self, from: Size, to: Size) -> [u8]? {
  if to <= @from {
    @below[from * @page_size..to * @page_size]
  } else if from >= @to {
    @above[(from - @to) * @page_size..(to - @to) * @page_size]
  } else {
    none
  }
}

// Returns the offsets of the bytes of the positions from..to. A claim can't name a place function,
// so Region's claims name this to rule out a call of `at` or `edit_at`.
//
// Those two are compiled into a user's program, which doesn't have the claims that keep each page
// and span inside the region. So the range is guarded here, by taking its bytes, and that proves
// their guards in any program. This guard never fails: proved.stet claims of each way to lend bytes
// that it can't panic.
fn Memory.lent_range(self, from: Size, to: Size) -> (Size, Size) {
  claim result.0 == from * @page_size and result.1 == to * @page_size
  claim result.0 <= result.1 <= @bytes.size

  start = from * @page_size
  lent = @bytes[start..to * @page_size]
  (start, start + lent.size)
}

pub fn Memory.copy_page(edit self, from: Size, to: Size) {
  proved require from < @pages and to < @pages

  claim every position: Int {
    @page(position) == (old self).page(if position == to { from } else { position })
  }

  claim never panics

  @bytes.copy_items(from * @page_size, to * @page_size, @page_size)
}

// Makes two pages change places, which needs no third one.
pub fn Memory.swap_pages(edit self, a: Size, b: Size) {
  proved require a < @pages and b < @pages and a != b

  claim every position: Int {
    @page(position)
      == (old self).page(if position == a { b } else if position == b { a } else { position })
  }

  claim never panics

  page_size = @page_size
  low = min(a, b) * page_size
  high = max(a, b) * page_size
  @bytes.edit_split(high, (edit before, edit after) => {
    swap_bytes(edit before[low..low + page_size], edit after[..page_size])
  })
}

fn swap_bytes(edit a: [u8], edit b: [u8]) {
  require a.size == b.size

  claim a == old b and b == old a

  for at in 0..a.size { swap(edit a[at], edit b[at]) }
}

// Leaves the positions from..to all zeros, and takes no memory from the system to do it.
pub fn Memory.wipe(edit self, from: Size, to: Size) {
  proved require from <= to <= @pages

  claim every position: Int {
    if from <= position < to {
      @is_blank(position)
    } else {
      @page(position) == (old self).page(position)
    }
  }

  claim never panics

  wipe_bytes(edit @bytes[from * @page_size..to * @page_size])
}
