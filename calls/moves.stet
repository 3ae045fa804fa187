// Moves pages for the other calls. Nothing here is public.

part of video_reserve

fn Region.vacancy(self) -> Size {
  @occupancy.vacancy()
    else panic("a position is free for each available page and each borrower in a span")
}

fn Region.move_out_of_reserve(edit self, from: Size) fails Refusal {
  proved require @occupancy.cell(from) == :loose and @layout.reserves(from)

  claim fails == not (old self).can_make_ordinary_room()
  claim if fails { identical(self, old self) }
  claim if succeeds {
    (old @table).owner(from) is some(handle)
      and @place(handle) is some(at)
      and not @layout.reserves(at)
  }

  claim @has_same_pages(old self) and @table.size == old @table.size
  claim Memory.copy_page.calls.size <= 2 and Memory.swap_pages.calls.size <= 1
  claim Memory.copy_page never called or Memory.swap_pages never called
  claim never panics

  to = @occupancy.ordinary_position() else fail :no_ordinary_page
  if @occupancy.is_free(to) {
    @move(from, to)
  } else if @occupancy.vacancy() is some(vacancy) {
    @move(to, vacancy)
    @move(from, to)
  } else {
    // A free page is kept for each borrower in a closed span, so this one isn't in such a span.
    @exchange(from, to)
  }
}

// Moves a loose page to a free position.
fn Region.move(edit self, from: Size, to: Size) {
  proved require @occupancy.cell(from) == :loose and @occupancy.is_open(to)

  claim @table.is_exchange_of(old @table, from, to) and @has_same_pages(old self)
  claim every at: Int {
    @occupancy.cell(at) == (old @occupancy).cell(swapped(at, from, to))
  }

  claim @occupancy.fixed == old @occupancy.fixed
  claim every start: Int {
    every end: Int {
      @occupancy.loose.count(start, end)
        == (old @occupancy).loose.count(start, end)
          - Int(start <= from < end)
          + Int(start <= to < end)
    }
  }

  claim never panics

  @occupancy.occupy(to)
  @occupancy.vacate(from)
  @table.move(from, to)
  @memory.copy_page(from, to)
}

// Makes two loose pages change places, which needs no free position.
fn Region.exchange(edit self, a: Size, b: Size) {
  proved require a != b and @occupancy.cell(a) == :loose and @occupancy.cell(b) == :loose
  proved require not @occupancy.is_closed(a) and not @occupancy.is_closed(b)

  claim @table.is_exchange_of(old @table, a, b) and @has_same_pages(old self)
  claim never panics

  @table.exchange(a, b)
  @memory.swap_pages(a, b)
}
