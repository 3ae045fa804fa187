// Holds pages where they are, for a short job or a long one.

part of video_reserve

// Pins a page where it is, for a short job such as one transfer to a device. But new pins mustn't
// keep a span from clearing, so a borrower in a span that's held is moved out first, into the room
// that's kept for it. That's refused while the borrower is pinned.
pub fn Region.pin(edit self, handle: Handle) -> Pin fails Refusal {
  spec before = old self
  spec was_in_span = before.place(handle) is some(at) and before.is_closed(at)

  claim if not before.has(handle) {
    fails :already_freed
  } else if was_in_span and before.pins(handle) > 0 {
    fails :pinned
  } else {
    succeeds
  }

  claim if succeeds { @has_granted(before, handle, result) }

  // It moves and copies only a page that has to leave a span.
  claim every other: Handle {
    (was_in_span and other == handle) or @place(other) == before.place(other)
  }

  claim Memory.copy_page.calls.size <= Int(was_in_span)
  claim Memory.swap_pages never called
  claim never panics except [one_more_pin]
  claim never allocates

  page = @table.get(handle) else fail :already_freed
  if @occupancy.is_in_span(page.position) {
    if page.pins > 0 { fail :pinned }
    @move(page.position, @vacancy())
  }

  @pin_in_place(handle)
}

// Pins a page outside the reserve, for as long as you like. A borrower is moved out first, which
// may send one other movable page into the reserve. That's refused while the borrower is pinned.
pub fn Region.pin_long_term(edit self, handle: Handle) -> Pin fails Refusal {
  claim if succeeds {
    @has_granted(old self, handle, result) and not @layout.reserves(result.position)
  }

  claim succeeds
    == ((old self).place(handle) is some(at)
      and (not @layout.reserves(at)
        or ((old self).pins(handle) == 0 and (old self).can_make_ordinary_room())))

  // It makes two copies at most, or else one swap.
  claim Memory.copy_page.calls.size <= 2 and Memory.swap_pages.calls.size <= 1
  claim Memory.copy_page never called or Memory.swap_pages never called
  claim never panics except [one_more_pin]
  claim never allocates

  page = @table.get(handle) else fail :already_freed
  if @layout.is_reserved(page.position) {
    if page.pins > 0 { fail :pinned }
    @move_out_of_reserve(page.position)
  }

  @pin_in_place(handle)
}

// Ends a pin of either kind. The page may move again once its last pin has ended.
pub fn Region.unpin(edit self, take pin: Pin) {
  // It panics unless the page is pinned just where the pin says.
  claim (old self).is_pinned_as(pin)

  claim @has(pin.page) and @pins(pin.page) == (old self).pins(pin.page) - 1
  claim @has_same_others(old self, pin.page) and @available() == (old self).available()
  claim if (old self).is_pinned_as(pin) { foreign_pin never called }
  claim never panics except [foreign_pin]
  claim never allocates

  Pin { page: handle, position } = take pin
  page = @table.get(handle) else foreign_pin()
  if page.pins == 0 or page.position != position { foreign_pin() }
  @table.set_pins(handle, page.pins - 1)
  if page.pins == 1 and page.kind == :movable { @occupancy.loosen(page.position) }
}

fn Region.pin_in_place(edit self, handle: Handle) -> Pin {
  proved require @place(handle) is some(at) and not @is_closed(at)

  claim @has_granted(old self, handle, result)
  claim every other: Handle { @place(other) == (old self).place(other) }
  claim never panics except [one_more_pin]

  page = @table.get(handle) else panic("the caller has found the page")
  if page.pins == 0 and page.kind == :movable { @occupancy.fix(page.position) }
  @table.set_pins(handle, one_more_pin(page.pins))
  Pin { page: handle, position: page.position }
}

// This panics only if one page has 2^56 pins.
fn one_more_pin(pins: Size) -> Size { pins + 1 }

fn foreign_pin() -> never { panic("the pin is from another region") }
