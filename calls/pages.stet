// Allocates pages, finds them and frees them.

part of video_reserve

// Allocates a page that may borrow from the reserve, and that moves when it has to. Its bytes are
// whatever was there before.
pub fn Region.allocate_movable(edit self) -> Handle fails Refusal {
  claim fails == ((old self).available() == 0)
  claim if succeeds { @has_added(old self, result) and not @is_unmovable(result) }
  claim identical(@memory, old @memory)
  claim never panics except [page_table.next_serial]
  claim never allocates

  @check_room(1)
  position = @vacancy()
  @occupancy.occupy(position)
  @table.insert(position, :movable)
}

// Allocates a page outside the reserve, which stays where it is until it's freed. If all of those
// are in use, one movable page is copied into the reserve to make room. Its bytes are whatever was
// there before.
pub fn Region.allocate_unmovable(edit self) -> Handle fails Refusal {
  claim if succeeds {
    @position(result) is some(at) and not 0 <= at - @layout.reserve_start < @layout.reserve_pages
  }

  claim fails == ((old self).available() == 0 or not (old self).can_make_ordinary_room())
  claim if succeeds { @has_added(old self, result) and @is_unmovable(result) }
  claim Memory.copy_page.calls.size <= 1
  claim Memory.swap_pages never called
  claim never panics except [page_table.next_serial]
  claim never allocates

  position = @occupancy.ordinary_position() else fail :no_ordinary_page
  @check_room(1)
  if not @occupancy.is_free(position) { @move(position, @vacancy()) }
  @occupancy.occupy(position)
  @occupancy.fix(position)
  @table.insert(position, :unmovable)
}

pub fn Region.free(edit self, handle: Handle) fails Refusal {
  claim fails == (not (old self).has(handle) or (old self).pins(handle) > 0)
  claim if succeeds {
    @has_freed(handle) and @available() == (old self).available() + 1
  }

  claim @has_same_others(old self, handle)
  claim never panics
  claim never allocates

  page = @table.get(handle) else fail :already_freed
  if page.pins > 0 { fail :pinned }
  if page.kind == :unmovable { @occupancy.loosen(page.position) }
  @occupancy.vacate(page.position)
  @table.remove(page.position)
}

// Returns the page's own bytes, which `edit bytes = region.bytes(handle) else …` can change in
// place, or none if it has been freed.
pub fn Region.bytes(self, handle: Handle) -> edit [u8]? {
  position = try @position(handle)
  @memory.at(position, position + 1)
}

// Returns where the page is now, in pages from the start of the region, or none if it has been
// freed.
pub fn Region.position(self, handle: Handle) -> Size? {
  claim result == @place(handle)
  claim never panics
  claim never allocates

  Int((try @table.get(handle)).position)
}
