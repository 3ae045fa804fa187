// Says where each handle's page is now, and whose page is at each position.

// Refers to a page wherever it moves. No two pages of one table ever get the same serial, so a
// freed page's handle finds nothing, even after its slot has been used again.
pub type Handle { slot: u32, serial: Int }

pub Handle is Equal

pub Handle is Shown {
  fn text(self) -> Text { "handle {@serial}" }
}

pub type Kind = movable | unmovable

pub type Page {
  serial: Int,
  pub readonly position: u32,
  pub readonly kind: Kind,
  pub pins: Size = 0,
}

// Serials start at 1, so no handle matches a vacant slot.
const vacant = Page { serial: 0, position: 0, kind: :movable }

// Every list has its full size from the start, so that no later call needs the heap. The slots in
// use are counted by `size`, and the vacant ones are `vacant_slots[size..]`.
pub type PageTable {
  slots: List<Page>,
  vacant_slots: List<u32>,
  slot_at: List<u32>,
  last_serial: Int = 0,
  pub readonly size: Size = 0,
}

pub const max_pages = 1 << 32

pub fn PageTable.new(positions: Size) -> PageTable {
  require positions <= max_pages

  PageTable {
    slots: List.filled(positions, vacant),
    vacant_slots: List.filled_by(positions, slot => u32(slot)),
    slot_at: List.filled(positions, u32(0)),
  }
}

pub fn PageTable.get(self, handle: Handle) -> edit Page? {
  edit page = try @slots.get(handle.slot)
  if page.serial == handle.serial { page } else { none }
}

// Returns the handle of the page at a position that has one.
pub fn PageTable.handle_at(self, position: Size) -> Handle {
  slot = @slot_at[position]
  Handle { slot, serial: @slots[slot].serial }
}

// Records a new page at a position that has none.
pub fn PageTable.insert(edit self, position: Size, kind: Kind) -> Handle {
  slot = @vacant_slots[@size]
  @size += 1
  @last_serial += 1
  @slots[slot] = Page { serial: @last_serial, position: u32(position), kind }
  @slot_at[position] = slot
  Handle { slot, serial: @last_serial }
}

// Forgets the page at a position that has one.
pub fn PageTable.remove(edit self, position: Size) {
  slot = @slot_at[position]
  @slots[slot] = vacant
  @size -= 1
  @vacant_slots[@size] = slot
}

// Records that the page at `from` is now at `to`, which had none.
pub fn PageTable.move(edit self, from: Size, to: Size) {
  slot = @slot_at[from]
  @slots[slot].position = u32(to)
  @slot_at[to] = slot
}

// Records that the pages at two positions have changed places.
pub fn PageTable.exchange(edit self, a: Size, b: Size) {
  @slot_at.swap(a, b)
  @slots[@slot_at[a]].position = u32(a)
  @slots[@slot_at[b]].position = u32(b)
}
