// Says where each handle's page is now, and whose page is at each position.

// Refers to a page wherever it moves. No two pages of one table ever get the same serial, so a
// freed page's handle finds nothing, even after its slot has been used again.
pub type Handle { slot: u32, serial: Int }
  claim @serial >= 1

pub Handle is Equal

pub Handle is Shown {
  fn text(self) -> Text { "handle {@serial}" }
}

pub type Kind = movable | unmovable

pub data Page { position: u32, kind: Kind, pins: Size = 0 }

type Slot { serial: Int, page: Page }

// Serials start at 1, so no handle matches a vacant slot.
const vacant = Slot { serial: 0, page: Page { position: 0, kind: :movable } }

// Every list has its full size from the start, so that no later call needs the heap. The slots in
// use are counted by `size`, and the vacant ones are `vacant_slots[size..]`.
pub type PageTable {
  slots: List<Slot>,
  vacant_slots: List<u32>,
  slot_at: List<u32>,
  last_serial: Int = 0,
  pub readonly size: Size = 0,
}
  claim @size <= @slots.size <= max_pages
  claim @slots.size == @vacant_slots.size == @slot_at.size
  claim @last_serial >= 0
  claim are_linked(@slots, @slot_at, @last_serial)
  claim are_vacant(@slots, @vacant_slots, @size)
  claim every method {
    @positions() == (old self).positions() and @last_serial >= old @last_serial
  }

spec fn are_linked(slots: [Slot], slot_at: [u32], last_serial: Int) -> Bool {
  opaque

  (every index in slot_at { index < slots.size }) and every index, slot in slots {
    0 <= slot.serial <= last_serial
      and (slot.serial == 0
        or (slot.page.position < slot_at.size and slot_at[slot.page.position] == index))
  }
}

spec fn are_vacant(slots: [Slot], vacant_slots: [u32], from: Size) -> Bool {
  opaque

  every i in from..vacant_slots.size {
    vacant_slots[i] < slots.size
      and slots[vacant_slots[i]].serial == 0
      and every j in from..i { vacant_slots[j] != vacant_slots[i] }
  }
}

pub spec fn PageTable.positions(self) -> Int { @slots.size }

// The page that a handle refers to.
pub spec fn PageTable.page(self, handle: Handle) -> Page? {
  opaque

  if handle.slot < @slots.size and @slots[handle.slot].serial == handle.serial {
    @slots[handle.slot].page
  } else {
    none
  }
}

// The handle of the page at a position.
pub spec fn PageTable.owner(self, position: Int) -> Handle? {
  opaque

  if not 0 <= position < @slot_at.size or @slot_at[position] >= @slots.size { return none }
  slot = @slots[@slot_at[position]]
  if slot.serial >= 1 and slot.page.position == position {
    Handle { slot: @slot_at[position], serial: slot.serial }
  } else {
    none
  }
}

// Whether a handle is too old for any new page to get it.
pub spec fn PageTable.has_issued(self, handle: Handle) -> Bool { handle.serial <= @last_serial }

pub proof fn page_has_owner(table: PageTable, handle: Handle) {
  about table.page(handle)

  claim if table.page(handle) is some(page) {
    page.position < table.positions()
      and table.owner(page.position) == handle
      and table.has_issued(handle)
  }
}

pub proof fn owner_has_page(table: PageTable, position: Int) {
  about table.owner(position)

  claim if table.owner(position) is some(handle) {
    table.page(handle) is some(page) and page.position == position
  }
}

pub const max_pages = 1 << 32

pub fn PageTable.new(positions: Size) -> PageTable {
  require positions <= max_pages

  claim result.size == 0 and result.positions() == positions
  claim every handle: Handle { result.page(handle) is none }
  claim every at: Int { result.owner(at) is none }

  PageTable {
    slots: List.filled(positions, vacant),
    vacant_slots: List.filled_by(positions, slot => u32(slot)),
    slot_at: List.filled(positions, u32(0)),
  }
}

pub fn PageTable.get(self, handle: Handle) -> Page? {
  claim result == @page(handle)
  claim never panics

  slot = try @slots.get(handle.slot)
  if slot.serial == handle.serial { slot.page } else { none }
}

// Returns the handle of the page at a position.
pub fn PageTable.handle_at(self, position: Size) -> Handle {
  proved require @owner(position) is not none

  claim @owner(position) == result
  claim never panics

  slot = @slot_at[position]
  Handle { slot, serial: @slots[slot].serial }
}

// Records a new page, and returns a handle that no page has had before.
pub fn PageTable.insert(edit self, position: Size, kind: Kind) -> Handle {
  proved require position < @positions() and @owner(position) is none and @size < @positions()

  claim not (old self).has_issued(result) and @size == old @size + 1
  claim @page(result) is some(page)
    and page.position == position
    and page.kind == kind
    and page.pins == 0
  claim every other: Handle { other == result or @page(other) == (old self).page(other) }
  claim every at: Int {
    @owner(at) == if at == position { some(result) } else { (old self).owner(at) }
  }

  claim never panics except [next_serial]

  slot = @vacant_slots[@size]
  @size += 1
  @last_serial = next_serial(@last_serial)
  @slots[slot] = Slot { serial: @last_serial, page: Page { position: u32(position), kind } }
  @slot_at[position] = slot
  Handle { slot, serial: @last_serial }
}

// This panics after 2^63 pages, since starting again would bring old handles back to life.
fn next_serial(last: Int) -> Int { last + 1 }

// Forgets the page at a position.
pub fn PageTable.remove(edit self, position: Size) {
  proved require @owner(position) is not none and @size > 0

  claim @size == old @size - 1
  claim every handle: Handle {
    @page(handle)
      == if (old self).owner(position) == handle { none } else { (old self).page(handle) }
  }

  claim every at: Int {
    @owner(at) == if at == position { none } else { (old self).owner(at) }
  }

  claim never panics

  slot = @slot_at[position]
  @slots[slot] = vacant
  @size -= 1
  @vacant_slots[@size] = slot
}

pub fn PageTable.set_pins(edit self, handle: Handle, pins: Size) {
  proved require @page(handle) is not none

  claim @size == old @size
  claim (old self).page(handle) is some(page) and @page(handle) == Page { ..page, pins }
  claim every other: Handle { other == handle or @page(other) == (old self).page(other) }
  claim every at: Int { @owner(at) == (old self).owner(at) }
  claim never panics

  @slots[handle.slot].page.pins = pins
}

// Records that the page at `from` is now at `to`.
pub fn PageTable.move(edit self, from: Size, to: Size) {
  proved require @owner(from) is not none and to < @positions() and @owner(to) is none

  claim @is_exchange_of(old self, from, to)
  claim never panics

  slot = @slot_at[from]
  @slots[slot].page.position = u32(to)
  @slot_at[to] = slot
}

// Records that the pages at two positions have changed places.
pub fn PageTable.exchange(edit self, a: Size, b: Size) {
  proved require @owner(a) is not none and @owner(b) is not none

  claim @is_exchange_of(old self, a, b)
  claim never panics

  @slot_at.swap(a, b)
  @slots[@slot_at[a]].page.position = u32(a)
  @slots[@slot_at[b]].page.position = u32(b)
}

// Whether what was at each of two positions is now at the other, and nothing else has changed.
pub spec fn PageTable.is_exchange_of(self, before: PageTable, a: Int, b: Int) -> Bool {
  @size == before.size
    and (every at: Int { @owner(at) == before.owner(swapped(at, a, b)) })
    and every handle: Handle {
      match before.page(handle) {
        some(was) => @page(handle) is some(page)
          and page.position == swapped(was.position, a, b)
          and page.kind == was.kind
          and page.pins == was.pins
        none => @page(handle) is none
      }
    }
}

pub spec fn swapped(at: Int, a: Int, b: Int) -> Int {
  if at == a { b } else if at == b { a } else { at }
}
