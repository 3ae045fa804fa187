// How a region's records agree with each other, and the lemmas about them.

part of video_reserve

// A position is empty, loose or fixed just as the page table says.
spec fn records_agree(table: PageTable, occupancy: Occupancy) -> Bool {
  every at: Int {
    match table.owner(at) {
      none => occupancy.cell(at) == :empty
      some(handle) => table.page(handle) is some(page)
        and occupancy.cell(at)
          == if page.pins > 0 or page.kind == :unmovable { :fixed } else { :loose }
    }
  }
}
