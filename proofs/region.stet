// How a region's records agree with each other, and the lemmas about them.

part of video_reserve

// A position is empty, loose or fixed just as the page table says.
spec fn records_agree(table: PageTable, occupancy: Occupancy) -> Bool {
  every at: Int {
    match table.owner(at) {
      none => occupancy.cell(at) == :empty
      some(handle) => table.page(handle) is some(page)
        and occupancy.cell(at)
          == if page.pins > 0 or page.kind == :unmovable { :fixed } else { :loose }
    }
  }
}

// No page in the reserve is unmovable, so its fixed pages are the pinned ones.
proof fn counts_agree(region: Region, from: Int, to: Int) {
  decreases to - from

  spec layout = region.layout

  claim region.pages_in(from, to) == region.occupancy.pages_in(from, to)
  claim if layout.reserve_start <= from and to <= layout.reserve_start + layout.reserve_pages {
    region.pinned_in(from, to) == region.occupancy.fixed.count(from, to)
  }

  if from < to { counts_agree(region, from, to - 1) }
}
