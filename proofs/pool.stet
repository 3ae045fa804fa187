// Puts what pool_search.stet claims of a pool into the words of rules.stet.

part of video_reserve

proof fn pool_counts_agree(region: Region, starts: [Int], pages: Int, alignment: Count) {
  require region.has_place_for_pool(starts, pages, alignment)

  spec fixed = pool_search.members_in(region.occupancy.fixed, pages, starts)
  spec loose = pool_search.members_in(region.occupancy.loose, pages, starts)

  claim starts.sum(at => region.pinned_in(at, at + pages)) == fixed
  claim starts.sum(at => region.pages_in(at, at + pages)) == fixed + loose

  prove every at in starts {
    region.pinned_in(at, at + pages) == region.occupancy.fixed.count(at, at + pages)
      and region.pages_in(at, at + pages) == region.occupancy.pages_in(at, at + pages)
  } by {
    counts_agree(region, at, at + pages)
  }
}

proof fn best_pool_is_preferred(
  region: Region,
  starts: [Int],
  pages: Int,
  alignment: Count,
  most: Int,
) {
  require pool_search.is_pool(region.occupancy, pages, alignment, starts)
  require every other: List<Int> {
    if other.size <= most and pool_search.is_pool(region.occupancy, pages, alignment, other) {
      other.size < starts.size or pool_search.beats(region.occupancy, pages, starts, other)
    }
  }

  claim region.has_place_for_pool(starts, pages, alignment)
    and region.has_place_for_pool(starts, pages, 1)
  claim every other: List<Int> {
    if other.size <= most and region.has_place_for_pool(other, pages, alignment) {
      other.size < starts.size or region.prefers_pool(starts, other, pages)
    }
  } by {
    pool_counts_agree(region, starts, pages, alignment)
    pool_counts_agree(region, other, pages, alignment)
  }
}

proof fn fewest_have_a_place(
  region: Region,
  starts: [Int],
  pages: Int,
  alignment: Count,
  fewest: Int,
) {
  require region.has_place_for_pool(starts, pages, alignment),
    pages >= 1,
    1 <= fewest <= starts.size <= 64

  claim pages <= region.layout.pages
  claim any other: List<Int> {
    other.size == fewest and region.has_place_for_pool(other, pages, alignment)
  }

  prove region.has_place_for(starts[0], pages, alignment)
  prove region.has_place_for_pool(starts[..fewest], pages, alignment)
}
