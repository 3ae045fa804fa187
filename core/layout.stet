import ./page_table { max_pages }

// The shape of a region. A page's position is its number, counted from the start of the region.
// The pages outside the reserve, which may lie on both sides of it, are called ordinary.
pub data Layout {
  page_size: Int = 4096,  // This is in bytes, and the other fields are in pages.
  pages: Int,
  reserve_start: Int,
  reserve_pages: Int,
}

pub type BadLayout = page_size_below_one | negative_count | too_large | reserve_outside_region

pub BadLayout is Shown {
  fn text(self) -> Text {
    match self {
      :page_size_below_one => "a page needs at least one byte"
      :negative_count => "a number of pages can't be negative"
      :too_large => "a region has at most 2^32 pages, and a region or a page at most 2^48 bytes"
      :reserve_outside_region => "the reserve has to lie inside the region"
    }
  }
}

// No list can be longer than this.
const max_bytes = 1 << 48

pub spec fn Layout.is_valid(self) -> Bool {
  1 <= @page_size <= 1 << 48
    and 0 <= @pages <= 1 << 32
    and @pages * @page_size <= 1 << 48
    and @reserve_start >= 0
    and @reserve_pages >= 0
    and @reserve_start + @reserve_pages <= @pages
}

// The claims use this, and the code uses is_reserved, so that one slip can't change both.
pub spec fn Layout.reserves(self, position: Int) -> Bool {
  0 <= position - @reserve_start < @reserve_pages
}

pub fn Layout.problem(self) -> BadLayout? {
  claim (result is none) == @is_valid()
  claim never panics

  if @page_size < 1 {
    :page_size_below_one
  } else if @pages < 0 or @reserve_pages < 0 {
    :negative_count
  } else if @pages > max_pages or @page_size > max_bytes or @pages > max_bytes / @page_size {
    :too_large
  } else if not 0 <= @reserve_start <= @pages - @reserve_pages {
    :reserve_outside_region
  } else {
    none
  }
}

pub fn Layout.reserve_end(self) -> Int { @reserve_start + @reserve_pages }

pub fn Layout.is_reserved(self, position: Int) -> Bool {
  @reserve_start <= position < @reserve_end()
}
