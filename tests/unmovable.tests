import ./helpers { expect_intact, fill, read_page, small_region, two_byte_region, write }

test "an unmovable page is refused while only the reserve has room" {
  var region = small_region(2, 5)
  first = region.allocate_unmovable()
  second = region.allocate_unmovable()
  expect region.position(first) == 0 and region.position(second) == 1
  expect region.allocate_unmovable() fails :no_ordinary_page
  expect region.available() == 5

  region.free(first)
  third = region.allocate_unmovable()
  expect region.position(third) == 0
}

test "a movable page goes into the reserve to make room for an unmovable one" {
  var region = small_region(2, 2)
  pages = fill(edit region)
  expect region.allocate_unmovable() fails :short_of(1)

  region.free(pages[2])
  unmovable = region.allocate_unmovable()
  expect region.position(unmovable) == 0
  expect region.position(pages[0]) == 2
  expect_intact(region, pages, [0])
}

test "an unmovable page starts with the bytes that a movable one left behind" {
  var region = two_byte_region(2, 1, 1)
  movable = region.allocate_movable()
  expect region.position(movable) == 0
  write(edit region, movable, [42, 42])

  unmovable = region.allocate_unmovable()
  expect region.position(unmovable) == 0 and read_page(region, unmovable) == [42, 42]
  expect region.position(movable) == 1 and read_page(region, movable) == [42, 42]
}

test "the caller isn't told to free a page when that wouldn't help" {
  var region = small_region(1, 1)
  _ = region.allocate_unmovable()
  _ = region.allocate_movable()
  expect region.allocate_unmovable() fails :no_ordinary_page
}
