// Using a pin or a span with another region is the caller's mistake. A region can't notice one that
// matches its own in every field, but it has to panic at any other.
import sim
import tasks
import video_reserve { Region, Span }
import ./helpers { small_region }

fn ends_in_panic<E: Copy>(calls: concurrent fn() fails E) -> Bool fails E {
  sim.allow_panics(1)
  tasks.isolated(() => calls()) catch tasks.StopReport(_) { return true }
  false
}

// Returns a region that holds positions 4..8, and another region's span of the given positions.
fn mix_up(start: Size, pages: Size) -> (Region, Span) {
  var region = small_region(4, 4), other = small_region(start, pages)
  _ = region.begin_clearing(4)
  span = other.begin_clearing(pages)
  (region, span)
}

test "another region's span isn't taken for one that it only overlaps" {
  (start, pages) = each((4, 1), (4, 5), (6, 2), (5, 4), (0, 4))
  call = each("release", "buffer", "step")
  expect ends_in_panic(() => {
    var (region, span) = mix_up(start, pages)
    match call {
      "release" => region.release(span)
      "buffer" => _ = region.buffer(span)
      else => _ = region.step(span, 1)
    }
  })
}

test "another region's pin doesn't end the pin of a page at another position" {
  expect ends_in_panic(() => {
    var region = small_region(1, 1), other = small_region(0, 2)
    page = region.allocate_movable()
    _ = region.pin(page)
    others_page = other.allocate_movable()
    pin = other.pin(others_page)
    region.unpin(pin)
  })
}
