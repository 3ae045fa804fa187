// Using a pin or a span with another region is the caller's mistake. A region can't notice one that
// matches its own in every field, but it has to panic at any other. Each test has a panic of its
// own for a mix-up that isn't noticed, since giving back what it holds could then cause the
// expected one.
import video_reserve { Region, Span }
import ./helpers { granted, panic_of, read_page, small_region }

type Call = release | buffer | step | step_all | write | read

// Gives another region's span to one of the calls that take a span.
fn mix_up(edit region: Region, own: Span, take span: Span, call: Call) -> never {
  match call {
    :release => region.release(span)
    :buffer => _ = region.buffer(span)
    :step => _ = region.step(span, 1)
    :write => _ = region.edit_buffer(span, (_, _) => panic("the bytes were lent"))
    :read => _ = region.edit_buffer(own, (_, others) => others.buffer(span) is none)
    :step_all => {
      spans: List<Span> = [span]
      _ = region.step_all(spans, each(0, 1))
      panic("it wasn't noticed")
    }
  }

  panic("it wasn't noticed")
}

test "another region's span isn't taken for one that it only overlaps" {
  (start, pages) = each((4, 1), (4, 5), (6, 2), (5, 4), (0, 4))
  call = each(Call.all)
  message = panic_of(() => {
    var region = small_region(4, 4), other = small_region(start, pages)
    own = region.begin_clearing(4)
    mix_up(edit region, own, other.begin_clearing(pages), call)
  })

  expect message == "the span is from another region"
}

test "another region's span isn't taken for one whose protection differs" {
  is_protected = each(true, false)
  call = each(Call.all)
  message = panic_of(() => {
    var region = small_region(0, 1), other = small_region(0, 1)
    own = region.begin_clearing(1, is_protected: is_protected)
    mix_up(edit region, own, other.begin_clearing(1, is_protected: not is_protected), call)
  })

  expect message == "the span is from another region"
}

test "a protected span doesn't get the buffer of another region's unprotected one" {
  message = panic_of(() => {
    var a = small_region(0, 1), b = small_region(0, 1)
    film = a.begin_clearing(1, is_protected: true)
    _own = b.begin_clearing(1)
    if edit b.buffer(film) is some(frame) { frame.fill(7) }
    panic("it wasn't noticed")
  })

  expect message == "the span is from another region"
}

test "another region's pin doesn't end the pin of a page at another position" {
  message = panic_of(() => {
    var region = small_region(1, 1), other = small_region(0, 2)
    page = region.allocate_movable()
    _own = region.pin(page)
    others_page = other.allocate_movable()
    pin = other.pin(others_page)
    region.unpin(pin)
    panic("it wasn't noticed")
  })

  expect message == "the pin is from another region"
}

test "a mix-up that isn't noticed still wipes a protected buffer" {
  var a = small_region(0, 1), b = small_region(0, 1)
  of_a = a.begin_clearing(1, is_protected: true)
  of_b = granted(() => b.begin_clearing(1, is_protected: true))
  edit frame = b.buffer(of_a) else panic("the spans match in everything")
  frame.fill(7)
  if each(true, false) {
    a.release(of_a)
    b.release(of_b)
  } else {
    a.release(of_b)
    b.release(of_a)
  }

  page_of_a = a.allocate_movable()
  page_of_b = b.allocate_movable()
  expect read_page(a, page_of_a) == [0, 0, 0, 0] and read_page(b, page_of_b) == [0, 0, 0, 0]
}
