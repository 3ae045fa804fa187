// Tries every other placement, and every other way to spend a budget, knowing nothing of how the
// region decides.
import random { Rng }
import video_reserve { Pin, Region, Span }
import ./helpers { granted, lent_region, release_all, starts }

// A picture has a character for each position: o is a borrower, P is a pinned one and a dot is
// free.
fn random_picture(edit rng: Rng, size: Size) -> Text {
  mix = ["o.", "ooo.", "oooo..P", "oP."][rng.below(4)]
  List.filled_by(size, _ => mix[rng.below(mix.size)]).utf8_lossy()
}

fn pinned_region(ordinary: Size, picture: Str) -> (Region, List<Pin>) {
  var (region, pages) = lent_region(ordinary, picture.replace("P", "o")), pins = List<Pin>()
  for offset, cell in picture.bytes {
    if cell == 'P' {
      pins.push(granted(() => region.pin(pages[ordinary + offset])))
    }
  }

  (region, pins)
}

// Asks for a few single spans of different sizes, and returns those that are granted.
fn random_spans(edit region: Region, edit rng: Rng, tries: Size) -> List<Span> {
  var spans = List<Span>()
  for _ in 0..tries {
    spans.push(region.begin_clearing(rng.between(1, 4), rng.between(1, 4)) catch _ { continue })
  }

  spans
}

// Lists every set of buffers, of any number, that start at the given places and don't overlap.
fn every_placement(places: [Int], pages: Int) -> List<List<Int>> {
  var placements: List<List<Int>> = [[]]
  for start in places {
    below = placements.filter(placement => placement.all(other => other + pages <= start))
    for placement in below { placements.push(placement + [start]) }
  }

  placements
}

test "no placement would have served better than a pool or its refusal" (seed: u32) {
  var rng = random.new(seed)
  pages = rng.between(1, 4)
  alignment = rng.between(1, 3)
  fewest = rng.between(1, 3)
  most = rng.between(fewest, 7)
  ordinary = rng.below(20)
  picture = random_picture(edit rng, rng.between(1, 6 + 4 * pages))
  var (region, pins) = pinned_region(ordinary, picture)
  held = random_spans(edit region, edit rng, rng.below(3))

  places = List
    .filled_by(max(picture.size - pages + 1, 0), offset => ordinary + offset)
    .filter(start => {
      start % alignment == 0
        and held.all(span => start + pages <= span.start or span.start + span.pages <= start)
    })

  room = region.available()
  placements = every_placement(places, pages).filter(placement => fewest <= placement.size <= most)
  best = placements.filter(placement => placement.size * pages <= room).min_by(placement => {
    cells = placement.flat_map(start => copy picture.bytes[start - ordinary..][..pages])
    (
      -placement.size,
      cells.count(cell => cell == 'P'),
      cells.count(cell => cell != '.'),
      copy placement,
    )
  })

  pool = region.begin_pool(pages, fewest, most, alignment) catch refusal {
    expect refusal
      == if placements.is_empty() { :no_span } else { :short_of(fewest * pages - room) }
    List<Span>()
  }

  expect starts(pool) == (best else [])
  expect region.available() == room - pool.size * pages
  release_all(edit region, pool)
  release_all(edit region, held)
  for pin in take pins { region.unpin(pin) }
}

test "no other way to spend a budget would leave more spans ready" (seed: u32) {
  var rng = random.new(seed)
  picture = random_picture(edit rng, 20)
  var (region, pins) = pinned_region(20, picture)
  spans = random_spans(edit region, edit rng, 8)
  budget = rng.below(10)

  // Each bit of a subset stands for a span that would be ready.
  var most_ready = 0
  for subset in 0..1 << spans.size {
    var cells = "", ready = 0
    for index, span in spans {
      if ((subset >> index) & 1) == 0 { continue }
      cells.add(picture[span.start - 20..][..span.pages])
      ready += 1
    }

    if not cells.has('P') and cells.count("o") <= budget { most_ready = max(most_ready, ready) }
  }

  progress = region.step_all(spans, budget)
  expect progress.copied <= budget and progress.ready == most_ready
  expect spans.count(span => region.buffer(span) is not none) == most_ready
  release_all(edit region, spans)
  for pin in take pins { region.unpin(pin) }
}
