// A television's menus fill memory with posters. Then a film starts, and needs its frame buffers.
import video_reserve { Handle, Layout, Refusal, Region, Span }

const page_size = 4096
const frame_pages = (1920 * 1080 * 3 / 2).ceil_div(page_size)  // This is one 1080p frame in NV12.
const decoder_alignment = 256  // The decoder wants its buffers on a 1 MiB boundary.
const pages_per_tick = 512  // The menus stay smooth if no more than 2 MiB is copied at a time.

// Each poster is one page, filled with one shade.
data Poster { page: Handle, shade: u8 }

fn load_posters(edit region: Region) -> List<Poster> {
  var posters = List<Poster>()
  while region.available() > 0 {
    poster = Poster { page: region.allocate_movable(), shade: u8(posters.size % 251) }
    edit pixels = region.bytes(poster.page) else panic("the page was just allocated")
    pixels.fill(poster.shade)
    posters.push(poster)
  }

  posters
}

// Asks for a span, and drops the oldest posters if the borrowers would have nowhere to go.
fn make_way(edit region: Region, edit posters: List<Poster>, pages: Int) -> Span {
  region.begin_clearing(pages, decoder_alignment) catch Refusal.short_of(missing) {
    Console.print("Memory is full, so the menus drop their {missing} oldest posters.")
    for poster in posters[..missing] { region.free(poster.page) }
    posters.remove_range(0, missing)
    region.begin_clearing(pages, decoder_alignment)
  }
}

fn main() {
  // The region has 64 MiB, of which the last 16 are the reserve.
  var region =
    Region.new(Layout { page_size, pages: 16_384, reserve_start: 12_288, reserve_pages: 4096 })
  driver_ring = region.allocate_unmovable()
  var posters = load_posters(edit region)
  Console.print("The menus hold {posters.size} posters, and have borrowed the whole reserve.")

  // The graphics chip is reading a poster in the middle of the reserve, which no span can avoid.
  reading = region.pin(posters[posters.size - 2048].page)
  span = make_way(edit region, edit posters, 3 * frame_pages) catch refusal {
    region.unpin(reading)
    fail refusal
  }

  Console.print("Playback will have pages {span.start} to {span.start + span.pages - 1}.")
  var transfer = some(reading)
  loop {
    progress = region.step(span, pages_per_tick)
    Console.print("  copied {progress.copied}, with {progress.remaining} to go")
    match progress.status {
      :cleared => break
      :under_way => {}  // A real device would draw its menus here.
      :blocked(page) => {
        Console.print("  {page} is pinned, so playback waits for the graphics chip")
        region.unpin(transfer.take() else panic("only the transfer has a pin"))
      }
    }
  }

  if take transfer is some(pin) { region.unpin(pin) }
  edit frames = region.buffer(span) else panic("the span is clear")
  frames.fill(0xff)
  Console.print("The decoder has drawn on {frames.size.with_commas()} contiguous bytes.")

  intact = posters.count(poster => {
    region.bytes(poster.page) is some(pixels) and pixels.all(pixel => pixel == poster.shade)
  })

  Console.print("{intact} of {posters.size} posters are as they were.")

  region.release(span)
  region.free(driver_ring)
  Console.print("The film is over, and {region.available()} pages are available again.")
}
