# video_reserve
This package is a page allocator for a device such as a television. Playback needs large contiguous
frame buffers, and the menus want that memory the rest of the time. So the allocator lends it to the
menus, and takes it back in small steps when a film is about to start.

## The words that it uses
- A **region** is the block of memory that the allocator manages. It's divided into **pages** of one
  size, and a page's **position** is its number, counted from the start of the region.
- The **reserve** is the part of the region that playback can ask for.
- A **movable** page may be copied to another position, so you reach it through a **handle**, which
  follows it. An **unmovable** page stays where it is, and is never in the reserve.
- A **borrower** is a movable page that's in the reserve.
- A **pin** holds a page at its position, for example while a device reads it. A short pin may hold
  a borrower, but a **long-term pin** first moves its page out of the reserve.
- A **span** is a stretch of the reserve that playback holds. It's **clear** once its last borrower
  has left, and its bytes are then playback's **buffer**. A **protected** span is wiped when it's
  given back.
- A **step** moves borrowers out of a span, and its **budget** is the most pages that it may copy.
- A **pool** is several equal spans that are chosen together.

## Clearing a span for playback
In your project, run `stet add PATH_TO_THIS_FOLDER tv/video_reserve`. Put this program in
src/main.stet, and run it with `stet run`.

```stet
import tv/video_reserve { Handle, Layout, Region }

fn main() {
  // The region has 1,024 pages of 4 KiB, and the last 512 are the reserve.
  var region = Region.new(Layout { pages: 1024, reserve_start: 512, reserve_pages: 512 })

  // The menus load 900 posters, and later drop the oldest 300.
  var posters = List<Handle>()
  for _ in 0..900 {
    poster = region.allocate_movable()
    if edit region.bytes(poster) is some(pixels) { pixels.fill(7) }
    posters.push(poster)
  }

  for poster in posters[..300] { region.free(poster) }

  // Playback needs 400 contiguous pages, starting at a multiple of 64.
  span = region.begin_clearing(400, alignment: 64)
  loop {
    progress = region.step(span, budget: 64)
    match progress.status {
      :cleared => break
      :under_way => Console.print("{progress.remaining} pages to go")  // Draw the menus here.
      :blocked(page) => Console.print("waiting for {page}")            // Let its pin end here.
    }
  }

  if edit region.buffer(span) is some(frame) { frame.fill(0) }
  region.release(span)  // The menus may borrow it again.
}
```

It prints:

```text
212 pages to go
148 pages to go
84 pages to go
20 pages to go
```

`begin_clearing` chooses the span that's cheapest to clear. A span needs a **place** in the reserve,
beside any others that are held, and it needs **room**, which is a free position elsewhere for each
of its borrowers. That room is then kept for them, so the menus are refused a page before playback
is.

[demo/main.stet](demo/main.stet) goes further, with a full memory and a pin in the way. In this
folder, build it with `stet build demo/main.stet -o tmp/demo`, and run `tmp/demo`.

## Giving back pins and spans
A program that could drop a pin or a span doesn't compile. So if a call can fail while you hold one,
catch the failure, give it back, and then pass the failure on.

```stet
import tv/video_reserve { Handle, Layout, Region }

fn transfer(edit region: Region, from: Handle, to: Handle) {
  source = region.pin(from)
  target = region.pin(to) catch refusal {
    region.unpin(source)  // Without this line, the function doesn't compile.
    fail refusal
  }

  Console.print("transferring from {source.position} to {target.position}")
  region.unpin(source)
  region.unpin(target)
}

fn main() {
  var region = Region.new(Layout { pages: 8, reserve_start: 4, reserve_pages: 4 })
  poster = region.allocate_movable()
  screen = region.allocate_movable()
  transfer(edit region, poster, screen)

  region.free(screen)
  transfer(edit region, poster, screen) catch refusal { Console.print("{refusal}") }
  region.free(poster)  // This would be refused if the poster were still pinned.
}
```

It prints:

```text
transferring from 0 to 1
the page has been freed
```

A span is given back in the same way, with `release`. You can keep either in your own lists and
records, which then can't be dropped until you've emptied them, as in
`for pin in take pins { region.unpin(pin) }`.

## A pool of buffers
A decoder needs many equal buffers. Ask for them together, since spans that are chosen one by one
may leave useless gaps, and clear them under one budget.

```stet
import tv/video_reserve { Handle, Layout, Region }

fn main() {
  // The menus fill the region, and then drop 500 posters from outside the reserve.
  var region = Region.new(Layout { pages: 1024, reserve_start: 512, reserve_pages: 512 })
  var posters = List<Handle>()
  for _ in 0..1024 { posters.push(region.allocate_movable()) }
  for poster in posters[..500] { region.free(poster) }

  // The decoder can play with 3 frames of 100 pages, and would like 8.
  pool = region.begin_pool(100, fewest: 3, most: 8, alignment: 16)
  loop {
    progress = region.step_all(pool, budget: 128)
    Console.print("{progress.ready} of {pool.size} frames are ready")  // Start on those here.
    match progress.status {
      :cleared => break
      :under_way => {}                                        // Draw the menus here.
      :blocked(page) => Console.print("waiting for {page}")  // Let its pin end here.
    }
  }

  for span in pool {
    if edit region.buffer(span) is some(frame) { frame.fill(0) }
  }

  for span in take pool { region.release(span) }
}
```

It prints:

```text
1 of 4 frames are ready
2 of 4 frames are ready
3 of 4 frames are ready
4 of 4 frames are ready
```

- **`begin_pool` gives as many buffers as have both a place and room,** from `fewest` to `most`,
  which is at most 64. Together they have the fewest pinned pages, and then the fewest pages. The
  gaps between them stay lent. If `fewest` have no place, it fails with `:no_span`, and otherwise if
  they have no room, with `:short_of(n)`.
- **A pool is a list of ordinary spans,** in order of position. You can add other spans to it, or
  give one back early. Both need `var pool`, as `region.release(pool.remove(2))` does.
- **`step_all` takes any list of spans that you hold,** and moves all of one's unpinned borrowers
  before it touches the next. Spans with no pinned page go first, and each group goes by fewest
  borrowers and then by lowest start. So the first buffer to be ready needn't be the first in the
  list: ask `buffer` which ones are. The step is blocked only when no unpinned borrower is left in
  any of them.

## Protected video
If the menus must never see a film's frames, say so when you ask for the span or the pool. `release`
then wipes each buffer, on whichever path gives it back.

```stet
import tv/video_reserve { Layout, Region }

fn main() {
  var region = Region.new(Layout { pages: 512, reserve_start: 0, reserve_pages: 512 })
  span = region.begin_clearing(512, is_protected: true)  // `begin_pool` takes this too.
  if edit region.buffer(span) is some(frame) { frame.fill(7) }
  region.release(span)

  poster = region.allocate_movable()
  if region.bytes(poster) is some(pixels) { Console.print("the poster starts with {pixels[0]}") }
}
```

It prints:

```text
the poster starts with 0
```

- **All that a protected span gives back is zeros,** whether or not you drew on it. If it's released
  before it's clear, the borrowers that are still in it keep their bytes, and the rest is wiped.
- **Nothing else is wiped.** A protected buffer starts with whatever was there before. Each of a
  pool's buffers is wiped at its own release, and the gaps between them never are.
- **Protection ends with the release.** A later span in the same place has to ask again.

## Decoding a frame from others
`edit_buffer` lends your closure one buffer to write, and the region's other buffers and pages to
read. These are the bytes themselves, so reaching them takes no longer if they're large.

```stet
import tv/video_reserve { Layout, Region, Span }

// Draws the frame halfway between two others. Returns false unless all three are clear.
fn decode(edit region: Region, target: Span, earlier: Span, later: Span) -> Bool {
  region.edit_buffer(target, (edit frame, others) => {
    past = others.buffer(earlier) else return false
    future = others.buffer(later) else return false
    for at in 0..frame.size { frame[at] = u8((Int(past[at]) + future[at]) / 2) }
    true
  }) else false
}

fn main() {
  var region = Region.new(Layout { pages: 512, reserve_start: 0, reserve_pages: 512 })
  pool = region.begin_pool(100, fewest: 3, most: 3, is_protected: true)
  if edit region.buffer(pool[0]) is some(frame) { frame.fill(10) }
  if edit region.buffer(pool[2]) is some(frame) { frame.fill(30) }

  if decode(edit region, pool[1], pool[0], pool[2]) and region.buffer(pool[1]) is some(frame) {
    Console.print("the new frame starts with {frame[0]}")
  }

  for span in take pool { region.release(span) }
}
```

It prints:

```text
the new frame starts with 20
```

- **`edit_buffer` returns what your closure does,** or none, without calling it, if the span isn't
  clear. If the closure fails, so does the call, and what it had written stays.
- **`others.buffer(span)` and `others.bytes(handle)` read as many as you like,** of any size. They
  return none for a span that isn't clear, the span that's being written, or a page that's been
  freed. So ask for all that you need before you start to write.
- **Everything else stays as it is.** A program doesn't compile if its closure changes the others,
  uses the region itself, or keeps any of the bytes on loan.
- **Protection doesn't follow the bytes.** If you decode a protected frame into an unprotected
  buffer, no release wipes the result. `span.is_protected` says which kind you have.

## The calls
`Region.new(layout)` makes a region, or fails with a `BadLayout`. A page has 4,096 bytes, unless the
layout gives another `page_size`. Every other size, position, alignment and budget is in pages.
Alignment counts from the start of the region, which is on the heap, so a buffer's address needn't
be a multiple even of the page size. A call that's refused fails with a `Refusal`, and changes
nothing.

| Call | What it does | Pages it may copy |
|-|-|-|
| `allocate_movable()` | Returns a page, which borrows from the reserve if there's no other room | 0 |
| `allocate_unmovable()` | Returns a page outside the reserve, which never moves | 1 |
| `free(handle)` | Frees a page that isn't pinned | 0 |
| `bytes(handle)`, `position(handle)` | Return the page's bytes, which you can edit, and where it is now | 0 |
| `pin(handle)` | Holds a page for a short job, first moving it out if it's in a span | 1 if it's in a span, or else 0 |
| `pin_long_term(handle)` | Moves a page out of the reserve, and then holds it | 2 |
| `unpin(pin)` | Ends a pin | 0 |
| `begin_clearing(pages, alignment, is_protected)` | Chooses a span, and closes it to new borrowers and pins | 0 |
| `step(span, budget)` | Moves borrowers out, and says what remains or which pinned page is in the way | `budget` |
| `begin_pool(pages, fewest, most, alignment, is_protected)` | Chooses several equal spans at once, and closes them | 0 |
| `step_all(spans, budget)` | Steps over several spans, and also says how many are ready | `budget` |
| `buffer(span)` | Returns the span's bytes, once it's clear | 0 |
| `edit_buffer(span, work)` | Lends `work` those bytes to write, and the other buffers and pages to read | 0 |
| `release(span)` | Lends the span again, whether or not it was cleared, and wipes it if it's protected | 0 |
| `available()` | Says how many more movable pages can be allocated | 0 |

- **If memory is short,** a call fails with `:short_of(n)`. Free any n pages, and ask again.
- **While a span is held,** `pin` fails with `:pinned` for a page in it that's already pinned. The
  earlier pins stay good. Once they've ended, ask again. A page that's still in the span is then
  moved out, outside any step's budget, so take its position from the new pin.
- **Memory isn't zeroed** between owners, except by the release of a protected span. A page that
  moves leaves a copy behind that its owner can't wipe, so keep secrets in unmovable pages.
- **A panic gives nothing back.** If the region outlives one, the pins and spans that were lost in
  it are held for good.
- **Use handles, pins and spans only with the region that made them.** Nothing ties them to it, and
  two regions give out the same ones. A pin or a span that matches none of a region's own makes it
  panic, before it lends or changes any bytes. A span matches only if its `start`, `pages` and
  `is_protected` are all the same. But a pin or a span that matches in everything is taken for the
  region's own, and so is a handle, with no warning.
- **A number that makes no sense is your mistake, and panics.** That goes for a negative budget, a
  size or an alignment below 1, and a pool that doesn't have 1 <= `fewest` <= `most` <= 64.
- **A region has one owner, and no lock.**

## What's proved
These hold for every layout, and for protected spans just as for the rest. The heading of
[proved.stet](proved.stet) says where to find the claims.

### Pages and buffers
- **Pages keep their contents.** A handle reads the same bytes wherever its page moves, until you
  write to the page or free it. A freed page's handle never reaches another page.
- **No memory has two owners.** A write to a page or a buffer changes no other page or buffer, and
  no call changes a buffer that's still held. You can have a span's buffer as soon as its last
  borrower has left, and no sooner.
- **`edit_buffer` lends just the bytes that `buffer` and `bytes` would,** and copies none. It never
  lends the written buffer as one of the others. That's proved of closures that read any spans and
  pages, and write any picture. It's the compiler that keeps your own closure to what it's lent.
- **A pinned or unmovable page never moves.** An unmovable page is never in the reserve, and nor is
  a page with a long-term pin.
- **`pin` moves only its own page, and only out of a span.** It leaves `available()` as it was.

### Choosing and clearing
- **A span is the cheapest** of those that are aligned, lie in the reserve and overlap none that's
  held. It has the fewest pinned pages, then the fewest pages, and then the lowest start.
- **A pool is the best that there is.** It has as many buffers as have a place and room, up to
  `most`, and it's the cheapest of all pools that large, by the same order. Asking moves no page,
  and the gaps between the buffers stay lent.
- **A span gets no new borrowers, and no pin is granted in it,** until it's released. All of it is
  then available again. So only a pin that was already held when it was chosen can keep it from
  clearing.
- **A step moves as many of its spans' unpinned borrowers as its budget allows,** and no other page.
  All that it reports is true.
- **A step over several spans readies as many as possible.** It takes them in the order given above,
  and no other way to spend its budget would ready more.

### Protection
- **A protected buffer is all zeros once it's released,** whatever was drawn on it. If the span
  wasn't clear yet, its borrowers keep their bytes and the rest of it is wiped. That covers the
  buffer itself, and not a copy that you made.
- **A drawing through a protected span lands only where a release will wipe it,** even if you name
  the wrong region.
- **Only what you asked to protect is wiped, and only by `release`.** Protection lasts from your
  request to the release, for a span or for each buffer of a pool. A release changes no byte outside
  its span, and none at all if that isn't protected. Asking for a movable page, a span or a pool
  changes no byte either.

### Refusals, panics and costs
- **A call is refused only for cause,** and then changes nothing. The causes are too little room, no
  place, a pin and a freed handle. A movable page is refused when `available()` is 0, and never
  otherwise. A pool is refused only if `fewest` buffers have no place or no room. `pin` is refused
  only for a freed page, or one that's already pinned in a span.
- **A span or a pin has to match the region's records exactly,** or the call panics. That includes a
  span's protection. That the panic comes before any bytes change isn't proved.
- **Otherwise every call ends and none panics,** short of 2^63 allocations or 2^56 pins on one page.
- **No call copies more than the table above says.** That counts the calls of the functions in
  [core/memory.stet](core/memory.stet) that copy. Those and the one that wipes are proved to change
  only the right bytes, but not to do it with the least work.
- **Only `Region.new`, `begin_clearing` and `begin_pool` ask the heap for memory.**

### Where the proofs stop
Unless they're about a mix-up, the proofs suppose that each handle, pin and span is used with the
region that made it. They suppose that your numbers make sense too, which is checked at run time.
They don't cover what your closure does, or running out of heap, so a layout that's too large for
the machine panics.

## What's only tested
The tests in tests/ check these things.
- A page gets the position that [NOTES.md](NOTES.md) gives, a span's borrowers leave lowest first,
  and the right page is sent into the reserve to make room.
- A call fails with the right `Refusal` or `BadLayout`, and the right n in `:short_of(n)`. For
  `begin_clearing`, `begin_pool` and `pin`, that's proved.
- No call copies a protected frame to some other position before it's wiped.
- The time of one copy doesn't grow with the region. A copy that was made twice would go unnoticed.
- The default page size is 4,096 bytes, protection is off by default, each failure has its message,
  and a number that makes no sense panics.

They also compare random sessions with a plain version of the allocator, watch others for harm to
any page or buffer, and try spans as long as real frames. On small reserves, they try every other
placement of a pool, and every other way to spend a budget.

The scripts in test/ check the rest.
- Choosing 16 frames of 4K in a reserve of 512 MiB takes less than 16 ms.
  [deadlines/pool.stet](deadlines/pool.stet) tries nine alignments, from 1 up.
- Wiping and releasing a 4K frame takes less than 16 ms and adds no resident memory, whichever bytes
  were drawn. [deadlines/wipe.stet](deadlines/wipe.stet) tries 27 drawings, with and without huge
  pages, while two other cores are busy.
- Reaching two 4K frames by `edit_buffer` takes less than 1 ms, in
  [deadlines/reference.stet](deadlines/reference.stet).
- The compiler refuses to copy or forge a pin, a span or a region, or to drop a pin, a span or a
  pool. The proof about sequences of calls relies on that. [test/misuse.sh](test/misuse.sh) tries
  those, and also tries to change or keep what `edit_buffer` lends.
- The examples above run, and print what's shown.

## Speed
[bench/main.stet](bench/main.stet) uses a region of 2 GiB with a reserve of 512 MiB. These times are
from an x86-64 server, so expect a television to be slower.

| Work | Time |
|-|-|
| Freeing a page and allocating another | 45 ns, or 320 ns if its records aren't in the cache |
| Pinning and unpinning a page that isn't in a span, however many are held | 23 ns, or 130 ns |
| Choosing a span for a 4K frame, and releasing it | 17 µs if it's aligned to 1 MiB, and 45 µs if to a page |
| Choosing a pool of 16 such frames, and releasing it | 65 µs if it's aligned to 1 MiB, and 1.8 ms if to a page |
| Choosing 64 buffers of one page, which is the slowest pool | 45 ms |
| A step of 256 pages (1 MiB), over one span or 16 frames | 0.2 ms |
| The same, over 64 spans of 4 pages | 0.3 ms |
| Wiping and releasing a protected 4K frame, in [deadlines/wipe.stet](deadlines/wipe.stet) | 1 to 4 ms, or up to 6 ms if the system has no huge pages |

Choosing a span takes time in proportion to the size of the reserve plus the number of spans that
are held. The allocator's own records take about 32 bytes for each page.

Releasing a protected span takes time in proportion to its size, all in that one call. So a pool of
16 such frames takes longer than a picture, unless you release a few at a time.

Choosing a pool takes time in proportion to the number of buffers times the number of aligned
starts, and less if the buffers nearly fill the reserve. While it runs, it takes up to 40 bytes of
heap for each aligned start, which for the 16 frames is 3 MB if they're aligned to a page, and 11 KB
if to 1 MiB. It does that work before it refuses for lack of room, too.

`step_all` looks through its list once for each span that it touches, whatever their sizes. That
only shows with hundreds of tiny spans: emptying 256 of 1,024 one-page spans took 9 ms.

## The files
To check a change, run `stet prove --thorough`, and then `stet test --thorough --scripts`.

| Where | What it holds |
|-|-|
| [video_reserve.stet](video_reserve.stet) | This is the module that you import. It has the types, and the claims that every call keeps. |
| [calls/](calls) | These are its parts, one for each job. Each call has its own claims at its top. |
| [core/](core) | These private modules keep the bytes and the records, and search for spans and pools. |
| [rules.stet](rules.stet) | This defines the words that the claims use. It makes no claim, and isn't compiled. |
| [proved.stet](proved.stet) | This has the claims on what a caller can do with a single call, such as writing to a buffer. |
| [proved_sequences.stet](proved_sequences.stet) | This has the claims on any sequence of calls. |
| [proofs/](proofs) and [core/proofs/](core/proofs) | These are lemmas, which only help the prover. `stet prove` saves its long searches in proofs/found/. |
| [tests/](tests) | These are the tests that are written in Stet. A few more are beside their modules in core/ and demo/. |
| [test/](test) | These are shell scripts, for the checks that need the compiler or a built program. |
| [deadlines/](deadlines) | These are the timed programs that test/deadlines.sh runs. Each fails if a call is too slow. |
| [bench/](bench) | This is the benchmark, which only prints times, and the television that it shares with deadlines/. |
| [demo/](demo) | This is a longer example. |
| [SPEC.md](SPEC.md) and [NOTES.md](NOTES.md) | These are the owner's brief, and the rules that the package has to keep. |
