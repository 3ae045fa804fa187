# Reviews

## 2027-01-07, at eb4f3df
**No bug was found.**

### What was tried
- 4,000 random sessions, with 1.4 million calls, against a separate model of the rules in README.md
  and NOTES.md. Every position, refusal, report and new page's or buffer's bytes agreed. They had up
  to 299 pages of 1 to 33 bytes, a reserve anywhere or none, many ties, and the largest Int as a
  size, an alignment and a budget. They released 16,878 protected spans, 3,182 of them before they
  were clear.
- Wiping 16 frames of 4K, one after another: drawn, untouched, and with one byte set in each 4 KiB.
  All came back as zeros. With pages of 4 KiB the slowest took 8.2 ms, with or without huge pages.
  With pages of 64 bytes it took 15.5 ms, and with 64 KiB or 2 MiB, 6.3 ms.
- Pools of 8 to 64 frames in a reserve of 131,072 full pages, which took at most 8 ms to choose.
- Reading or writing a buffer after its release, and printing a region. Neither compiles.
- A panic while a protected frame is held. A new region then reads all zeros.
- Empty, negative and oversized layouts, the demo and the benchmark.

### For the owner to decide
None of these breaks a stated rule, but each could hurt a user.

1. **A decoder can't read one buffer while it writes another.** With `reference =
   region.buffer(pool[0])` and `edit target = region.buffer(pool[1])`, neither a loop over both nor
   `decode(edit target, reference)` compiles. Nor does `copy_from` from a page into a buffer. The
   compiler suggests a copy, and copying a 4K frame took 30 ms, which is nearly two pictures. It
   also puts a protected frame on the caller's heap, where no release wipes it. README.md doesn't
   mention this. Should there be a call that lends two buffers at once?
2. **With two regions, a mix-up can show the menus a protected frame.** Make regions `a` and `b` of
   one page each, with a protected span `film` in `a` and an unprotected span in `b`. Fill
   `b.buffer(film)` with 7s, and release each span to its own region. The next page from `b` reads
   7s, and nothing panics. In the same way, `b.free` of `a`'s first handle frees `b`'s first page.
   README.md warns of such mix-ups. Should a region notice them?
3. **A page that moves leaves its bytes for the next owner.** In a region with one ordinary page and
   one in the reserve, fill a movable page with 42s and allocate an unmovable one. That reads 42s.
   README.md warns of this too, and it doesn't affect frames, which never move.
4. **A step over thousands of spans takes longer than a picture.** With a budget of 256, it took
   30 ms over 4,096 one-page spans, and 136 ms over 16,384. README.md says why. A pool has at most
   64, so no decoder should meet this.

## 2027-01-07, at b60be8b
This review looked where the one above didn't. **It found one bug, in the time of a release.** No
answer was wrong, and no byte was lost or left unwiped.

### The bug
**Releasing a protected 4K frame that's only partly drawn can take longer than a picture, and takes
memory from the system.**

- **Input.** Make a release build that calls `cores.each(3, …)`, in which two cores just keep busy
  for 150 ms. The other makes a new region with the benchmark's layout, `Layout { pages: 524_288,
  reserve_start: 393_216, reserve_pages: 131_072 }`, and calls `begin_clearing(6075, is_protected:
  true)`. It draws a strip down the frame's left side, as a decoder might that's stopped after one
  column of tiles: `for row in 0..3240 { frame[row * 7680..row * 7680 + 512].fill(255) }`. Then it
  times `release`. Run that with `STET_MEMORY=2400M`, as on a device that the region nearly fills,
  or with huge pages turned off.
- **The right answer** is less than 16 ms. README.md says so of any 4K frame, and gives 7 ms for a
  system with no huge pages. The ticket requires it, and says that a release "asks for no memory".
- **What it did.** It took over 16 ms in all 21 runs: 17.7 ms at best, 20.2 ms in the middle and
  29.6 ms at worst. Resident memory grew by 9.5 MiB during the call. The frame did end up all zeros.

These are the medians of 21 runs with `STET_MEMORY=2400M`, on a machine of four cores.

| What was drawn | Alone | With two other cores busy |
|-|-|-|
| Nothing | 3.0 ms | 4.3 ms |
| The whole frame | 3.6 ms | 3.7 ms |
| 1,280 bytes of each row | 8.2 ms | **16.7 ms** |
| 512 bytes of each row | 9.1 ms | **20.2 ms** |
| 128 bytes of each row | 9.9 ms | **24.1 ms** |
| 128 bytes of each row, where every byte had been written before | 3.0 ms | 3.2 ms |

With huge pages, each median was under 3 ms. test/wipe_deadline.sh tries only the first two rows.

### What else was tried
- Adding the package to another project by `stet add`. README.md's four examples ran there, and
  `stet prove deps` and `stet release` passed.
- Over 50 more ways to lose, forge or alter a pin or a span, or to keep a page's bytes across a
  call: through generics, maps, closures, tasks, providers, patterns and failures in the middle of
  an expression. None compiled. Sorting a pool with a key that fails does, and lost no span.
- 297 pools of up to 64 buffers, each planted as the only place with no pins, and then cleared,
  drawn on and released. The regions had from 5,000 to 17 million pages, and three reserves lay
  across the 4 GiB mark. Each pool was found, the pages kept their stamps, and the buffers came back
  as zeros.
- One region in a `locked type`, used at once by two menus and two players on four cores. Over
  190,000 protected pools, no page changed, no menu saw a frame, and all of the memory came back.
- 1,168 cases of `:short_of(n)` in a small region. Any n pages cured it, even borrowers in a span.
- Steps of 256 pages over memory that had never been touched, which took at most 1.1 ms.

### For the owner to decide
README.md or NOTES.md allows each of these, but each could hurt a user.

1. **Asking for more buffers can leave playback with none.** A region has 24 pages, its reserve is
   12 to 23, and its only pages are pinned at 12, 17 and 22. `begin_pool(4, fewest: 2, most: 2)`
   gives 13 and 18, both ready at once. With `most: 3` it gives 12, 16 and 20, and all three are
   blocked. Should `fewest` buffers with no pins come before a larger pool?
2. **A pool can take the menus' last page.** In README.md's example of a pool, leave out the
   alignment. It gets 5 buffers where 3 would do, and `available()` is 0. Should a caller be able to
   keep some room back, other than by working out `most` itself?
3. **Releasing a protected pool of 16 4K frames in one loop took 56 ms,** which is over three
   pictures. README.md warns of it under "Speed", but its example of a pool uses just that loop.
4. **A decoder's panic can cost playback the reserve for good.** With the region in a `locked type`,
   a `tasks.isolated` call panicked while it held the whole reserve. The program went on, but the
   next pool was refused. The lost frame can't be read, and is never wiped either. Should there be a
   way to take back a lost span?
