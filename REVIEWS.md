# Reviews

## 2027-01-07, at eb4f3df
**No bug was found.**

### What was tried
- 4,000 random sessions, with 1.4 million calls, against a separate model of the rules in README.md
  and NOTES.md. Every position, refusal, report and new page's or buffer's bytes agreed. They had up
  to 299 pages of 1 to 33 bytes, a reserve anywhere or none, many ties, and the largest Int as a
  size, an alignment and a budget. They released 16,878 protected spans, 3,182 of them before they
  were clear.
- Wiping 16 frames of 4K, one after another: drawn, untouched, and with one byte set in each 4 KiB.
  All came back as zeros. With pages of 4 KiB the slowest took 8.2 ms, with or without huge pages.
  With pages of 64 bytes it took 15.5 ms, and with 64 KiB or 2 MiB, 6.3 ms.
- Pools of 8 to 64 frames in a reserve of 131,072 full pages, which took at most 8 ms to choose.
- Reading or writing a buffer after its release, and printing a region. Neither compiles.
- A panic while a protected frame is held. A new region then reads all zeros.
- Empty, negative and oversized layouts, the demo and the benchmark.

### For the owner to decide
None of these breaks a stated rule, but each could hurt a user.

1. **A decoder can't read one buffer while it writes another.** With `reference =
   region.buffer(pool[0])` and `edit target = region.buffer(pool[1])`, neither a loop over both nor
   `decode(edit target, reference)` compiles. Nor does `copy_from` from a page into a buffer. The
   compiler suggests a copy, and copying a 4K frame took 30 ms, which is nearly two pictures. It
   also puts a protected frame on the caller's heap, where no release wipes it. README.md doesn't
   mention this. Should there be a call that lends two buffers at once?
2. **With two regions, a mix-up can show the menus a protected frame.** Make regions `a` and `b` of
   one page each, with a protected span `film` in `a` and an unprotected span in `b`. Fill
   `b.buffer(film)` with 7s, and release each span to its own region. The next page from `b` reads
   7s, and nothing panics. In the same way, `b.free` of `a`'s first handle frees `b`'s first page.
   README.md warns of such mix-ups. Should a region notice them?
3. **A page that moves leaves its bytes for the next owner.** In a region with one ordinary page and
   one in the reserve, fill a movable page with 42s and allocate an unmovable one. That reads 42s.
   README.md warns of this too, and it doesn't affect frames, which never move.
4. **A step over thousands of spans takes longer than a picture.** With a budget of 256, it took
   30 ms over 4,096 one-page spans, and 136 ms over 16,384. README.md says why. A pool has at most
   64, so no decoder should meet this.
