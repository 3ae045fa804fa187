# Notes

## Open questions about the spec
- Is it acceptable that a pattern such as `Span { start, pages }` now needs a `..` at its end? The
  ticket asks both that a span only match one with the same protection, and that old programs
  compile unchanged. For the first, a span has to carry its protection, and Stet refuses a pattern
  that leaves out a field, even a private one. Rule 11 was put first.

## Rules that must always hold
1. No memory is given to two owners at once, and a freed page's handle never reaches another page.
2. A page that moves keeps its exact contents.
3. An unmovable page, or one with a long-term pin, is never in the reserve.
4. A pinned or unmovable page never moves.
5. A span that's being cleared, or is in use, gets no new borrowers.
6. No step copies more than its budget, and each step truly says what remains or which pinned page
   is in the way.
7. Playback gets the aligned span that's cheapest to clear. Only a pin that was already held when the
   span was chosen can keep it from clearing, whatever the menus do afterwards.
8. No refusal can make a caller lose a pin or a span. A program that could drop one doesn't compile.
9. Playback is never refused a pool, or given fewer buffers or a dearer set, when some placement
   would have served it better. Each buffer is a span, under all of these rules.
10. A step over several spans never copies more than its one budget, and no other way to spend that
    would leave more of them ready.
11. Once a protected buffer is released, nothing that was drawn on it can be read there through any
    page or buffer. That goes for whatever is drawn through a protected span, with whichever region.
12. A protected 4K frame is wiped and released in less than 16 ms, however much of it was drawn, and
    that asks for no memory.
13. Writing one buffer while reading others changes no other buffer or page, and makes no copy of
    any. None of the bytes on loan can be kept past a later call that changes the region.

## Other rules
- Handles, pins and spans belong to the region that made them. Using one with another is the caller's
  mistake, which is only noticed for a pin or a span that matches none of that region's own.
- Alignment counts from the start of the region, and promises nothing about an address.
- A move doesn't wipe the position that it leaves. Only the release of a protected span wipes.
- A protected span that's released before it's clear gives back only the positions that have no
  borrower, and just those are wiped. Its borrowers keep their bytes (rule 2), and their positions
  aren't wiped when they later leave. Nothing can have been drawn there, since it had no buffer.
- While one buffer is written, each other buffer or page is asked for on its own. Being refused one
  doesn't end the writing, or undo what has been written.
- `begin_clearing` chooses each span on its own, so the first may leave no place for a second.
  `begin_pool` chooses its buffers together, and never moves a span that's already held.
- Cheapest means the fewest pinned pages, and then the fewest copies. So a full span with no pins is
  chosen over a nearly empty one with a single pin.
- A span is refused unless its borrowers have room, which is then kept for them: the menus are
  refused a page before playback is.
- A movable page takes the lowest free position outside the reserve, or else the highest one in it.
  A borrower that's moved out of a span goes by the same rule, so it may stay in the reserve.
- Of several spans that cost the same, the lowest is chosen. The choice isn't revisited.
- A pool has the greatest number of buffers that has both a place and room, even if fewer would have
  had no pins. Of pools that cost the same, it's the one whose first buffer is lowest, then whose
  second is, and so on.
- A pool is refused with `:no_span` if its fewest buffers have no place, whether or not they have
  room. Otherwise `:short_of` says what the fewest lack.
- A step over several spans takes those with no pinned page first. Each group goes by fewest
  borrowers, counting the pinned ones, and then by lowest start. Nothing is remembered between
  steps.
- A step passes over pinned pages, and is blocked only when no others remain.
- No pin is granted in a span that's held. `pin` first moves an unpinned borrower to where a step
  would have put it, which is never refused and is no part of any step's `copied` or budget.
- A long-term pin is refused for a borrower that already has a short one.
- If an unmovable page or a long-term pin needs room outside the reserve, the lowest movable page
  there is sent into the reserve. The call is refused if all of those are unmovable or pinned.
- A page may have any number of pins, but gets no more while it's in a span that's held. An unmovable
  page may be pinned too.
- A step with a budget of 0 copies nothing, and only reports. A negative budget, or a span's size or
  alignment below 1, is the caller's mistake, and panics. So is a pool unless 1 <= fewest <= most <=
  64.
- A region has at most 2^32 pages, and neither it nor a page has more than 2^48 bytes. Its reserve
  may lie anywhere in it, and may be empty.
- A region panics at its 2^63rd allocation, since counting from 1 again could bring a freed handle
  back to life.
