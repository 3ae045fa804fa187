# Notes

## Rules that must always hold
1. No memory is given to two owners at once, so writing to a page or a buffer changes no other, even
   while others are being read. A freed page's handle never reaches another page.
2. A page that moves keeps its exact contents.
3. A pinned or unmovable page never moves. An unmovable page, or one with a long-term pin, is never
   in the reserve.
4. A span that's being cleared, or is in use, gets no new borrowers. Only a pin that was already
   held when it was chosen can keep it from clearing, whatever the menus do afterwards.
5. Playback gets the aligned span that's cheapest to clear. It's never refused a pool, or given
   fewer buffers or a dearer set, when some placement would have served it better. Each buffer of a
   pool is a span, under all of these rules.
6. No step, over one span or several, copies more than its one budget, and no other way to spend
   that would leave more of them ready. Each step truly says what remains, or which pinned page is
   in the way.
7. No refusal can make a caller lose a pin or a span. A program that could drop one doesn't compile.
8. Once a protected buffer is released, nothing that was drawn on it can be read there through any
   page or buffer. That goes for whatever is drawn through a protected span, with whichever region.
9. A protected 4K frame is wiped and released in less than 16 ms, however much of it was drawn, and
   that asks for no memory.
10. Writing one buffer while reading others makes no copy of any. None of the bytes on loan can be
    kept past a later call that changes the region.

## Other rules
- A region has at most 2^32 pages, and neither it nor a page has more than 2^48 bytes. Its reserve
  may lie anywhere in it, and may be empty.
- A movable page takes the lowest free position outside the reserve, or else the highest one in it.
  A borrower that a step or `pin` moves out of a span goes by the same rule, so it may stay in the
  reserve.
- If an unmovable page or a long-term pin needs room outside the reserve, the lowest movable page
  there is sent into the reserve. The call is refused if all of those are unmovable or pinned.
- A page that isn't in a span may have any number of pins, even if it's unmovable. But a long-term
  pin is refused for a borrower that already has a short one.
- A span stays where it was chosen, even if another place becomes cheaper, or a later span or pool
  would fit if it moved.
- A pool has as many buffers as it can, even if fewer would have had no pins. If it's refused for
  lack of room, `:short_of` says what the fewest buffers lack.
- A step with a budget of 0 copies nothing, and only reports.
- When a step over several spans orders them by their borrowers, it counts the pinned ones too.
  Nothing is remembered between steps.
- If a protected span is released before it's clear, its borrowers' positions aren't wiped when they
  later leave. Nothing can have been drawn there, since it had no buffer.
- Being refused another buffer or a page inside `edit_buffer` doesn't end the writing, or undo what
  has been written.
