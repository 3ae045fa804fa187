# Notes

## Open questions about the spec
- **What does a pinned page cost?** The spec asks for the span that is "cheapest to clear". Nobody can
  say when a pin will end, so the span with the fewest pinned pages wins, and only then the one with
  the fewest pages to copy. A full span with no pins is therefore chosen over a nearly empty one with
  a single pin.
- **What if the borrowers have nowhere to go?** The spec gives a step no way to say so. So a span is
  refused at the start unless the rest of the region can hold its borrowers, and that room is then
  kept for them: the menus are refused a page before playback is.

## Rules that must always hold
1. No memory is given to two owners at once, and a freed page's handle never reaches another page.
2. A page that moves keeps its exact contents.
3. An unmovable page, or one with a long-term pin, is never in the reserve.
4. A pinned or unmovable page never moves.
5. A span that's being cleared, or is in use, gets no new borrowers.
6. No step copies more than its budget, and each step truly says what remains or which pinned page
   is in the way.
7. Playback gets the aligned span that's cheapest to clear, and only a pin can keep it from clearing.
