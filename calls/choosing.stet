// Chooses a span or a pool for playback, and closes it to new borrowers.

part of video_reserve

// Chooses a span of the reserve whose start is a multiple of `alignment`, and closes it to new
// borrowers. It has the fewest pinned pages, and of those, the fewest pages to copy. Nothing is
// copied yet, but room is kept for all of its borrowers. If it's protected, `release` wipes it.
pub fn Region.begin_clearing(
  edit self,
  pages: Count,
  alignment: Count = 1,
  is_protected: Bool = false,
) -> Span fails Refusal {
  spec before = old self
  spec is_possible = any start in 0..before.layout.pages {
    before.has_place_for(start, pages, alignment)
  }

  // It's refused only if no span fits, or the borrowers would have nowhere to go.
  claim if not is_possible {
    fails :no_span
  } else if before.available() < pages {
    fails :short_of(missing) and missing == pages - before.available()
  } else {
    succeeds
  }

  claim if succeeds {
    result.pages == pages
      and result.is_protected == is_protected
      and before.has_place_for(result.start, pages, alignment)
  }

  // No span that it could have chosen is cheaper.
  claim if succeeds {
    every other in 0..@layout.pages {
      if before.has_place_for(other, pages, alignment) {
        before.prefers(result.start, other, pages)
      }
    }
  } by {
    counts_agree(before, result.start, result.start + pages)
    counts_agree(before, other, other + pages)
  }

  claim if succeeds {
    @has_closed(before, result) and @available() == before.available() - pages
  }

  claim if succeeds {
    every at: Int {
      @is_protected(at)
        == if result.start <= at < result.start + pages {
          is_protected
        } else {
          before.is_protected(at)
        }
    }
  }

  claim @has_same_pages(before) and identical(@memory, before.memory)
  claim Memory.wipe never called
  claim never panics

  chosen = @occupancy.cheapest_span(pages, alignment) else fail :no_span
  @check_room(pages)
  @occupancy.close(chosen, pages, is_protected)
  Span { start: chosen.start, pages, is_protected }
}

// Chooses equal spans all at once, and returns them in order of position. There are as many as have
// both a place and room, from `fewest` to `most`. Together they have the fewest pinned pages, and
// then the fewest pages to copy. Each is then just like a span from `begin_clearing`.
pub fn Region.begin_pool(
  edit self,
  pages: Count,
  fewest: PoolSize,
  most: PoolSize,
  alignment: Count = 1,
  is_protected: Bool = false,
) -> List<Span> fails Refusal {
  require fewest <= most

  spec before = old self
  spec is_possible = any other: List<Int> {
    other.size == fewest and before.has_place_for_pool(other, pages, alignment)
  }

  // It's refused only if the fewest have no place, or no room.
  claim if not is_possible {
    fails :no_span
  } else if before.available() < fewest * pages {
    fails :short_of(missing) and missing == fewest * pages - before.available()
  } else {
    succeeds
  }

  claim if succeeds {
    fewest <= result.size <= most
      and before.has_place_for_pool(starts_of(result), pages, alignment)
      and every span in result { span.pages == pages and span.is_protected == is_protected }
  }

  // No pool that it could have chosen is larger, or as large and cheaper.
  claim if succeeds {
    every other: List<Int> {
      if other.size <= most
          and other.size * pages <= before.available()
          and before.has_place_for_pool(other, pages, alignment) {
        other.size < result.size or before.prefers_pool(starts_of(result), other, pages)
      }
    }
  }

  claim if succeeds {
    @has_closed_all(before, result) and @available() == before.available() - result.size * pages
  }

  claim if succeeds { @has_set_protection(before, result, is_protected) }
  claim @has_same_pages(before) and every handle: Handle { @place(handle) == before.place(handle) }
  claim identical(@memory, before.memory)
  claim Memory.wipe never called
  claim terminates
  claim never panics

  // Even if the fewest have no room, the refusal depends on whether they have a place.
  wanted = (@available() / pages).clamp(fewest, most)
  starts = pool_search.best_pool(@occupancy, pages, alignment, wanted)
  proof best_pool_is_preferred(before, starts, pages, alignment, wanted)
  if starts.size < fewest { fail :no_span }
  proof fewest_have_a_place(before, starts, pages, alignment, fewest)
  @check_room(fewest * pages)
  @close_all(starts, pages, is_protected)
}

// Closes the spans that `begin_pool` has chosen.
fn Region.close_all(edit self, starts: [Int], pages: Count, is_protected: Bool) -> List<Span> {
  proved require @has_place_for_pool(starts, pages, 1) and starts.size * pages <= @available()

  spec before = old self

  claim starts_of(result) == starts
    and every span in result { span.pages == pages and span.is_protected == is_protected }
  claim @has_closed_all(before, result) and @available() == before.available() - starts.size * pages
  claim @has_set_protection(before, result, is_protected)
  claim @table == before.table
  claim Memory.wipe never called
  claim never panics

  var pool = List<Span>()
  for done, start in starts {
    invariant @occupancy.closed_pages == before.occupancy.closed_pages + done * pages
    invariant pool.size == done and every rank, span in pool {
      span.start == starts[rank] and span.pages == pages and span.is_protected == is_protected
    }

    @occupancy.close(@occupancy.candidate_at(start, pages), pages, is_protected)
    pool.push(Span { start, pages, is_protected })
  }

  pool
}
