#!/bin/sh
# A pin, a span or a region that was used twice, forged or altered would break the rules from outside
# the package, and so would a pin or a span that was dropped. The compiler has to refuse each. This
# runs in the package's folder.
set -eu

mkdir -p tmp
program=tmp/misuse.stet
trap 'rm -f "$program"' EXIT

# Checks a program that gives back a pin and a span, and then runs the given statements.
check() {
  cat > "$program" <<END
import video_reserve { Layout, Pin, Region, Span }

pub data Held { pin: Pin?, spans: List<Span> }

fn main() {
  var region = Region.new(Layout { pages: 2, reserve_start: 1, reserve_pages: 1 })
  page = region.allocate_movable()
  pin = region.pin(page)
  region.unpin(pin)
  span = region.begin_clearing(1)
  region.release(span)
  $1
}
END
  stet check "$program" 2>&1
}

# Expects the statements to be refused, with an error that has the given words.
refused() {
  if report=$(check "$1"); then
    echo "accepted: $1"
    exit 1
  fi

  echo "$report" | grep -qF "$2" || { echo "refused for another reason: $report"; exit 1; }
}

check 'region.free(page)'
refused 'region.unpin(pin)' 'moved'
refused 'region.release(span)' 'moved'
refused '_ = region.buffer(span)' 'moved'
refused '_ = region.step(span, 1)' 'moved'
refused 'var other = copy region; other.free(page); region.free(page)' "can't be copied"
refused 'region.unpin(Pin { page, position: 0 })' 'private-field'
refused 'region.release(Span { start: 1, pages: 1, is_protected: false })' 'private-field'
refused 'var held = region.pin(page); held.page = page; region.unpin(held)' 'private-field'
refused 'var held = region.pin(page); held.position = 1; region.unpin(held)' 'private-field'
refused 'var held = region.begin_clearing(1); held.start = 0; region.release(held)' 'private-field'
refused 'var held = region.begin_clearing(1); held.pages = 2; region.release(held)' 'private-field'
refused 'var held = region.begin_clearing(1); held.is_protected = true; region.release(held)' \
  'private-field'

# If the second call is refused, the first one's pin or span is lost.
refused 'a = region.pin(page); b = region.pin(page); region.unpin(a); region.unpin(b)' \
  'without finishing the value in `a`'
refused 'a = region.begin_clearing(1); b = region.begin_clearing(1); region.release(a); region.release(b)' \
  'without finishing the value in `a`'

for call in 'pin(page)' 'pin_long_term(page)' 'begin_clearing(1)'; do
  refused "_ = region.$call" 'must be finished'
  refused "region.$call" 'must be finished'
done

# A caller may keep them in its own lists and records, but can't lose them there.
keep='var held = Held { pin: region.pin(page), spans: [] }
  held.spans.push(region.begin_clearing(1) catch _ { panic("the reserve is free") })'
unpin='if take held.pin is some(kept) { region.unpin(kept) }'
release='for kept in take held.spans { region.release(kept) }'
check "$keep; $unpin; $release"
refused "$keep; $unpin" 'must be finished'
refused "$keep; $release" 'must be finished'
refused "$keep; held.pin = none; $unpin; $release" 'must be finished'
refused "$keep; held.spans.clear(); $unpin; $release" 'must be finished'
refused "$keep; held.spans.remove(0); $unpin; $release" 'must be finished'
refused "$keep; if region.available() == 0 { return }; $unpin; $release" 'must be finished'

# Nor can it lose a pool, or any one of its buffers.
pool='var pool = region.begin_pool(1, 1, 2)'
release='for kept in take pool { region.release(kept) }'
check "$pool; region.release(pool.remove(0)); $release"
refused '_ = region.begin_pool(1, 1, 2)' 'must be finished'
refused 'region.begin_pool(1, 1, 2)' "isn't used"
refused "$pool; _ = region.buffer(pool[0])" 'must be finished'
refused "$pool; region.release(pool.remove(0))" 'must be finished'
refused "$pool; _ = pool.pop(); $release" 'must be finished'
refused "$pool; $release; _ = region.step_all(pool, 1)" 'moved'
refused "$pool; pool.truncate(1); $release" 'must be finished'
refused "$pool; for kept in take pool { if kept.start == 1 { region.release(kept) } }" 'must be finished'
refused "$pool; for kept in take pool { region.release(kept); break }" 'must be finished'
refused "$pool; region.free(page); $release" 'without finishing the value in `pool`'

# While one buffer is written, nothing else can be changed, and no bytes on loan can be kept.
lending() {
  echo "$pool; var kept: [u8] = []
  _ = region.edit_buffer(pool[0], (edit frame, others) => { $1 })
  for held in take pool { region.release(held) }
  if kept.has(7) { panic(\"the bytes were kept\") }"
}

check "$(lending 'if others.bytes(page) is some(bytes) { frame.copy_from(bytes) }')"
for source in 'others.bytes(page)' 'others.buffer(pool[1])'; do
  refused "$(lending "if edit $source is some(bytes) { bytes.fill(1) }")" 'not-a-place'
  refused "$(lending "if $source is some(bytes) { kept = bytes }")" 'borrow-escapes'
  refused "$(lending "$source")" 'a type that is Owned'
done

refused "$(lending 'kept = frame')" 'borrow-escapes'
refused "$(lending 'others')" 'a type that is Owned'
refused "$(lending 'others.memory.at(0, 1) is none')" 'private-field'
refused "$(lending 'region.buffer(pool[0]) is none')" 'edit-overlap'
refused "$(lending 'region.step(pool[1], 1)')" 'edit-overlap'

# A caller can't overlook that nothing was written.
refused "$pool; region.edit_buffer(pool[0], (edit frame, _) => frame.fill(1)); $release" "isn't used"
