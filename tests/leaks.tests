// Plays protected films through random sessions, and looks for their bytes everywhere else.
import random
import video_reserve { Region }
import ./session { Action, Session, opening, random_layout }

const film = u8(0xff)

// The decoder draws only on protected buffers, and the menus never draw. So a byte of the film
// anywhere else has leaked, however it got there.
fn play(edit session: Session, edit is_protected: List<Bool>, action: Action) {
  _ = session.perform(action)
  match action {
    :begin_clearing(_, _, was_asked) => is_protected.grow_to(session.spans.size, was_asked)
    :begin_pool(request) => is_protected.grow_to(session.spans.size, request.is_protected)
    :release(index) => _ = is_protected.remove(index)
    else => {}
  }

  for handle in session.handles {
    if session.region.bytes(handle) is some(bytes) { expect not bytes.has(film) }
  }

  for index, span in session.spans {
    edit buffer = session.region.buffer(span) else continue
    if is_protected[index] { buffer.fill(film) } else { expect not buffer.has(film) }
  }
}

test "the menus never see a protected frame" (seed: u32) {
  var rng = random.new(seed)
  layout = random_layout(edit rng)
  var session = Session { region: Region.new(layout) }, is_protected = List<Bool>()
  for action in opening(layout) { play(edit session, edit is_protected, action) }
  for _ in 0..200 {
    play(edit session, edit is_protected, session.random_action(edit rng))
  }

  // With every span given back, the menus take all of the memory and look at it.
  while session.spans.size > 0 { play(edit session, edit is_protected, :release(0)) }
  while session.region.available() > 0 { play(edit session, edit is_protected, :allocate_movable) }
  session.finish()
}
