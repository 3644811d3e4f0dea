// What comes and goes on the screen: the editor, a reply, the hint and the last page. None of it is
// saved.
import ./game
import ./replies { Reply }

// The editor takes the open quarrel's place on the screen, and leaves its game alone.
pub var is_editing = false

pub var reply: Reply? = none
pub var wants_hint = false
pub var is_epilogue_open = false

// A last page is never left waiting, to open on some later ending that nobody asked to read.
tested claim if @is_epilogue_open { game.ending is not none }

pub fn open_editor() {
  show_epilogue(false)
  @is_editing = true
}

pub fn close_editor() {
  if @is_editing { Window.scroll("html", 0, 0) }
  @is_editing = false
}

pub fn show_reply(take latest: Reply?) { @reply = latest }

pub fn show_hint(is_wanted: Bool) { @wants_hint = is_wanted }

pub fn show_epilogue(is_open: Bool) { @is_epilogue_open = is_open }

// A reply and a last page belong to the game as it was.
pub fn put_away() {
  show_reply(none)
  show_epilogue(false)
}
