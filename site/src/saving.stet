// The progress that the browser keeps, and the care of a save that's damaged. Nothing else writes
// to the browser's storage.
import json
import storage
import ./casefile { Move, Progress }
import ./game
import ./quarrels { Quarrel }
import ./salvage { is_damaged, read_save }

const save_key = "progress"

live slot = storage.slot(
  save_key,
  Progress(),
  from_text: read_save,
  shows_notice: false,
  on.outside_change: catch_up(),
)

// The slot says nothing when text that it can't read comes in place of no save.
live other_tabs = storage.watch(save_key, on.outside_change: look_for_damage())

pub live progress = @slot.value
pub live has_failed = @slot.has_failed

// Whether part of the save couldn't be read, and that has yet to be dismissed or played on from.
pub var is_loss_news = damaged_text() is not none

pub fn open(chosen: Quarrel) { change(it => it.open(chosen)) }

pub fn add(move: Move) {
  if change_shown(it => it.add(move)) and not @has_failed { @is_loss_news = false }
}

pub fn undo() { change_shown(it => it.undo()) }

pub fn start_over(chosen: Quarrel) { change_shown(it => it.start_over(chosen)) }

// A press is meant for the game on the screen. If another tab has saved something newer, the page
// only catches up. Returns whether the step changed anything.
fn change_shown(step: pure fn(edit Progress)) -> ignorable Bool {
  shown = copy @progress
  change(it => {
    if it != shown { return false }
    step(edit it)
    it != shown
  })
}

// Every change to the progress comes through here, so none has to remember the damage.
fn change<R: Owned>(step: pure fn(edit Progress) -> R) -> R {
  set_damage_aside()
  @slot.change(step)
}

fn catch_up() {
  game.catch_up()
  look_for_damage()
}

// What can be read replaces the damaged text, so that a reload doesn't tell of it again. Moves that
// are waiting to be saved would take that for another tab's save, so then it's left to them.
pub fn accept_loss() {
  if damaged_text() is some(text) and not @has_failed {
    set_damage_aside()
    mended = json.encode(read_save(text) else Progress())
    _ = Storage.set_if_unchanged(:local, save_key, text, mended)
  }

  @is_loss_news = false
}

fn look_for_damage() { @is_loss_news = damaged_text() is not none }

// The slot only does this for text of which nothing can be read.
fn set_damage_aside() {
  if damaged_text() is some(text) { _ = Storage.set(:local, "{save_key}.unread", text) }
}

fn damaged_text() -> Text? {
  text = try Storage.get(:local, save_key)
  if is_damaged(text) { text } else { none }
}
