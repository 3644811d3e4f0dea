// The page's state.
import json
import storage
import ./casefile { Move, Progress }
import ./dial { nearest_notch, start_at }
import ./neighbors { Neighbor }
import ./quarrels { Quarrel }
import ./replies { reply }
import ./salvage { is_damaged, read_save }
import ./telling { Telling }

pub data Visit { door: Neighbor, words: Text }

const save_key = "progress"

live saved = storage.slot(
  save_key,
  Progress(),
  from_text: read_save,
  shows_notice: false,
  on.outside_change: catch_up(),
)

// The slot says nothing when text that it can't read comes in place of no save.
live other_tabs = storage.watch(save_key, on.outside_change: look_for_damage())

pub live quarrel = @saved.value.quarrel
pub live par = @quarrel.par()
pub live last_homemade = @saved.value.last_homemade()
pub live talks = @saved.value.talks()
pub live has_begun = @talks.has_begun()
pub live ending = @talks.circle().ending()
pub live has_save_failed = @saved.has_failed

// The editor takes the open quarrel's place on the screen, and leaves its game alone.
pub var is_editing = false

pub var is_epilogue_open = false
pub var wants_hint = false
pub var visit: Visit? = none

// Whether part of the save couldn't be read, and that has yet to be dismissed or played on from.
pub var is_loss_news = damaged_text() is not none

// The beginning of the version that this week's promises were made on.
pub live told = @talks.settled_start()
pub live is_settled = @told is not none

// Where the wheel points. It's no part of the game, and isn't saved.
pub var notch = nearest_notch(0, @told else :agnes)
pub live version = Telling { circle: @talks.circle(), start: start_at(@notch) }
pub live is_on_record = @told is some(start) and start == @version.start
pub live is_turned_away = @is_settled and not @is_on_record

// Under the banner "ON THE RECORD", the comic shows the version that the promises were made on.
tested claim if @is_on_record { @version == @talks.week.version }

// A last page is never left waiting, to open on some later ending that nobody asked to read.
tested claim if @is_epilogue_open { @ending is not none }

pub fn best_weeks(of: Quarrel) -> Int? { @saved.value.best_weeks(of) }

pub fn collection() -> List<Quarrel> { @saved.value.collection() }

pub fn is_won() -> Bool { @ending is some(:kind) }

pub fn open_quarrel(chosen: Quarrel) {
  put_away()
  @wants_hint = false
  close_editor()
  set_damage_aside()
  @saved.change(it => it.open(chosen))
  turn_back()
}

pub fn open_your_own() {
  if @last_homemade is some(last) and not @is_editing { open_quarrel(last) } else { open_editor() }
}

pub fn open_editor() {
  show_epilogue(false)
  @is_editing = true
}

pub fn close_editor() {
  if @is_editing { Window.scroll("html", 0, 0) }
  @is_editing = false
}

// A game or a medal only changes by way of the save, and no way of turning writes to that.
pub fn turn_to(wanted: Int) {
  claim never uses Storage except [Storage.get]

  if wanted == @notch { return }
  @visit = none
  @notch = wanted
}

pub fn turn_by(notches: Int) {
  claim never uses Storage except [Storage.get]

  turn_to(@notch + notches)
}

pub fn turn_back() {
  claim never uses Storage except [Storage.get]

  if @told is some(start) { turn_to(nearest_notch(@notch, start)) }
}

pub fn knock(door: Neighbor) {
  @visit = Visit { door, words: reply(@talks, @version.start, door) }
  record(:knock(@version.start, door))
}

pub fn end_week() {
  if @is_settled {
    put_away()
    record(:end_week)
    @wants_hint = false
  }

  show_epilogue(@ending is not none)
}

pub fn show_epilogue(is_open: Bool) { @is_epilogue_open = is_open }

pub fn toggle_hint() { @wants_hint = not @wants_hint }

pub fn undo() {
  if not @has_begun { return }
  takes_back_a_week = not @is_settled
  put_away()
  change_shown(it => it.undo())
  if takes_back_a_week { turn_back() }
}

pub fn start_over(chosen: Quarrel) {
  put_away()
  change_shown(it => it.start_over(chosen))
}

// What can be read replaces the damaged text, so that a reload doesn't tell of it again. Moves that
// are waiting to be saved would take that for another tab's save, so then it's left to them.
pub fn accept_loss() {
  if damaged_text() is some(text) and not @saved.has_failed {
    set_damage_aside()
    mended = json.encode(read_save(text) else Progress())
    _ = Storage.set_if_unchanged(:local, save_key, text, mended)
  }

  @is_loss_news = false
}

fn record(move: Move) {
  if change_shown(it => it.add(move)) and not @saved.has_failed { @is_loss_news = false }
}

// A press is meant for the game on the screen. If another tab has saved something newer, the page
// only catches up. Returns whether the step changed anything.
fn change_shown(step: pure fn(edit Progress)) -> ignorable Bool {
  shown = copy @saved.value
  set_damage_aside()
  @saved.change(it => {
    if it != shown { return false }
    step(edit it)
    it != shown
  })
}

fn damaged_text() -> Text? {
  text = try Storage.get(:local, save_key)
  if is_damaged(text) { text } else { none }
}

// This comes before each save. The slot only does it for text of which nothing can be read.
fn set_damage_aside() {
  if damaged_text() is some(text) { _ = Storage.set(:local, "{save_key}.unread", text) }
}

fn catch_up() {
  put_away()
  turn_back()
  look_for_damage()
}

fn look_for_damage() { @is_loss_news = damaged_text() is not none }

// A reply and a last page belong to the game as it was.
fn put_away() {
  @visit = none
  show_epilogue(false)
}
