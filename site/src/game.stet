// The page's state.
import ./dial { nearest_notch, start_at }
import ./neighbors { Neighbor }
import ./quarrels { Quarrel }
import ./replies { reply }
import ./saving
import ./telling { Telling }

pub data Visit { door: Neighbor, words: Text }

pub live quarrel = saving.progress.quarrel
pub live par = @quarrel.par()
pub live last_homemade = saving.progress.last_homemade()
pub live talks = saving.progress.talks()
pub live has_begun = @talks.has_begun()
pub live ending = @talks.circle().ending()

// The editor takes the open quarrel's place on the screen, and leaves its game alone.
pub var is_editing = false

pub var is_epilogue_open = false
pub var wants_hint = false
pub var visit: Visit? = none

// The beginning of the version that this week's promises were made on.
pub live told = @talks.settled_start()
pub live is_settled = @told is not none

// Where the wheel points. It's no part of the game, and isn't saved.
pub var notch = nearest_notch(0, @told else :agnes)
pub live version = Telling { circle: @talks.circle(), start: start_at(@notch) }
pub live is_on_record = @told is some(start) and start == @version.start
pub live is_turned_away = @is_settled and not @is_on_record

// Under the banner "ON THE RECORD", the comic shows the version that the promises were made on.
tested claim if @is_on_record { @version == @talks.week.version }

// A last page is never left waiting, to open on some later ending that nobody asked to read.
tested claim if @is_epilogue_open { @ending is not none }

pub fn best_weeks(of: Quarrel) -> Int? { saving.progress.best_weeks(of) }

pub fn collection() -> List<Quarrel> { saving.progress.collection() }

pub fn is_won() -> Bool { @ending is some(:kind) }

pub fn open_quarrel(chosen: Quarrel) {
  put_away()
  @wants_hint = false
  close_editor()
  saving.open(chosen)
  turn_back()
}

pub fn open_your_own() {
  if @last_homemade is some(last) and not @is_editing { open_quarrel(last) } else { open_editor() }
}

pub fn open_editor() {
  show_epilogue(false)
  @is_editing = true
}

pub fn close_editor() {
  if @is_editing { Window.scroll("html", 0, 0) }
  @is_editing = false
}

// A game or a medal only changes by way of the save, and no way of turning writes to that.
pub fn turn_to(wanted: Int) {
  claim never uses Storage except [Storage.get]

  if wanted == @notch { return }
  @visit = none
  @notch = wanted
}

pub fn turn_by(notches: Int) {
  claim never uses Storage except [Storage.get]

  turn_to(@notch + notches)
}

pub fn turn_back() {
  claim never uses Storage except [Storage.get]

  if @told is some(start) { turn_to(nearest_notch(@notch, start)) }
}

pub fn knock(door: Neighbor) {
  @visit = Visit { door, words: reply(@talks, @version.start, door) }
  saving.add(:knock(@version.start, door))
}

pub fn end_week() {
  if @is_settled {
    put_away()
    saving.add(:end_week)
    @wants_hint = false
  }

  show_epilogue(@ending is not none)
}

pub fn show_epilogue(is_open: Bool) { @is_epilogue_open = is_open }

pub fn toggle_hint() { @wants_hint = not @wants_hint }

pub fn undo() {
  if not @has_begun { return }
  takes_back_a_week = not @is_settled
  put_away()
  saving.undo()
  if takes_back_a_week { turn_back() }
}

pub fn start_over(chosen: Quarrel) {
  put_away()
  saving.start_over(chosen)
}

// The save is no longer the one that this tab last saw.
pub fn catch_up() {
  put_away()
  turn_back()
}

// A reply and a last page belong to the game as it was.
fn put_away() {
  @visit = none
  show_epilogue(false)
}
