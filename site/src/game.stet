// The open quarrel's game, and what each step in it does to the save, the wheel and the screen.
import ./neighbors { Neighbor }
import ./quarrels { Quarrel }
import ./replies { reply }
import ./saving
import ./screen
import ./turning

pub live quarrel = saving.progress.quarrel
pub live par = @quarrel.par()
pub live last_homemade = saving.progress.last_homemade()
pub live talks = saving.progress.talks()
pub live has_begun = @talks.has_begun()
pub live ending = @talks.circle().ending()

// A version counts as told once it has won a promise. This is where this week's begins.
pub live told_start = @talks.told_start()
pub live has_told = @told_start is not none

pub fn best_weeks(of: Quarrel) -> Int? { saving.progress.best_weeks(of) }

pub fn collection() -> List<Quarrel> { saving.progress.collection() }

pub fn is_won() -> Bool { @ending is some(:kind) }

pub fn open_quarrel(chosen: Quarrel) {
  screen.put_away()
  screen.show_hint(false)
  screen.close_editor()
  saving.open(chosen)
  turning.turn_back()
}

pub fn open_your_own() {
  if @last_homemade is some(last) and not screen.is_editing {
    open_quarrel(last)
  } else {
    screen.open_editor()
  }
}

pub fn knock(door: Neighbor) {
  start = turning.version.start
  screen.show_reply(reply(@talks, start, door))
  saving.add(:knock(start, door))
}

pub fn end_week() {
  if @has_told {
    screen.put_away()
    saving.add(:end_week)
    screen.show_hint(false)
  }

  screen.show_epilogue(@ending is not none)
}

pub fn undo() {
  if not @has_begun { return }
  takes_back_a_week = not @has_told
  screen.put_away()
  saving.undo()
  if takes_back_a_week { turning.turn_back() }
}

pub fn start_over(chosen: Quarrel) {
  screen.put_away()
  saving.start_over(chosen)
}

// The save is no longer the one that this tab last saw.
pub fn catch_up() {
  screen.put_away()
  turning.turn_back()
}
