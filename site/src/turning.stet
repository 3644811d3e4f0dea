// Where the wheel points, and so which version is showing. It's no part of the game, and isn't
// saved.
import ./dial { nearest_notch, start_at }
import ./game
import ./screen
import ./telling { Telling }

pub var notch = nearest_notch(0, game.told_start else :agnes)
pub live version = Telling { circle: game.talks.circle(), start: start_at(@notch) }
pub live is_on_record = game.told_start is some(start) and start == @version.start
pub live is_turned_away = game.has_told and not @is_on_record

// Under the banner "ON THE RECORD", the comic shows the version that the promises were made on.
tested claim if @is_on_record { @version == game.talks.week.version }

// A game or a medal only changes by way of the save, and no way of turning writes to that.
pub fn turn_to(wanted: Int) {
  claim never uses Storage except [Storage.get]

  if wanted == @notch { return }
  screen.show_reply(none)
  @notch = wanted
}

pub fn turn_by(notches: Int) {
  claim never uses Storage except [Storage.get]

  turn_to(@notch + notches)
}

pub fn turn_back() {
  claim never uses Storage except [Storage.get]

  if game.told_start is some(start) { turn_to(nearest_notch(@notch, start)) }
}
