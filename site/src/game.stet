// The page's state.
import ./dial { nearest_notch, start_at }
import ./mediation { Mediation }
import ./neighbors { Neighbor }
import ./quarrels { Quarrel }
import ./replies { reply }
import ./telling { Telling }

pub data Visit { door: Neighbor, words: Text }

pub var talks = Mediation(Quarrel.usual_week.circle())
pub var visit: Visit? = none
var chosen_notch = 0

// Whether the mediator has just tried to change a version that's already been believed.
pub var is_caught_out = false

pub live is_settled = @talks.settled_start() is not none
pub live notch = nearest_notch(@chosen_notch, @talks.settled_start() else start_at(@chosen_notch))
pub live version = Telling { circle: @talks.circle(), start: start_at(@notch) }

pub fn turn_to(wanted: Int) {
  if wanted == @notch { return }
  leave_doorstep()
  if @is_settled { @is_caught_out = true } else { @chosen_notch = wanted }
}

pub fn turn_by(notches: Int) { turn_to(@notch + notches) }

pub fn knock(door: Neighbor) {
  leave_doorstep()
  @visit = Visit { door, words: reply(@version, door, @talks.week.promised.has(door)) }
  start = @version.start
  _ = @talks.knock(start, door)
}

pub fn end_week() {
  leave_doorstep()
  _ = @talks.end_week()
}

fn leave_doorstep() {
  @visit = none
  @is_caught_out = false
}
