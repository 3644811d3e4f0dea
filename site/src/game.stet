// The page's state.
import ./dial { start_at }
import ./quarrels { Quarrel }
import ./telling { Telling }

pub var notch = 0
pub live version = Telling { circle: Quarrel.usual_week.circle(), start: start_at(@notch) }

pub fn turn_to(wanted: Int) { @notch = wanted }

pub fn turn_by(notches: Int) { turn_to(@notch + notches) }
