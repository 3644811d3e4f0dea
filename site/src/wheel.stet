// The wheel that chooses where the account begins.
import ./dial { angle_of, notch_degrees, to_notches, turn_between }
import ./game
import ./neighbors { Neighbor }
import ./turning
import ./wheel_face { Marker, ToldMark, WheelFace }

// A press that turns the wheel by fewer degrees than this is a tap.
const tap_degrees = 6.0

// A tap that comes this soon after the last, and this near it, is the rest of a double click. By
// then the wheel has brought another face under the pointer.
const double_click_ms = 500.0
const double_click_pixels = 20.0

// The faces lie between these distances from the middle, which are shares of the picture's width.
const hub_radius = 0.25
const rim_radius = 0.46

// Closer in than this, the least slip is a large angle, so the pointer has no hold on the wheel.
const axle_radius = 0.1

// Where and when the pointer went down or came up.
data Spot { x: F64, y: F64, ms: F64 }

data Grip { pointer: Int, pressed: Spot, pointer_angle: F64?, rotation: F64, traveled: F64 = 0.0 }

pub view Wheel() {
  var grip: Grip? = none
  var last_tap: Spot? = none
  live at_rest = -F64(turning.notch) * notch_degrees
  live rotation = @grip?.rotation else @at_rest

  fn take_hold(press: PointerEvent) {
    if press.button != 0 { return }
    if @grip is some(held) and held.pointer != press.id { return }
    @grip = Grip {
      pointer: press.id,
      pressed: spot_of(press),
      pointer_angle: pointer_angle(press),
      rotation: @at_rest,
    }
  }

  fn drag(move: PointerEvent) {
    held = @grip else return
    if held.pointer != move.id { return }
    turn = match (held.pointer_angle, pointer_angle(move)) {
      (some(from), some(to)) => turn_between(from, to)
      else => 0.0
    }

    @grip = Grip {
      ..held,
      pointer_angle: pointer_angle(move),
      rotation: held.rotation + turn,
      traveled: held.traveled + turn.abs(),
    }

    turning.turn_to(to_notches(-@rotation))
  }

  fn let_go(release: PointerEvent) {
    held = @grip else return
    if held.pointer != release.id { return }
    if held.traveled < tap_degrees { tap(held.pressed, release) }
    @grip = none
  }

  fn tap(pressed: Spot, release: PointerEvent) {
    is_repeat = @last_tap is some(last) and is_double_click(last, pressed)
    @last_tap = spot_of(release)
    if not is_repeat and is_on_rim(release) and pointer_angle(release) is some(angle) {
      turning.turn_by(to_notches(angle))
    }
  }

  <div class="turntable">
    <svg
      class="inked dial"
      class.held={@grip is not none}
      viewBox="-210 -210 420 420"
      role="img"
      aria-label={description(turning.version.start, game.told_start)}
      on.pointerdown={take_hold(event)}
      on.pointermove={drag(event)}
      on.pointerup={let_go(event)}
      on.pointercancel={if @grip?.pointer == event.id { @grip = none }}
    >
      <circle class="shadow" cx="4" cy="5" r="190"/>
      <g class="rotor" style.rotate="{@rotation}deg">
        if game.told_start is some(who) {
          <ToldMark who={who} place={turning.version.place(who)}/>
        }
        <WheelFace version={turning.version} rotation={@rotation}/>
      </g>
      <Marker is_on_record={turning.is_on_record}/>
    </svg>
    if turning.is_turned_away {
      <button class="small back" on.click={turning.turn_back()}>"Back to my story"</button>
    }
  </div>
}

fn description(start: Neighbor, told_start: Neighbor?) -> Text {
  mark = if told_start is some(who) {
    " with {who.title} marked as the beginning that you told,"
  } else {
    ""
  }

  "The circle of six deeds,{mark} cut so that it begins with {start.title}"
}

fn spot_of(pointer: PointerEvent) -> Spot {
  Spot { x: pointer.client_x, y: pointer.client_y, ms: pointer.time_stamp }
}

fn is_double_click(last: Spot, next: Spot) -> Bool {
  next.ms - last.ms <= double_click_ms
    and (next.x - last.x).hypot(next.y - last.y) <= double_click_pixels
}

fn pointer_angle(pointer: PointerEvent) -> F64? {
  if reach(pointer) < axle_radius * pointer.width { return none }
  angle_of(pointer.x - pointer.width / 2.0, pointer.y - pointer.height / 2.0)
}

fn is_on_rim(pointer: PointerEvent) -> Bool {
  hub_radius * pointer.width < reach(pointer) < rim_radius * pointer.width
}

// How far the pointer is from the middle, in pixels.
fn reach(pointer: PointerEvent) -> F64 {
  (pointer.x - pointer.width / 2.0).hypot(pointer.y - pointer.height / 2.0)
}
