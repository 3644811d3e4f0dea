// What's painted on the wheel: the neighbors round the rim, and their deeds across the middle.
import ./circle { Circle }
import ./dial { point, seat_angle }
import ./faces { Emblem, Face, color, mood_for }
import ./neighbors { Neighbor }
import ./telling { Scene, Telling }

const rim = 190.0
const hub = 100.0
const fan_degrees = 10.0

pub view WheelFace(version: Telling, rotation: F64) {
  for who in Neighbor.all {
    <Sector who={who} class="reads-{version.scene(who).reading().name}"/>
  }
  <circle r={hub} fill="#fffbee"/>
  for who in Neighbor.all {
    <Arrow circle={version.circle} doer={who} class="reads-{version.scene(who).reading().name}"/>
    <Rider scene={version.scene(who)} place={version.place(who)} rotation={rotation}/>
  }
}

// A tab that sticks out from behind the rim, at the beginning of the version that was told. At the
// top, the banner takes its place.
pub view ToldMark(who: Neighbor, place: Int) {
  <g class="told" data-who={who.name} transform="rotate({seat_angle(who)}) translate(0 -198)">
    <rect x="-43" y="-10" width="86" height="30" rx="5" fill="#ffd23f"/>
    // In the lower half it would otherwise be upside down.
    <text y="4" transform="rotate({if 2 <= place <= 4 { 180 } else { 0 }})">"MY STORY"</text>
  </g>
}

// A whole wheel with no beginning, on which each neighbor and their arrow share a color.
pub view TangleWheel(tangle: Circle) {
  live habits = Neighbor.all.map(who => {
    "{who.title} is {tangle.deed(who).conduct.name} to {tangle.deed(who).target.title}"
  })

  <svg class="inked tangle" viewBox="-194 -194 388 388" role="img" aria-label={@habits.join(", ")}>
    for who in Neighbor.all {
      <g class="own" style.color={color(who)}><Sector who={who}/></g>
    }
    <circle r={hub} fill="#fffbee"/>
    for who in Neighbor.all {
      <g class="own" style.color={color(who)}><Arrow circle={tangle} doer={who}/></g>
      <g transform="translate({point(144.0, seat_angle(who))})">
        <g transform="translate(0 -5) scale(0.85)">
          <Face
            who={who}
            mood={if tangle.deed(who).conduct == :cruel { :wicked } else { :peeved }}
          />
        </g>
        <text y="36">{who.title}</text>
      </g>
    }
  </svg>
}

view Sector(who: Neighbor, ...path) {
  angle = seat_angle(who)

  <path
    class="sector"
    d="M0 0L{point(rim, angle - 30.0)}A{rim} {rim} 0 0 1 {point(rim, angle + 30.0)}z"
    ...
  />
}

// A neighbor turns against the wheel, and so stays upright.
view Rider(scene: Scene, place: Int, rotation: F64) {
  who = scene.deed.doer

  <g transform="translate({point(144.0, seat_angle(who))})">
    <g class="rider" style.rotate="{-rotation}deg">
      <g transform="translate(0 -3) scale(0.8)">
        <Face who={who} mood={mood_for(scene.reading())}/>
        <Emblem reading={scene.reading()}/>
      </g>
      <text class="name" y="38">"{place + 1}. {who.title}"</text>
    </g>
  </g>
}

// An arrow from a doer to their target, which is thicker the more harm it does.
view Arrow(circle: Circle, doer: Neighbor, ...g) {
  from =
    seat_angle(doer) + 11.0 + fan_degrees * F64(max(picking_on(circle, doer).size - 1, 0)) / 3.0
  to = landing(circle, doer)
  shaft = "M{point(hub - 5.0, from)}C{point(40.0, from)} {point(40.0, to)} {point(hub - 19.0, to)}"

  <g class="arrow" data-conduct={circle.deed(doer).conduct.name} ...>
    <path class="clearance" d={shaft}/>
    <path class="shaft" d={shaft}/>
    <path class="head" d="M0 {4.0 - hub}l9 16h-18z" transform="rotate({to})"/>
  </g>
}

// Arrows at one neighbor fan out, so that each has a head to be seen.
fn landing(circle: Circle, doer: Neighbor) -> F64 {
  target = circle.deed(doer).target
  crowd = picking_on(circle, target)
  place = crowd.find(doer) else panic("everyone picks on their own target")
  seat_angle(target) - 11.0 + fan_degrees * (F64(crowd.size - 1) / 2.0 - F64(place))
}

// Clockwise from their target, so that their arrows don't cross as they land.
fn picking_on(circle: Circle, target: Neighbor) -> List<Neighbor> {
  List.filled_by(6, seats => target.after(seats)).filter(who => circle.deed(who).target == target)
}

// What stays still while the wheel turns: the flag at the first deed, and the cut just before it.
pub view Marker(is_on_record: Bool) {
  cut = "M{point(hub + 4.0, -30.0)}L{point(rim + 16.0, -30.0)}"

  <path d={cut} stroke="#fffbee" stroke-width="11"/>
  <path d={cut} stroke-dasharray="5 7"/>
  <g transform="rotate(-30) translate(0 -208)" fill="none">
    <path d="M-6 15l10-21M6 15l-10-21" stroke-width="3"/>
    <circle cx="-7" cy="-10" r="4.5"/>
    <circle cx="7" cy="-10" r="4.5"/>
  </g>
  <path d="M-64-208h128v20h-56l-8 9l-8-9h-56z" fill="#ffd23f"/>
  <text class="flag" y="-193">
    if is_on_record { "ON THE RECORD" } else { "IT ALL BEGAN…" }
  </text>
  <path
    d="M{point(202.0, -22.0)}A202 202 0 0 1 0-202l-8-4m8 4l-8 5"
    transform="rotate(44)"
    fill="none"
  />
}
