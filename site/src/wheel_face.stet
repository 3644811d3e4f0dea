// What's painted on the wheel: the neighbors round the rim, and their deeds across the middle.
import ./dial { point, seat_angle }
import ./faces { Emblem, Face, mood_for }
import ./neighbors { Neighbor }
import ./telling { Scene, Telling }

const rim = 190.0
const hub = 100.0

pub view WheelFace(version: Telling, rotation: F64) {
  for who in Neighbor.all { <Sector scene={version.scene(who)}/> }
  <circle r={hub} fill="#fffbee"/>
  for who in Neighbor.all {
    <Arrow scene={version.scene(who)}/>
    <Rider scene={version.scene(who)} place={version.place(who)} rotation={rotation}/>
  }
}

view Sector(scene: Scene) {
  angle = seat_angle(scene.deed.doer)

  <path
    class="sector reads-{scene.reading().name}"
    d="M0 0L{point(rim, angle - 30.0)}A{rim} {rim} 0 0 1 {point(rim, angle + 30.0)}z"
  />
}

// A neighbor turns against the wheel, and so stays upright.
view Rider(scene: Scene, place: Int, rotation: F64) {
  who = scene.deed.doer

  <g transform="translate({point(144.0, seat_angle(who))})">
    <g class="rider" style.rotate="{-rotation}deg">
      <g transform="translate(0 -3) scale(0.8)">
        <Face who={who} mood={mood_for(scene.reading())}/>
        <Emblem reading={scene.reading()}/>
      </g>
      <text class="name" y="38">"{place + 1}. {who.title}"</text>
    </g>
  </g>
}

// An arrow from a doer to their target, which is thicker the more harm it does.
view Arrow(scene: Scene) {
  from = seat_angle(scene.deed.doer) + 11.0
  to = seat_angle(scene.deed.target) - 11.0
  shaft = "M{point(hub - 5.0, from)}C{point(40.0, from)} {point(40.0, to)} {point(hub - 19.0, to)}"

  <g class="arrow reads-{scene.reading().name}" data-conduct={scene.deed.conduct.name}>
    <path class="clearance" d={shaft}/>
    <path class="shaft" d={shaft}/>
    <path class="head" d="M0 {4.0 - hub}l9 16h-18z" transform="rotate({to})"/>
  </g>
}

// What stays still while the wheel turns: the flag at the first deed, and the cut just before it.
pub view Marker(is_settled: Bool) {
  cut = "M{point(hub + 4.0, -30.0)}L{point(rim + 16.0, -30.0)}"

  <path d={cut} stroke="#fffbee" stroke-width="11"/>
  <path d={cut} stroke-dasharray="5 7"/>
  <g transform="rotate(-30) translate(0 -208)" fill="none">
    <path d="M-6 15l10-21M6 15l-10-21" stroke-width="3"/>
    <circle cx="-7" cy="-10" r="4.5"/>
    <circle cx="7" cy="-10" r="4.5"/>
  </g>
  <path d="M-64-208h128v20h-56l-8 9l-8-9h-56z" fill="#ffd23f"/>
  <text class="flag" y="-193">
    if is_settled { "ON THE RECORD" } else { "IT ALL BEGAN…" }
  </text>
  <path
    d="M{point(202.0, -22.0)}A202 202 0 0 1 0-202l-8-4m8 4l-8 5"
    transform="rotate(44)"
    fill="none"
  />
}
