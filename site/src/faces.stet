// The neighbors, drawn round the middle of a head whose radius is 24.
import ./neighbors { Neighbor }
import ./telling { Reading }

pub table Mood | brows: Literal                   | mouth: Literal                             | mouth_fill: Literal {
  wicked       | "M-15-10l10 5M15-10l-10 5"       | "M-11 10q11 4 22-2q-8 17-22 2z"            | "white"
  furious      | "M-16-11l12 7M16-11l-12 7"       | "M-9 18q0-9 9-9t9 9q-9-3-18 0z"            | "#7d1f2e"
  serene       | "M-15-8q4 0 9-3M15-8q-4 0-9-3"   | "M-5 13q5 3 10 0"                          | "none"
  happy        | "M-15-9q5-4 9-1M15-9q-5-4-9-1"   | "M-9 10h18q-1 9-9 9t-9-9z"                 | "#b8364a"
  shocked      | "M-15-11q5-5 9-3M15-11q-5-5-9-3" | "M-5 15a5 5.5 0 1 0 10 0a5 5.5 0 1 0-10 0" | "#7d1f2e"
  peeved       | "M-15-6h11M15-11l-10 2"          | "M-7 15q7-4 14-1"                          | "none"
  sheepish     | "M-15-7l9-4M15-7l-9-4"           | "M-8 14q3-3 5 0t5 0t5-1"                   | "none"
}

// How a telling makes the doer of a deed look.
pub table mood_for(reading: Reading) -> Mood {
  :attack   => :wicked
  :revenge  => :furious
  :patience => :serene
  :kindness => :happy
}

pub table color(who: Neighbor) -> Literal {
  :agnes => "#e0679a"
  :boris => "#3f6fc4"
  :cleo  => "#f29b2e"
  :dev   => "#3aa76d"
  :edie  => "#27aeb5"
  :fitz  => "#b5653a"
}

pub table skin(who: Neighbor) -> Literal {
  :agnes => "#fbdcc4"
  :boris => "#f4bb9b"
  :cleo  => "#a86b45"
  :dev   => "#cf9463"
  :edie  => "#f7d3a8"
  :fitz  => "#f9cdb0"
}

// A whole neighbor, whose feet are 78 below the head. Arms depend on the scene, so they're left
// out.
pub view Figure(who: Neighbor, mood: Mood) {
  <path d="M-8 60v16h-6M8 60v16h6" fill="none" stroke-width="6"/>
  <path d="M-21 64q-3-44 21-44t21 44z" fill={color(who)}/>
  <path d="M0 35v.1M0 44v.1M0 53v.1" stroke-width="3.5"/>
  <Face who={who} mood={mood}/>
}

// An arm from the nearer shoulder to a hand at (x, y).
pub view Arm(who: Neighbor, x: Int, y: Int) {
  shoulder = if x < 0 { -12 } else { 12 }
  sleeve = "M{shoulder} 32Q{x * 3 / 4} 40 {x} {y}"

  <path d={sleeve} fill="none" stroke-width="11"/>
  <path d={sleeve} fill="none" stroke={color(who)} stroke-width="6.6"/>
  <circle cx={x} cy={y} r="5.5" fill={skin(who)}/>
}

pub view Face(who: Neighbor, mood: Mood) {
  <g class="face" data-who={who.name} data-mood={mood.name}>
    <HairBehind who={who}/>
    <path d="M-23-3a5 5 0 1 0 0 10M23-3a5 5 0 1 1 0 10" fill={skin(who)}/>
    <circle r="24" fill={skin(who)}/>
    <path
      d="M-16 7h1M16 7h-1"
      stroke="#ef5f6b"
      stroke-width="8"
      opacity={if mood == :sheepish { 0.8 } else { 0.3 }}
    />
    if who == :fitz {
      <path d="M-24 2q-2 30 24 33q26-3 24-33q-6 8-24 5q-18 3-24-5z" fill="#e08a3c"/>
    }
    <Eyes mood={mood}/>
    <path d={mood.mouth} fill={mood.mouth_fill} stroke-width="1.8"/>
    <path d="M-2 5q3 3 5-1" fill="none" stroke-width="1.6"/>
    <HairInFront who={who}/>
    <path d={mood.brows} fill="none" stroke-width="2.6"/>
  </g>
}

// A small face to set beside words.
pub view Cameo(who: Neighbor, mood: Mood) {
  <svg class="inked cameo" viewBox="-38 -46 76 82" aria-hidden="true">
    <Face who={who} mood={mood}/>
  </svg>
}

view Eyes(mood: Mood) {
  match mood {
    :serene => <path d="M-14-2q5 5 9 0M14-2q-5 5-9 0" fill="none"/>
    :happy => <path d="M-14 1q5-6 9 0M14 1q-5-6-9 0" fill="none"/>
    else => {
      for x in [-9, 9] {
        <circle
          cx={x}
          cy="-1"
          r={if mood == :shocked { 6.0 } else { 4.6 }}
          fill="white"
          stroke-width="1.2"
        />
        <path d="M{x + gaze(mood)} -1v.1" stroke-width="4.4"/>
      }
    }
  }
}

table gaze(mood: Mood) -> Int {
  :wicked or :furious => 1
  :shocked            => 0
  else                => -2
}

view HairBehind(who: Neighbor) {
  match who {
    :agnes => <circle cy="-30" r="11" fill="#e4e1ec"/>
    :boris => <path d="M-20-15q-14 2-10 14h60q4-12-10-14z" fill="#5b4a44"/>
    :cleo => <path
      d="M-22 12a11 11 0 0 1-9-19a13 13 0 0 1 10-20a14 14 0 0 1 21-7a14 14 0 0 1 21 7a13 13 0 0 1 10 20a11 11 0 0 1-9 19z"
      fill="#43302e"
    />
    :edie => <path d="M-30 20q-5-48 30-48t30 48z" fill="#39324f"/>
    :dev | :fitz => {}
  }
}

view HairInFront(who: Neighbor) {
  match who {
    :agnes => {
      <path d="M-25-2q-2-25 25-25t25 25q-6-14-25-18q-19 4-25 18z" fill="#e4e1ec"/>
      <path
        d="M-2-1a7.5 7.5 0 1 0-15 0a7.5 7.5 0 1 0 15 0h4a7.5 7.5 0 1 0 15 0a7.5 7.5 0 1 0-15 0"
        fill="none"
        stroke-width="1.5"
      />
    }
    :boris => <path
      d="M0 7q-8-5-13 1q-3 2-7-1q5 10 20 3q15 7 20-3q-4 3-7 1q-5-6-13-1z"
      fill="#5b4a44"
      stroke-width="1.4"
    />
    :cleo => <path d="M-24-9q24-19 48 0l-3-10q-21-16-42 0z" fill="#ffd23f"/>
    :dev => <path d="M-24-12q1-20 23-20q19 0 22 14q14 0 17 6q-30-5-62 0z" fill="#3aa76d"/>
    :edie => {
      <path d="M-25-4q0-22 25-22t25 22l-6-11h-38z" fill="#39324f"/>
      <path d="M-28-18q-6-14 24-17l1-5l1 5q28-2 24 13q-26-4-50 4z" fill="#27aeb5"/>
    }
    :fitz => {
      <circle cy="-37" r="5" fill="#fffbee"/>
      <path d="M-22-18q3-16 22-16t22 16z" fill="#55707f"/>
      <path d="M-25-12q25-7 50 0l-2-8q-23-7-46 0z" fill="#fffbee"/>
    }
  }
}

// The horns, thundercloud or halo that a telling puts over a head.
pub view Emblem(reading: Reading) {
  match reading {
    :attack => <path
      class="horns"
      d="M-21-19q-12-9-7-26q5 12 17 17zM21-19q12-9 7-26q-5 12-17 17z"
      fill="#e5352f"
    />
    :revenge => {
      <path
        class="cloud"
        d="M-16-40a7 7 0 0 1 1-14a11 11 0 0 1 19-3a9 9 0 0 1 12 5a6 6 0 0 1 0 12z"
        fill="#5d4d80"
      />
      <path d="M8-49l-8 12h6l-3 11l13-15h-7l5-8z" fill="#ffd23f" stroke-width="1.5"/>
    }
    :patience => {
      <ellipse class="halo" cy="-46" rx="19" ry="5.5" fill="none" stroke-width="7"/>
      <ellipse cy="-46" rx="19" ry="5.5" fill="none" stroke="#ffd23f" stroke-width="3.5"/>
    }
    :kindness => <Heart x={27} y={-36}/>
  }
}

pub view Heart(x: Int, y: Int) {
  <path d="M{x} {y}c-6-10-18 2 0 13c18-11 6-23 0-13z" fill="#f2587a" stroke-width="1.6"/>
}
