import ./circle { Conduct }
import ./faces { Face, Figure, Mood, color }
import ./mediation { Answer }
import ./neighbors { Neighbor }
import ./props { Noise }

// Its owner watches from the window until there's a knock, and goes back there after slamming the
// door. One who has promised stays in the doorway all week, even to reject a version.
pub view House(who: Neighbor, conduct: Conduct, has_promised: Bool, answer: Answer?) {
  is_slammed = answer is some(:rejects) and not has_promised
  is_open = has_promised or (answer is not none and not is_slammed)
  mood = expression(answer, conduct, has_promised)

  <svg class="inked house" viewBox="0 0 160 108" aria-hidden="true">
    <path d="M112 20V3h14v17" fill="#c9772b"/>
    <path d="M12 30h136v80H12z" fill="#fffbee"/>
    <path d="M3 34L26 10h108l23 24z" fill={color(who)}/>
    <rect
      x="24"
      y="45"
      width="52"
      height="46"
      fill={if conduct == :kind { "#ffe99a" } else { "#c5d5e4" }}
    />
    <path d="M92 110V62a22 20 0 0 1 44 0v48z" fill={if is_open { "#ffe99a" } else { color(who) }}/>
    if is_open {
      <path d="M50 45v46M24 68h52"/>
      <path d="M136 58l10-9v60h-10z" fill={color(who)}/>
      <g class="in-doorway" transform="translate(114 72) scale(0.66)" stroke-width="2.8">
        <Figure who={who} mood={mood}/>
      </g>
    } else {
      <g transform="translate(50 72) scale(0.62)" stroke-width="2.8">
        <Face who={who} mood={mood}/>
      </g>
      <circle cx="114" cy="66" r="5" fill="#ffd23f"/>
      <path d="M106 88h16" stroke-width="4"/>
    }
    <path d="M21 91h58l-3 8H24z" fill="#b5653a"/>
    if conduct == :kind {
      for x in [24, 33, 67, 76] {
        <circle cx={x} cy="87" r="4.5" fill="#f2587a" stroke-width="1.5"/>
      }
    }
    if is_slammed { <Noise word="SLAM!" x={116} y={58} size={24}/> }
  </svg>
}

// The answer is that of the last knock, if it was at this door. Whoever promises looks sheepish
// then, and for the rest of the week.
table expression(answer: Answer?, conduct: Conduct, has_promised: Bool) -> Mood {
  _                      | :kind | _    => :happy
  some(:rejects)         | _     | _    => :furious
  some(:promises)        | _     | _    => :sheepish
  _                      | _     | true => :sheepish
  some(:feels_justified) | _     | _    => :serene
  _                      | _     | _    => :peeved
}
