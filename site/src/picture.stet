// The picture in a panel. The telling decides the backdrop and how the doer looks. What's done, and
// how it lands, depend on the deed alone.
import ./circle { Conduct }
import ./faces { Arm, Emblem, Face, Figure, Mood, mood_for }
import ./neighbors { Neighbor }
import ./props { Props }
import ./telling { Reading, Scene }

pub view Picture(scene: Scene) {
  deed = scene.deed

  <svg class="inked picture" viewBox="0 0 300 148" aria-hidden="true">
    <g transform="translate(48 64)"><Backdrop reading={scene.reading()}/></g>
    <path class="ground" d="M-5 128h310v30h-310z"/>
    <g class="doer" transform="translate(48 64)">
      <Arm who={deed.doer} x={-28} y={54}/>
      <Arm who={deed.doer} x={38} y={36}/>
      <Figure who={deed.doer} mood={mood_for(scene.reading())}/>
      <Emblem reading={scene.reading()}/>
    </g>
    <g class="target" transform="translate(252 64)">
      hand_height = if deed.conduct == :cruel { 8 } else if deed.conduct == :kind { 30 } else { 54 }
      <Arm who={deed.target} x={-36} y={hand_height}/>
      <Arm who={deed.target} x={36} y={hand_height}/>
      <Figure who={deed.target} mood={reaction(deed.conduct)}/>
    </g>
    <Props deed={deed}/>
    if scene.provocation is some(suffered) { <Memory culprit={suffered.doer}/> }
  </svg>
}

table reaction(conduct: Conduct) -> Mood {
  :cruel => :shocked
  :petty => :peeved
  :kind  => :happy
}

view Backdrop(reading: Reading) {
  <g class="backdrop" key={reading} fill="white" stroke="none" opacity="0.4">
    for degrees in 0..360 by 30 {
      <path d={ray(reading)} transform="rotate({degrees})"/>
    }
  </g>
}

table ray(reading: Reading) -> Literal {
  :attack   => "M0 0l52-14l62 14l-62 14z"
  :revenge  => "M36 0l50-9l-5 9l75-3l-92 15l5-10z"
  :patience => "M0 0l300-36v72z"
  :kindness => "M30 0q42-30 62 0q-20 30-62 0z"
}

// A thought bubble, in which the doer remembers who harmed them.
view Memory(culprit: Neighbor) {
  <g class="memory" fill="white" stroke-width="1.6">
    <circle cx="81" cy="39" r="2.4"/>
    <circle cx="89" cy="32" r="3.8"/>
    <ellipse cx="120" cy="22" rx="25" ry="19"/>
    <g transform="translate(120 24) scale(0.46)" stroke-width="2.6">
      <Face who={culprit} mood={:wicked}/>
    </g>
  </g>
}
