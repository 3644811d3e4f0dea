// What each neighbor does the deed with. In a panel, the doer's hand is at (86, 100), the target's
// head is at (252, 64), and both stand on y = 140.
import ./circle { Conduct, Deed }
import ./faces { Face, Heart }
import ./neighbors { Neighbor }

pub view Props(deed: Deed) {
  <g class="props" data-conduct={deed.conduct.name}>
    match deed.doer {
      :agnes => <Hose conduct={deed.conduct}/>
      :boris => <Trombone conduct={deed.conduct}/>
      :cleo => <Baking conduct={deed.conduct}/>
      :dev => <LeafBlower conduct={deed.conduct}/>
      :edie => <Easel conduct={deed.conduct} sitter={deed.target}/>
      :fitz => <Mabel conduct={deed.conduct}/>
    }
  </g>
}

pub view Noise(word: Str, x: Int, y: Int, size: Int) {
  <text transform="translate({x} {y}) rotate(-7)" font-size={size} stroke-width={size / 6 + 1}>
    {word}
  </text>
}

// A colored line with an outline.
view Tube(path: Str, color: Literal, width: Int) {
  <path d={path} fill="none" stroke-width={width + 4}/>
  <path d={path} fill="none" stroke={color} stroke-width={width}/>
}

view Hose(conduct: Conduct) {
  <Tube path="M84 106q-4 20 8 28t22 0t-12-6t-18 14" color="#3aa76d" width={3}/>
  <path d="M88 95l18-8l4 11l-19 5z" fill="#ffd23f"/>
  match conduct {
    :cruel => {
      <path
        d="M110 90q56-26 104-16l2-14l11 19l7 7l22 3l22-7l-7 14l13 11l-19 1l1 17l-15-11l-11 15l-6-17l-17 5l3-17q-50-20-109-5z"
        fill="#7fd4f5"
      />
      <path d="M150 82q40-8 76 7M238 99l17 3" fill="none" stroke="white"/>
      <Noise word="SPLOOSH!" x={162} y={64} size={20}/>
    }
    :petty => {
      <ellipse cx="232" cy="141" rx="26" ry="4.5" fill="#7fd4f5"/>
      <Tube path="M111 92q80-22 118 46" color="#7fd4f5" width={3}/>
      <Noise word="dribble" x={168} y={76} size={16}/>
    }
    :kind => {
      <path
        d="M113 90q30-22 48 4M113 89q46-34 70-2M113 88q60-46 90 4"
        fill="none"
        stroke="#2b9bd0"
        stroke-dasharray="2 6"
      />
      <Tulip x={162} y={114}/>
      <Tulip x={183} y={108}/>
      <Tulip x={203} y={116}/>
    }
  }
}

view Tulip(x: Int, y: Int) {
  <Tube path="M{x} {y}V140l7-11" color="#3aa76d" width={2}/>
  <path d="M{x} {y}q-11-1-8-16l5 5l3-6l3 6l5-5q3 15-8 16z" fill="#f2587a"/>
}

view Trombone(conduct: Conduct) {
  <Tube path="M58 78h14q4 0 4 6v6h62a5 5 0 0 1 0 10h-46" color="#ffd23f" width={3}/>
  <path d="M76 75q40 1 54-15v36q-14-16-54-15z" fill="#ffd23f"/>
  <ellipse cx="131" cy="78" rx="5" ry="18" fill="#c98a1b"/>
  match conduct {
    :cruel => {
      <path d="M146 56l66-30M152 62l52-15M152 96l52 9M146 103l66 19" stroke-width="3"/>
      <Noise word="BWAAP!" x={182} y={86} size={21}/>
    }
    :petty => <Noise word="parp." x={172} y={82} size={16}/>
    :kind => {
      <path d="M157 80v-22l17-5v22M197 94v-22l9 5" fill="none"/>
      <path d="M154 81h-1M171 76h-1M194 95h-1" stroke-width="8"/>
      <Heart x={200} y={42}/>
    }
  }
}

view Baking(conduct: Conduct) {
  if conduct != :cruel { <path d="M84 93h66l-7 6h-52z" fill="white"/> }
  match conduct {
    :cruel => {
      <path d="M100 92q40-16 96-16M116 98q36-10 74-10" fill="none" stroke-dasharray="16 7"/>
      <path
        d="M228 42q6-16 13-6q14-8 12 6q10 6-1 12q-6 6-1 14q6 8-3 11q3 22-5 20q-4-2-4-11q-9 8-12-4z"
        fill="#fff3b0"
      />
      <path d="M229 39l-13 8l-2 32l12 9z" fill="#d9964a"/>
      <Noise word="SPLAT!" x={166} y={65} size={23}/>
    }
    :petty => {
      <path d="M104 93q0-17 16-17t16 17z" fill="#463a3c"/>
      <path d="M114 70q-5-6 0-11t0-11M127 70q-5-6 0-11t0-11" fill="none" stroke="#6f6875"/>
      <Noise word="clonk" x={178} y={84} size={16}/>
    }
    :kind => {
      <path d="M93 93v-27h48v27z" fill="#b5653a"/>
      <path
        d="M91 72q-1-13 8-13h36q9 0 8 13q-6 9-13 0q-6 9-13 0q-7 9-13 0q-7 9-13 0z"
        fill="#ffd3e0"
      />
      <circle cx="117" cy="54" r="5" fill="#e5352f"/>
      <Heart x={185} y={62}/>
    }
  }
}

view LeafBlower(conduct: Conduct) {
  <path d="M106 100l36 2v11l-36 2z" fill="#8b8d9b"/>
  <rect x="80" y="98" width="30" height="22" rx="8" fill="#f29b2e"/>
  match conduct {
    :cruel => {
      <path
        d="M198 143l8-16l-3-11l13-7l2-13l14-2l6-9l14 4l13-5l7 10l14 3l1 13l10 8l1 25z"
        fill="#c9772b"
      />
      for i in 0..14 {
        <Leaf x={156 + i * 10} y={92 + i * 17 % 42} degrees={i * 77}/>
      }
      <Leaf x={248} y={36} degrees={20}/>
      <Noise word="FWOOM!" x={160} y={74} size={22}/>
    }
    :petty => {
      for i in 0..3 {
        <Leaf x={168 + i * 25} y={106 + i * 14} degrees={i * 70}/>
      }
      <Noise word="pfft" x={160} y={84} size={16}/>
    }
    :kind => {
      <Leaf x={174} y={88} degrees={60}/>
      <Leaf x={188} y={88} degrees={130}/>
      <path d="M168 93h26l-5 9q24 14 16 39h-48q-8-25 16-39z" fill="#e8cf9c"/>
      <Heart x={181} y={118}/>
    }
  }
}

view Leaf(x: Int, y: Int, degrees: Int) {
  <path
    d="M-9 0q8-11 18 0q-10 11-18 0h12h-16"
    transform="translate({x} {y}) rotate({degrees})"
    fill="#f7b538"
    stroke-width="1.5"
  />
}

view Easel(conduct: Conduct, sitter: Neighbor) {
  <Tube path="M140 112l-8 28M172 112l8 28M88 98l19-12" color="#b5653a" width={2}/>
  <rect x="120" y="46" width="72" height="72" fill="#fffbee"/>
  <g class="sitter" transform="translate(156 88) scale(0.8)">
    <Face who={sitter} mood={if conduct == :kind { :serene } else { :sheepish }}/>
    match conduct {
      :cruel => {
        <path d="M-23-12l-7-24l21 12zM23-12l7-24l-21 12z" fill="#ff9db5"/>
        <ellipse cy="10" rx="14" ry="10" fill="#ff9db5"/>
        <path d="M-5 8v4M5 8v4" stroke-width="4"/>
      }
      :petty => <circle cy="6" r="7" fill="#e5352f"/>
      :kind => <path d="M-18-22l-5-23l13 10l10-13l10 13l13-10l-5 23z" fill="#ffd23f"/>
    }
  </g>
  if conduct == :cruel { <Noise word="OINK!" x={186} y={40} size={22}/> }
}

view Mabel(conduct: Conduct) {
  match conduct {
    :cruel => {
      <path d="M100 118l24-6M108 128l22-7"/>
      <g transform="translate(166 102) rotate(12)"><Goose is_flying={true}/></g>
      <Noise word="HONK!" x={186} y={44} size={22}/>
    }
    :petty => {
      <g transform="translate(136 116)"><Goose is_flying={false}/></g>
      <Noise word="hsss" x={194} y={64} size={16}/>
    }
    :kind => {
      <g transform="translate(144 116)"><Goose is_flying={false}/></g>
      <path d="M172 106q13-56 28 0" fill="none"/>
      for x in [180, 192] { <ellipse cx={x} cy="103" rx="5.5" ry="7" fill="white"/> }
      <path d="M169 105h34l-5 16h-24z" fill="#d9964a"/>
      <Heart x={196} y={48}/>
    }
  }
}

view Goose(is_flying: Bool) {
  <Tube path="M-6 12v12h5M6 12v12h5" color="#f29b2e" width={2}/>
  <path d="M-32-12q20 6 38-2q6-4 5-22q0-12 11-12t9 14l-8 4q8 46-21 45q-28 0-34-27z" fill="white"/>
  <path d="M30-43l15 2l-11 4l10 4l-14 1z" fill="#f29b2e" stroke-width="1.6"/>
  <path d="M23-40v.1" stroke-width="4"/>
  <path
    d={if is_flying { "M6-4q-4-30-34-36l4 11l-9 1l9 9l-6 4l18 13" } else { "M-16-2q10 14 24 0" }}
    fill="white"
  />
}
