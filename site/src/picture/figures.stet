// The people and the furniture. Each is drawn around the middle of its first square.
import ../rules/deck { Kind, Shape }
import ./measures { square_size }

// `facing` is 1 for the right and -1 for the left.
pub view Figure(kind: Kind, shape: Shape, facing: Int = 1) {
  match kind {
    :table => if shape == :crosswise { <CrosswiseTable/> } else { <Table/> }
    :piano => if shape == :crosswise { <CrosswisePiano/> } else { <Piano/> }
    :sleeper => <Sleeper facing={facing}/>
    :trolley => <Trolley/>
  }
}

view Wheel(x: Int, y: Int, radius: Int = 6) {
  <circle class="opaque" cx={x} cy={y} r={radius}/>
  <path class="fine" d="M{x - radius} {y} h{radius * 2} M{x} {y - radius} v{radius * 2}"/>
}

view Table() {
  <path d="M-28 24 v10 M128 24 v10"/>
  <Wheel x={-28} y={39}/>
  <Wheel x={128} y={39}/>
  <path class="opaque" d="M-34 -33 L134 -34 L143 23 L-43 24 Z"/>
  <path class="fine" d="M-38 -5 H138"/>
  <path
    class="hatching"
    d="M-30 17 l22 -44 l-2 44 l22 -44 l-2 44 l22 -44 l-2 44 M64 17 l18 -44 l2 44 l18 -44 l2 44 l18 -44 l4 44"
  />
  <path class="net shaded" d="M47 27 V8 L53 -48 V-33 Z"/>
}

view CrosswiseTable() {
  <path d="M-27 124 v10 M27 124 v10"/>
  <Wheel x={-27} y={139}/>
  <Wheel x={27} y={139}/>
  <path class="opaque" d="M-32 -38 L32 -39 L39 123 L-39 124 Z"/>
  <path class="fine" d="M0 -38 V123"/>
  <path
    class="hatching"
    d="M-25 -14 l50 -16 l-50 36 l50 -16 l-52 36 l54 -16 M-28 80 l56 -16 l-57 34 l58 -16 l-58 34 l58 -14"
  />
  <path class="net shaded" d="M-42 54 V35 H42 V54 V50 H-42 M-21 35 v15 M0 35 v15 M21 35 v15"/>
}

view Sleeper(facing: Int) {
  <g transform="scale({facing} 1)">
    // The chair.
    <path d="M-45 -20 L14 34 M-30 32 L34 12"/>
    <path class="shaded" d="M-45 -20 Q-26 36 34 12 Q-12 16 -45 -20"/>
    <Wheel x={-28} y={34} radius={11}/>
    <Wheel x={18} y={37} radius={8}/>
    // Mr. Fenn, under a rug and a hat.
    <path class="opaque" d="M-26 -6 Q-6 -20 8 0 Q26 -6 38 14 L30 19 Q-10 28 -26 -6 Z"/>
    <path class="fine" d="M-6 -8 l-8 19 M6 0 l-6 18 M18 1 l-4 18 M28 5 l-3 13"/>
    <path class="bold" d="M37 17 l7 -9"/>
    <circle class="opaque" cx="-28" cy="-19" r="13"/>
    <path class="solid" d="M-41 -27 l-2 -11 l20 -7 l5 11 z"/>
    <path d="M-48 -24 L-11 -36"/>
    <path class="fine" d="M-28 -22 q3 4 7 -1 M-26 -12 q5 -6 11 -3"/>
    <path d="M-8 -10 Q8 -10 15 -23"/>
    <ellipse class="solid" cx="22" cy="-33" rx="9" ry="11" transform="rotate(30 22 -33)"/>
  </g>
  <g transform="translate({facing * -24} -52)">
    <path class="snore fine" d="M0 0 h8 l-8 8 h8 M12 -17 h11 l-11 11 h11"/>
  </g>
}

view Trolley() {
  <path d="M-43 -14 q11 -4 12 10 V32 M31 -4 V32"/>
  <path class="opaque" d="M-33 -5 h66 v6 h-66 z M-31 22 h62 v5 h-62 z"/>
  <Wheel x={-28} y={38}/>
  <Wheel x={28} y={38}/>

  // A teapot, a cup and a cake.
  <path class="opaque" d="M-16 -7 c-12 -26 30 -26 18 0 z"/>
  <path
    class="fine"
    d="M-18 -22 c-12 -2 -10 12 0 10 M4 -14 q8 0 9 -12 M-7 -27 v-4 M13 -32 q-4 -5 1 -8 t0 -8"
  />
  <path class="solid fine" d="M17 -16 h12 q0 9 -6 9 t-6 -9 z"/>
  <path class="shaded fine" d="M-13 21 v-9 q13 -7 26 0 v9"/>
}

view Piano() {
  <Wheel x={-28} y={40}/>
  <Wheel x={128} y={40}/>
  <path class="opaque" d="M-38 -42 H138 V33 H-38 Z M-43 -43 H143"/>
  <path class="fine" d="M-27 -32 h44 v22 h-44 z M83 -32 h44 v22 h-44 z M42 33 v7 M58 33 v7"/>
  <path class="fine" d="M44 -15 v-16 l15 -3 v16"/>
  <path class="bold" d="M41 -14 h1 M56 -17 h1"/>
  <Keyboard/>
}

view CrosswisePiano() {
  <g transform="translate(0 {square_size}) rotate(-90)"><Piano/></g>
}

view Keyboard() {
  <path class="solid" d="M-38 0 H138 l5 20 H-43 Z"/>
  for note in 0..14 {
    if note % 7 is not 2 | 6 { <path class="sharp" d="M{note * 13 - 28} 1 v10"/> }
  }
}

pub view Player(facing: Int) {
  <g transform="scale({facing} 1)">
    <path d="M-14 20 l-5 22 h-6 M-2 20 l5 22 h8 M-18 -6 q-14 8 -3 18 M1 -6 Q13 -9 17 -23"/>
    <path class="opaque" d="M-18 -9 q10 -5 20 0 l3 30 h-26 z"/>
    <path d="M-18 1 h20 M-19 11 h22"/>
    <circle class="opaque" cx="-8" cy="-24" r="12"/>
    <path class="solid" d="M-20 -30 q10 -19 23 -2 l6 1 z"/>
    <path d="M-3 -24 v1"/>
    <ellipse class="shaded" cx="22" cy="-33" rx="9" ry="11" transform="rotate(25 22 -33)"/>
  </g>
}

pub view Wedge() {
  <path class="opaque" d="M-34 24 L20 26 L20 -12 Z"/>
  <path class="solid" d="M-34 24 L-20 10 L33 -24 L20 -12 Z"/>
  <path class="shaded" d="M20 26 L33 12 V-24 L20 -12 Z"/>
  <path class="fine" d="M-10 19 q12 -4 24 0 M4 10 q5 -2 10 -1"/>
}
