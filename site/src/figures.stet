// The marchers' pictures. Each stands at the origin and faces left. Only its coat has one of the
// four colors, so that nothing else can be mistaken for it.
import ./marcher { Kind, Marcher }

pub view Figure(marcher: Marcher) {
  <svg class="figure coat-{marcher.color.name}" viewBox="-65 -140 130 146" aria-hidden="true">
    <ellipse class="shadow" rx="40" ry="5"/>
    if marcher.kind != :snail {
      <path class="leg" d="M -10 -28 V -2 h -9"/>
      <path class="leg hind" d="M 12 -28 V -2 h -9"/>
    }
    <g class="body">
      <Body kind={marcher.kind}/>
      if marcher.has_hat { <g transform={hat_place(marcher.kind)}><Hat/></g> }
    </g>
  </svg>
}

table hat_place(kind: Kind) -> Str {
  :duck   => "translate(-16 -95) rotate(8)"
  :cat    => "translate(-8 -96) rotate(-4)"
  :pig    => "translate(2 -82) rotate(6)"
  :snail  => "translate(18 -70) rotate(10)"
  :teapot => "translate(0 -84) rotate(-6)"
  :boot   => "translate(14 -96) rotate(5)"
  :clock  => "translate(0 -95)"
  :cake   => "translate(0 -84) rotate(-6)"
}

view Hat() {
  <g class="hat">
    <path class="felt" d="M -16 -2 L -19 -38 Q 0 -43 19 -38 L 16 -2 Z"/>
    <path class="cream" d="M -16.4 -6 L -17 -15 H 17 L 16.4 -6 Z"/>
    <rect class="felt" x="-27" y="-5" width="54" height="6" rx="3"/>
  </g>
}

view Eye(x: Int, y: Int) {
  <circle class="cream thin" cx={x} cy={y} r="6"/>
  <circle class="dot" cx={x - 2} cy={y} r="2.8"/>
}

view Body(kind: Kind) {
  match kind {
    :duck => <Duck/>
    :cat => <Cat/>
    :pig => <Pig/>
    :snail => <Snail/>
    :teapot => <Teapot/>
    :boot => <Boot/>
    :clock => <AlarmClock/>
    :cake => <Cake/>
  }
}

view Duck() {
  <g class="duck">
    <path
      class="coat"
      d="M -28 -60 C -44 -40 -30 -22 2 -22 C 34 -22 50 -44 48 -72 C 36 -60 22 -62 2 -63 Z"
    />
    <path class="shade" d="M -6 -48 C -2 -30 26 -30 33 -52 C 20 -48 8 -54 -6 -48 Z"/>
    <circle class="coat" cx="-19" cy="-77" r="22"/>
    <path class="beak" d="M -36 -80 Q -46 -76 -59 -78 Q -60 -64 -35 -66 Q -31 -73 -36 -80 Z"/>
    <Eye x={-22} y={-82}/>
  </g>
}

view Cat() {
  <g class="cat">
    <path
      class="coat"
      d="M 24 -30 C 56 -30 56 -58 48 -74 C 44 -82 35 -78 38 -70 C 44 -56 42 -42 24 -42 Z"
    />
    <ellipse class="coat" cx="3" cy="-44" rx="27" ry="23"/>
    <path
      class="coat"
      d="M -36 -82 L -39 -111 L -18 -97 H 2 L 23 -111 L 20 -82 C 26 -46 -42 -46 -36 -82 Z"
    />
    <Eye x={-20} y={-80}/>
    <Eye x={2} y={-80}/>
    <path class="dot" d="M -14 -72 h 8 l -4 5 Z"/>
    <path
      class="thin"
      d="M -16 -64 q 4 3 6 -3 q 2 6 6 3 M -28 -70 l -20 -3 M -28 -66 l -19 5 M 10 -70 l 20 -3 M 10 -66 l 19 5"
    />
  </g>
}

view Pig() {
  <g class="pig">
    <path d="M 43 -58 c 14 2 16 -14 8 -13 c -7 1 -2 14 9 8"/>
    <path class="coat" d="M -32 -72 L -36 -94 L -16 -82 Z"/>
    <ellipse class="coat" cx="2" cy="-53" rx="43" ry="32"/>
    <path class="shade" d="M -12 -80 L 4 -92 L 6 -70 Q -4 -70 -12 -80 Z"/>
    <ellipse class="shade" cx="-40" cy="-50" rx="14" ry="12"/>
    <path d="M -45 -53 v 5 M -36 -53 v 5"/>
    <path class="thin" d="M -24 -38 q 8 4 13 -3"/>
    <Eye x={-19} y={-62}/>
  </g>
}

view Snail() {
  <g class="snail">
    <path d="M -42 -50 L -49 -72 M -31 -50 L -28 -74"/>
    <path
      class="shade"
      d="M -50 -40 C -50 -58 -24 -58 -23 -40 C -22 -20 20 -22 58 -2 H -28 C -48 -2 -50 -20 -50 -40 Z"
    />
    <circle class="coat" cx="13" cy="-42" r="32"/>
    <path d="M 13 -42 c 6 -4 10 5 3 9 c -12 6 -22 -8 -13 -18 c 12 -13 33 -2 29 16 c -2 12 -12 20 -24 24"/>
    <path class="thin" d="M -44 -36 q 6 6 12 0"/>
    <Eye x={-49} y={-74}/>
    <Eye x={-28} y={-76}/>
  </g>
}

view Teapot() {
  <g class="teapot">
    <path class="coat" d="M 28 -72 C 66 -84 66 -30 28 -34 V -43 C 53 -42 53 -72 28 -63 Z"/>
    <path
      class="coat"
      d="M -30 -34 C -52 -38 -46 -62 -60 -74 L -47 -77 C -38 -68 -40 -58 -30 -58 Z"
    />
    <circle class="shade" cy="-91" r="5"/>
    <path class="shade" d="M -20 -77 C -16 -91 16 -91 20 -77 Z"/>
    <path class="coat" d="M -22 -78 H 22 C 42 -66 42 -34 22 -23 H -22 C -42 -34 -42 -66 -22 -78 Z"/>
    <Eye x={-15} y={-56}/>
    <Eye x={5} y={-56}/>
    <path class="thin" d="M -13 -42 q 8 7 16 0"/>
  </g>
}

view Boot() {
  <g class="boot">
    <path class="coat" d="M -10 -92 H 38 L 40 -30 H -48 C -52 -56 -26 -54 -10 -62 Z"/>
    <rect class="shade" x="-14" y="-98" width="56" height="12" rx="4"/>
    <path class="shade" d="M -50 -32 H 42 V -19 H 16 V -24 H 6 L 2 -21 H -44 Q -50 -22 -50 -32 Z"/>
    <path class="thin" d="M -14 -60 l 8 8 M -22 -57 l 7 8 M -30 -54 l 6 8"/>
    <Eye x={4} y={-72}/>
    <Eye x={22} y={-72}/>
    <path class="thin" d="M 6 -58 q 8 7 16 0"/>
  </g>
}

view AlarmClock() {
  <g class="clock">
    <path class="shade" d="M -42 -76 A 17 17 0 0 1 -15 -98 Z M 42 -76 A 17 17 0 0 0 15 -98 Z"/>
    <circle class="coat" cy="-58" r="37"/>
    <circle class="cream" cy="-58" r="22"/>
    <path d="M 0 -72 V -58 L -10 -52"/>
    <path class="thin" d="M 15 -58 h 3 M -15 -58 h -3 M 0 -43 v 3"/>
  </g>
}

view Cake() {
  <g class="cake">
    <rect class="cream thin" x="-3" y="-104" width="6" height="20"/>
    <path class="cream thin" d="M 0 -118 q 8 11 0 11 q -8 0 0 -11 Z"/>
    <rect class="coat" x="-27" y="-86" width="54" height="30" rx="6"/>
    <path
      class="cream thin"
      d="M -27 -80 q 0 -6 6 -6 h 42 q 6 0 6 6 q -7 11 -13.5 0 q -7 11 -13.5 0 q -7 11 -13.5 0 q -7 11 -13.5 0 Z"
    />
    <rect class="coat" x="-41" y="-60" width="82" height="35" rx="6"/>
    <rect class="cream" x="-48" y="-27" width="96" height="6" rx="3"/>
    <Eye x={-18} y={-47}/>
    <Eye x={6} y={-47}/>
    <path class="thin" d="M -12 -37 q 6 6 12 0"/>
  </g>
}
