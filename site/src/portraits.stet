// The spectators and the judge, from the shoulders up. They wear dull colors, to leave the bright
// ones to the marchers.
import ./spectator { Spectator }

const fair: Literal = "#f6d3b8"
const tan: Literal = "#d9a679"
const brown: Literal = "#96633f"

table skin(who: Spectator) -> Literal {
  :okoro or :quill           => brown
  :singh or :zelda or :tibbs => tan
  else                       => fair
}

table clothes(who: Spectator) -> Literal {
  :mayor or :zelda   => "#7a4a78"
  :bluster or :mudge => "#8b8560"
  :pomfret or :tibbs => "#d99a9e"
  :okoro or :crumb   => "#f1ece2"
  :singh or :agatha  => "#4d5573"
  :quill             => "#a37b5b"
}

pub view Portrait(who: Spectator, is_shouting: Bool = false) {
  <svg class="portrait" viewBox="-48 -60 96 116" aria-hidden="true">
    <path fill={clothes(who)} d="M -42 58 C -42 14 42 14 42 58"/>
    <circle fill={skin(who)} r="27"/>
    <path class="eyes" d="M -10 -3 v 1 M 10 -3 v 1"/>
    if is_shouting {
      <ellipse class="mouth" cy="15" rx="8" ry="9"/>
    } else {
      <path d="M -6 15 q 6 4 12 0"/>
    }
    <Features who={who}/>
  </svg>
}

view Features(who: Spectator) {
  match who {
    :mayor => {
      <path class="chain" d="M -24 30 Q 0 58 24 30"/>
      <circle class="gold" cy="46" r="7"/>
      <path
        class="dark"
        d="M -44 -14 C -30 -24 -24 -50 0 -50 C 24 -50 30 -24 44 -14 Q 0 -24 -44 -14 Z"
      />
      <circle class="gold" cy="-33" r="6"/>
    }
    :pomfret => {
      <circle class="auburn" cy="-37" r="13"/>
      <path class="auburn" d="M -28 2 C -36 -42 36 -42 28 2 Q 18 -8 0 -19 Q -18 -8 -28 2 Z"/>
    }
    :bluster => {
      <path class="khaki" d="M -36 -12 L -27 -20 C -26 -52 26 -52 27 -20 L 36 -12 Z"/>
      <path
        class="white"
        d="M 0 5 C -10 -2 -16 14 -31 5 C -26 22 -6 16 0 10 C 6 16 26 22 31 5 C 16 14 10 -2 0 5 Z"
      />
      <circle cx="10" cy="-3" r="7"/>
    }
    :tibbs => <path class="khaki" d="M -26 -12 C -26 -42 26 -42 26 -19 L 44 -12 Z M 0 -35 v -6"/>
    :okoro => {
      <path class="dark" d="M -27 0 C -52 -62 52 -62 27 0 C 22 -24 -22 -24 -27 0 Z"/>
      <path d="M -16 28 C -20 52 20 52 16 28"/>
      <circle class="white" cy="48" r="4"/>
    }
    :crumb => <path
      class="white"
      d="M -22 -16 V -32 C -42 -36 -30 -60 -13 -51 C -8 -62 8 -62 13 -51 C 30 -60 42 -36 22 -32 V -16 Z"
    />
    :agatha => {
      <path
        class="white"
        d="M -27 8 C -44 4 -40 -14 -31 -16 C -34 -34 -18 -38 -11 -33 C -6 -42 6 -42 11 -33 C 18 -38 34 -34 31 -16 C 40 -14 44 4 27 8 C 26 -26 -26 -26 -27 8 Z"
      />
      <Spectacles/>
    }
    :singh => {
      <path
        class="dark"
        d="M -27 2 C -26 48 26 48 27 2 C 20 12 16 28 0 26 C -16 28 -20 12 -27 2 Z"
      />
      <path class="white" d="M -28 -2 C -44 -56 44 -56 28 -2 L 0 -20 Z M 0 -20 L 20 -37"/>
    }
    :mudge => <path
      class="straw"
      d="M -45 -12 L -23 -22 L -18 -42 H 18 L 23 -22 L 45 -12 Q 0 -18 -45 -12 Z M -23 -23 H 23"
    />
    :zelda => {
      <path
        class="plum"
        d="M -28 4 C -38 -48 38 -48 28 4 C 20 -20 -20 -20 -28 4 Z M 27 -12 L 44 -20 L 42 2 Z"
      />
      <circle class="gold" cx="-28" cy="12" r="5"/>
      <circle class="gold" cx="28" cy="12" r="5"/>
    }
    :quill => {
      <path
        class="dark"
        d="M -21 -17 V -30 H 21 V -17 Z M -40 -34 L 0 -47 L 40 -34 L 0 -23 Z M 36 -33 v 18"
      />
      <Spectacles/>
    }
  }
}

view Spectacles() {
  <circle cx="-10" cy="-2" r="8"/>
  <circle cx="10" cy="-2" r="8"/>
}

pub view Judge() {
  <svg class="portrait" viewBox="-56 -50 124 106" aria-hidden="true">
    <path class="dark" d="M -50 58 C -50 12 50 12 50 58"/>
    <path class="white" d="M -3 24 L -12 50 H -1 Z M 3 24 L 12 50 H 1 Z"/>
    <circle fill={fair} r="27"/>
    for y in [30, 14, -2, -17] {
      <circle class="white" cx="-32" cy={y} r="11"/>
      <circle class="white" cx="32" cy={y} r="11"/>
    }
    <path class="white" d="M -30 -20 C -28 -50 28 -50 30 -20 Q 0 -28 -30 -20 Z"/>
    <path class="eyes" d="M -9 -3 v 1 M 9 -3 v 1"/>
    <path d="M -16 -14 L -4 -9 M 17 -12 q -6 -7 -13 -3 M -1 -1 q -8 11 3 10 M -8 19 q 8 -7 16 0"/>
    <g class="gavel">
      <path class="auburn" d="M 49 48 V 8 H 55 V 48 Z"/>
      <rect class="auburn" x="38" y="-6" width="28" height="16" rx="4"/>
      <circle fill={fair} cx="52" cy="44" r="8"/>
    </g>
  </svg>
}
