// The houses, the onlookers and the bunting behind the placards.

table Facade | color: Literal | height: Int | has_gable: Bool {
  bakery     | "#f3cdbb"      | 150         | true
  bank       | "#d7d3ea"      | 190         | false
  chemist    | "#f5e3b8"      | 130         | false
  inn        | "#c9e0d2"      | 172         | true
  draper     | "#efd0d8"      | 140         | true
  school     | "#e8d9c4"      | 180         | false
}

const house_width = 120
const street_width = 4000

// Each layer repeats along a street that's wider than any window, and is cropped to fit.
pub view Town() {
  <svg
    class="houses"
    viewBox="0 0 {street_width} 240"
    preserveAspectRatio="xMidYMax slice"
    aria-hidden="true"
  >
    <pattern
      id="terrace"
      width={house_width * Facade.all.size}
      height="240"
      patternUnits="userSpaceOnUse"
    >
      for facade in Facade.all { <House facade={facade}/> }
    </pattern>
    <rect width="100%" height="100%" fill="url(#terrace)"/>
  </svg>
  <svg
    class="onlookers"
    viewBox="0 0 {street_width} 100"
    preserveAspectRatio="xMidYMax slice"
    aria-hidden="true"
  >
    <pattern id="heads" width="230" height="100" patternUnits="userSpaceOnUse">
      for (x, y) in [(22, 26), (68, 16), (114, 30), (162, 20), (207, 28)] key x {
        <circle cx={x} cy={y} r="13"/>
        <ellipse cx={x} cy={y + 46} rx="23" ry="36"/>
      }
    </pattern>
    <rect width="100%" height="100%" fill="url(#heads)"/>
  </svg>
  <svg
    class="bunting"
    viewBox="0 0 {street_width} 60"
    preserveAspectRatio="xMidYMax slice"
    aria-hidden="true"
  >
    <pattern id="flags" width="240" height="60" patternUnits="userSpaceOnUse">
      <path class="string" d="M 0 2 Q 120 42 240 2"/>
      <path class="rose" d="M 8 5 L 36 12 L 16 34 Z M 126 22 L 154 20 L 142 47 Z"/>
      <path class="white" d="M 46 14 L 75 19 L 57 43 Z M 165 19 L 194 14 L 183 43 Z"/>
      <path class="lilac" d="M 86 20 L 114 22 L 98 47 Z M 204 12 L 232 5 L 224 34 Z"/>
    </pattern>
    <rect width="100%" height="100%" fill="url(#flags)"/>
  </svg>
}

view House(facade: Facade) {
  <g transform="translate({Int(facade) * house_width} {240 - facade.height})">
    <rect fill={facade.color} width={house_width} height={facade.height}/>
    if facade.has_gable {
      <path class="roof" d="M 0 1 L 60 -44 L 120 1 Z M 86 -20 V -42 H 98 V -12 Z"/>
    } else {
      <path class="roof" d="M 0 1 L 12 -22 H 108 L 120 1 Z M 24 -20 V -36 H 36 V -20 Z"/>
    }
    for y in 16..facade.height - 40 by 46 {
      for x in [16, 50, 84] {
        <rect class="white" x={x} y={y} width="20" height="28" rx="4"/>
      }
    }
  </g>
}
