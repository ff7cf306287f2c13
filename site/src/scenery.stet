// The street as it's seen from above. The drawing's unit is the millimeter, as in the rules.
import ./street { Planter, Shop, curb_radius, half_road, half_square, mat_radius }

// How much of the shops and the waiting cars shows round the square.
const margin = 2500

pub const half_view = half_square + margin

// One quarter of the street is drawn four times over.
pub view Ground() {
  <rect class="asphalt" x={-half_view} y={-half_view} width={2 * half_view} height={2 * half_view}/>
  for quarter in 0..4 {
    <g transform="rotate({quarter * 90})">
      <path class="zebra" d="M {-half_road} 7400 H {half_road}"/>
      <path class="diagonal" d="M 1250 1250 L 4400 4400"/>
      <path class="stop-line" d="M 0 {half_view} V {half_square + 100} H {half_road}"/>
    </g>
  }
  <rect class="diamond" x="-850" y="-850" width="1700" height="1700" transform="rotate(45)"/>
  <defs>
    <pattern id="flagstones" width="1000" height="1000" patternUnits="userSpaceOnUse">
      <rect class="flagstone" width="1000" height="1000"/>
    </pattern>
  </defs>
  for quarter in 0..4 {
    <g transform="rotate({quarter * 90})">
      <Corner/>
      <Car look={quarter}/>
    </g>
  }
}

view Corner() {
  bend = half_road + curb_radius
  curb = "M {half_road} {half_view} V {bend} A {curb_radius} {curb_radius} 0 0 1 {bend} {half_road} H {half_view}"

  <path fill="url(#flagstones)" d="{curb} V {half_view} Z"/>
  <path class="curb" d={curb}/>
  <g transform="translate({half_square} {half_square})">
    <rect class="roof" width={margin} height={margin}/>
    <circle class="vent" cx="1250" cy="1250" r="520"/>
    <path class="vent" d="M 900 1250 h 700 M 1250 900 v 700"/>
  </g>
}

view Car(look: Int) {
  <g class="car car-{look}" transform="translate({half_road / 2} {half_square + 450})">
    <rect class="bodywork" x="-1250" y="1250" width="2500" height="220" rx="110"/>
    <rect class="bodywork" x="-1050" width="2100" height="4000" rx="560"/>
    <path class="glass" d="M -880 1150 Q 0 780 880 1150 L 740 1800 Q 0 1620 -740 1800 Z"/>
    <path class="headlights" d="M -800 230 l 300 -90 M 800 230 l -300 -90"/>
  </g>
}

// A shop is drawn with its door at the origin, and its inside toward the top.
pub view ShopFront(shop: Shop, is_open: Bool, is_taken: Bool) {
  <g
    class="shop {shop.name}"
    class.open={is_open}
    class.taken={is_taken}
    transform="translate({shop.x} {shop.y}) rotate({shop.facing})"
  >
    if is_open {
      <path
        class="mat"
        d="M {-mat_radius} 0 a {mat_radius} {mat_radius} 0 0 0 {2 * mat_radius} 0 Z"
      />
    }
    <rect class="walls" x="-2800" y={-margin} width="5600" height={margin}/>
    <path class="awning" d="M -2800 -400 h 5600"/>
    <path class="awning stripes" d="M -2600 -400 h 5200"/>
    if is_open {
      <rect class="doorway" x={-mat_radius} y="-800" width={2 * mat_radius} height="800"/>
      <path class="welcome" d="M -300 620 l 300 -300 l 300 300"/>
    }
    <text transform="translate(0 -1620) rotate({if shop.facing == 180 { 180 } else { 0 }})">
      {shop.title}
    </text>
  </g>
}

pub view Shrub(planter: Planter) {
  radius = planter.radius

  <g
    class="planter"
    transform="translate({planter.center.x} {planter.center.y}) rotate({planter.center.x % 360})"
  >
    <circle class="island" r={radius + 220}/>
    <circle class="tub" r={radius}/>
    for clump in 0..7 {
      <g transform="rotate({clump * 360 / 7})">
        <circle class="leaves" cx={radius / 2} r={radius * 36 / 100}/>
        <circle class="blossom blossom-{clump % 2}" cx={radius * (5 + clump % 3) / 10} r="65"/>
      </g>
    }
    <circle class="crown" r={radius * 42 / 100}/>
  </g>
}
