// The walk signal, which hangs over the empty lane at the top of the board.
import ./walker { ticks_per_second }

pub view Signal(is_green: Bool, ticks_left: Int) {
  <g class="signal" class.green={is_green} transform="translate(2000 -11300)">
    <rect x="-1600" y="-850" width="3200" height="1700" rx="380"/>
    <g transform="translate(-850 0)">
      <circle cy="-460" r="150"/>
      if is_green {
        <path d="M 0 -200 L -30 150 L -260 560 M -30 150 L 170 320 L 240 560 M -290 60 L 0 -200 L 290 40"/>
      } else {
        <path d="M -200 160 V -190 H 200 V 160 M -80 -190 V 560 M 80 -190 V 560"/>
      }
    </g>
    <text x="520">"{ticks_left.ceil_div(ticks_per_second)}"</text>
  </g>
}
