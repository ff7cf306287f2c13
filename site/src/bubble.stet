// A speech bubble over a walker's head.
import ./geometry { Point }
import ./remarks { Remark }
import ./scenery { half_view }

pub view Bubble(remark: Remark, at: Point) {
  half_width = 280 + remark.words.size * 150

  // It slides along to stay on the board, and its tail still points at the speaker.
  limit = half_view - half_width - 100
  x = at.x.clamp(-limit, limit)
  y = at.y + remark.offset()
  down = remark.offset().sign()

  <g class="bubble" class.alarmed={remark.is_alarmed}>
    <path d="M {at.x - 220} {y - down * 380} l 220 {-down * 380} l 220 {down * 380} Z"/>
    <rect x={x - half_width} y={y - 430} width={2 * half_width} height="860" rx="430"/>
    <text x={x} y={y}>{remark.words}</text>
  </g>
}
