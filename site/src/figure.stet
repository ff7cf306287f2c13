// A walker as they're seen from above, with their number on their hat.
import ./cast { Person }
import ./geometry { Point }

// `swing` is how far the left foot is ahead of the body, and the right foot behind it.
pub view Figure(person: Person, at: Point, heading: Int, swing: Int = 0) {
  <g
    class="figure {person.tint()} coat-{person.number % 5}"
    class.party={person.is_in_party}
    transform="translate({at.x} {at.y})"
  >
    <circle class="shadow" cx="70" cy="110" r="540"/>
    <g transform="rotate({heading})">
      <ellipse class="shoe" cx="-210" cy={-250 - swing} rx="135" ry="250"/>
      <ellipse class="shoe" cx="210" cy={-250 + swing} rx="135" ry="250"/>
      <ellipse class="coat" rx="610" ry="340" transform="rotate({-swing / 30})"/>
    </g>
    <circle class="hat" r="350"/>
    <text>"{person.number}"</text>
  </g>
}
