// A key to the lines that are drawn on the street while planning.
import ./game

pub view Legend() {
  <ul class={game.person(game.picked).tint()}>
    <li>
      <svg viewBox="0 0 40 20" aria-hidden="true">
        <path d="M 3 10 H 30"/><circle cx="31" cy="10" r="6"/>
      </svg>
      if game.plan.size > 1 {
        "Pick a walker, then drag on the street to aim."
      } else {
        "Drag anywhere on the street to aim."
      }
    </li>
    <li>
      <svg viewBox="0 0 40 20" aria-hidden="true">
        <path class="dashes" d="M 3 16 H 23 L 36 3"/>
      </svg>
      "You can see just past the first sidestep."
    </li>
    <li>
      <svg viewBox="0 0 40 20" aria-hidden="true">
        <path class="thread" d="M 3 10 H 37"/><path class="beads" d="M 4 10 H 37"/>
      </svg>
      "A stranger's way if left alone, a dot a second."
    </li>
  </ul>
}
