// The rules, in a dialog.
import icons { Icon }
import widgets/dialog
import widgets/shortcuts
import ./keys

pub view HelpButton() {
  var is_open = false

  <button
    class="ghost icon"
    aria-label="How to play"
    data-tip="How to play"
    on.click={@is_open = true}
  >
    <Icon name={icons.circle_question_mark}/>
  </button>
  if @is_open {
    <dialog.Dialog aria-label="The rules" on.close={@is_open = false}>
      <header>
        <h2>"How to play"</h2>
        <button class="ghost icon" aria-label="Close" on.click={@is_open = false}>
          <Icon name={icons.x}/>
        </button>
      </header>
      <Rules/>
      <p>
        <strong>"Lock a walker to leave their aim alone. "</strong>
        "With two or more walkers, press Lock on a card, or L for the one who's picked, and again to unlock. They keep their heading and pace whatever you press or drag, even Show me, but still sidestep once released. Undo, Redo, My best plan and a change in another tab unlock anyone whose aim they change. Locks aren't saved."
      </p>
      <p>
        <strong>"Hints start from your plan, "</strong>
        "and cost no stars. Each gives a pace and a fan of headings that can get more of your walkers home, or earn more stars. It stays while you search the fan, and goes if you change anyone else. Show me sets the aim for you. If that walker can't do better alone, the hint says who can, or who must change together."
      </p>
      <p>
        <strong>"A loss says how near. "</strong>
        "If a walker came within 3 m of an empty shop's mat, the outcome says so. Press that sentence to see the gap on the street."
      </p>
      <details>
        <summary>"Keys that work just now"</summary>
        <shortcuts.Sheet commands={keys.commands}/>
      </details>
    </dialog.Dialog>
  }
}

view Rules() {
  <ol>
    <li>
      <strong>"Aim, then release. "</strong>
      "Give each of your walkers a heading and a pace, and get them all into the lit shops. The crowd always sets out the same way."
    </li>
    <li>
      <strong>"Only a sidestep bends a path. "</strong>
      "Everyone looks a second ahead. Whoever sees a near collision turns 45° away from it, and keeps the new heading. Two who meet dead on both step right."
    </li>
    <li>
      <strong>"The earliest collision comes first. "</strong>
      "If two would come at the same moment, a walker responds to the lower number."
    </li>
    <li>
      <strong>"One walker to a door. "</strong>
      "The first onto the mat goes in, even a stranger. A taken door, a planter or the edge of the square stops a walker for good."
    </li>
    <li>
      <strong>"Mind the light. "</strong>
      "Anyone in the road when it changes is stranded. Getting everyone home earns a star. Do it with nobody stranded for another, and with no more sidesteps than par for a third."
    </li>
  </ol>
}
