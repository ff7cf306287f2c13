// The page's frame: the title, the choice of puzzle, the board and the panel beside it.
import widgets/tooltips
import ./board { Board }
import ./game
import ./panel { Panel }
import ./puzzles

view Page() {
  <div class="page">
    <header>
      <h1>"After You, " <em>"Please"</em></h1>
      <PuzzleChoice/>
    </header>
    <main>
      <section class="brief">
        <h2><small>"Crossing {game.puzzle_index + 1} "</small> {game.puzzle.title}</h2>
        <p>{game.puzzle.advice}</p>
      </section>
      <div class="stage"><Board/></div>
      <section class="panel" key={game.puzzle_index}><Panel/></section>
    </main>
    <tooltips.Tooltips/>
  </div>
}

view PuzzleChoice() {
  <nav aria-label="Crossings">
    for index, puzzle in puzzles.all key index {
      <button
        class="plain"
        aria-label="Crossing {index + 1}"
        aria-current={if index == game.puzzle_index { "true" }}
        on.click={game.open(index)}
      >
        "{index + 1}"
      </button>
    }
  </nav>
}
