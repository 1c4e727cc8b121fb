import ./game
import ./views/stage { Stage }

view Page() {
  <div class="page dark">
    <header class="masthead"><h1>"Turn the Tune Over"</h1></header>
    <main class="workbench">
      <div class="play-area">
        <hgroup class="puzzle-title">
          <h2>{game.puzzle.name}</h2>
          <p>{game.puzzle.clue}</p>
        </hgroup>
        <Stage/>
      </div>
    </main>
  </div>
}
