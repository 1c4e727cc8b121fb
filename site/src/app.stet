import widgets/shortcuts
import widgets/tooltips
import ./commands
import ./game
import ./hand
import ./sound/speaker { BrowserSpeaker, Speaker }
import ./views/stage { Stage }
import ./views/tools { BoardTools, TileTools }
import ./views/tray { Tray }
import ./views/verdict { RuleList, Verdict }

with Speaker = BrowserSpeaker {}

var listener = shortcuts.Listener()

fn press_key(event: KeyEvent) {
  if event.key == "Escape" { hand.abandon_drag() }
  if @listener.press(event, commands.key_bindings) is some(command) { commands.run(command) }
}

view Page() {
  <div class="page dark" on.keydown={press_key(event)}>
    <header class="masthead"><h1>"Turn the Tune Over"</h1></header>
    <main class="workbench">
      <div class="play-area">
        <div class="puzzle-bar">
          <hgroup class="puzzle-title">
            <h2>{game.puzzle.name}</h2>
            <p>{game.puzzle.clue}</p>
          </hgroup>
          <BoardTools/>
        </div>
        <Stage/>
        <TileTools/>
        <Tray/>
      </div>
      <aside class="side-panels">
        <RuleList/>
        <Verdict/>
      </aside>
    </main>
    <tooltips.Tooltips/>
  </div>
}
