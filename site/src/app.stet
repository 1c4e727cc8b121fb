import icons { Icon }
import widgets/shortcuts
import widgets/toasts
import widgets/tooltips
import ./catalog/twelve
import ./commands
import ./game
import ./hand
import ./scrolling
import ./sharing
import ./sound/speaker { BrowserSpeaker, Speaker }
import ./views/finale { Collection }
import ./views/gift { Gift }
import ./views/help { Coach, Help }
import ./views/picker { Picker }
import ./views/scorecard { Scorecard }
import ./views/stage { Stage }
import ./views/tools { BoardTools, TileTools }
import ./views/tray { Tray }
import ./views/verdict { RuleList, Verdict }

with Speaker = BrowserSpeaker {}

var listener = shortcuts.Listener()

fn press_key(event: KeyEvent) {
  if event.key == "Escape" { hand.abandon_drag() }
  if @listener.press(event, commands.key_bindings) is some(command) { commands.run(command) }
}

view Page() {
  <div class="page dark" on.keydown={press_key(event)}>
    <Masthead/>
    <main id="workbench" class="workbench" style.min-height="{scrolling.least_height}px">
      <PlayArea key={game.puzzle.id}/>
      <aside class="side-panels">
        <RuleList/>
        <Verdict/>
        <Collection/>
      </aside>
    </main>
    if sharing.gift is some(tune) { <Gift tune={tune}/> }
    <tooltips.Tooltips/>
    <toasts.ToastList/>
  </div>
}

view PlayArea() {
  // The coach keeps its room until the puzzle is left, so that the buttons below never move.
  var is_coached = help.has_advice

  <div class="play-area" class.coached={@is_coached}>
    <div class="puzzle-bar">
      <hgroup class="puzzle-title">
        <h2>{game.puzzle.name}</h2>
        if not game.puzzle.clue.is_empty() { <p>{game.puzzle.clue}</p> }
      </hgroup>
      if game.puzzle.star_for is :par(par) { <Scorecard par={par}/> }
      <BoardTools/>
    </div>
    <Stage/>
    if @is_coached { <Coach/> }
    <TileTools/>
    <Tray/>
  </div>
}

view Masthead() {
  var is_picking = false
  var shows_help = false

  <header class="masthead">
    <h1>"Turn the Tune Over"</h1>
    <p class="wide-only">"Flip and slide the tiles until they make a tune."</p>
    <button on.click={@is_picking = true}>
      <Icon name={icons.layout_grid}/>
      match game.place {
        :twelve(index) => "Puzzle {index + 1} of {twelve.puzzles.size}"
        :trail(_, _) => "{game.puzzle.name}"
      }
    </button>
    <button
      class="icon"
      aria-label="How to play"
      data-tip="How to play"
      on.click={@shows_help = true}
    >
      <Icon name={icons.circle_question_mark}/>
    </button>
  </header>
  if @shows_help { <Help on.close={@shows_help = false}/> }
  if @is_picking { <Picker on.close={@is_picking = false}/> }
}
