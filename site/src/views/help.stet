import icons { Icon }
import widgets/dialog
import widgets/shortcuts
import ../commands
import ../game

table Advice | sentences: Str {
  flip       | "Each ridge is a scrap of melody. The amber one doesn’t meet its neighbor, so try Backward."
  lay        | "Drag the other tiles up from the tray. Flip and slide each until its notes light the rings."
  mend       | "Red marks show what to mend. Pick a tile, and flip it or slide it. Hint helps if you’re stuck."
}

live advice: Advice? = if game.place != :twelve(0)
    or game.notes.standing(game.puzzle) != :unsolved {
  none
} else if game.board == game.puzzle.opening_board() and game.selected == 0 {
  Advice.flip
} else if game.board.pieces.any(piece => piece.spot is none) {
  Advice.lay
} else {
  Advice.mend
}

pub live has_advice = @advice is not none

// Talks the player through the first puzzle, until they've solved it. It always takes up the room
// of its longest advice.
pub view Coach() {
  <div class="coach-room">
    for said in Advice.all {
      <p class={if said == @advice { "coach" } else { "unsaid" }}>
        <Icon name={icons.sparkles}/>
        {said.sentences}
      </p>
    }
  </div>
}

pub view Help(on.close) {
  <dialog.Dialog class="help" aria-label="How to play" on.close={on.close()}>
    <header>
      <h2>"How to play"</h2>
      <button class="ghost icon" aria-label="Close" on.click={on.close()}>
        <Icon name={icons.x}/>
      </button>
    </header>
    <p>
      "Each tile is a scrap of melody, drawn as a ridge. Higher notes are higher up, and "
      "longer notes are wider. The faint lines in the sky are one step apart."
    </p>
    <ul>
      <li><b>"Lay"</b>" a tile by dragging it into the sky, or by tapping it and then the sky."</li>
      <li><b>"Flip"</b>" it backward or upside down, and "<b>"slide"</b>" it higher or lower."</li>
      <li>
        <b>"Upside down"</b>
        " turns a laid tile about its first note, which stays where it is, so long as the sky has "
        "room for the others."
      </li>
      <li>"The "<b>"green glow"</b>" at a tile’s open end shows where the next can join it."</li>
      <li>"A "<b>"red mark"</b>" has the number of the rule that’s broken there."</li>
    </ul>
    <p>
      "Any tune that fills the bars and keeps the rules wins, and each puzzle has many. "
      "In the first twelve, rebuilding the well-known original earns a star."
    </p>
    <p>
      "On the trails, the star is for finishing at "
      <b>"par"</b>
      ", which is the fewest flipped tiles that can make a tune. A tile counts as flipped, and is "
      "striped, while it differs from how it was dealt. "
      <b>"Start over"</b>
      " puts them all back."
    </p>
    <h3>"Keys"</h3>
    <shortcuts.Sheet commands={commands.key_bindings} class="keys"/>
  </dialog.Dialog>
}
