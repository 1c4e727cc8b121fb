// What the player sees once they've made a tune.
import icons { Icon }
import ../commands
import ../game
import ../player
import ../puzzle/catalog { puzzles }
import ../sharing
import ./ridge { Skyline }

pub view Congratulations() {
  live next = game.notes.next_unsolved(puzzles, game.puzzle_index)

  if game.puzzle.star_for is :original(source) {
    if game.puzzle.is_original(game.board) {
      <p class="origin">
        <Icon name={icons.star}/>
        " You’ve rebuilt the original: "
        <strong>{source}</strong>"."
      </p>
    } else {
      <p class="origin">
        "It keeps every rule, and it’s your own. The tiles were cut from a different one: "
        <strong>{source}</strong>
        "."
      </p>
    }
  }
  <div class="keepsakes">
    <button on.click={sharing.copy_link()}><Icon name={icons.link}/>"Copy link"</button>
    <button aria-busy={sharing.download.running} on.click={sharing.download()}>
      <Icon name={icons.download}/>
      "Save sound"
    </button>
  </div>
  if @next is some(index) {
    <button class="primary" on.click={commands.open_puzzle(index)}>
      "Next puzzle"
      <Icon name={icons.arrow_right}/>
    </button>
  } else {
    <p class="origin">"Every other puzzle is solved, too. Each has many more tunes in it."</p>
  }
}

// The tunes that have been made from this puzzle's tiles.
pub view Collection() {
  live tunes = game.notes.tunes(game.puzzle)
  live has_original = @tunes.any(tune => game.puzzle.is_original(tune))

  if @tunes.is_empty() { return }
  <section class="panel" aria-label="Your tunes">
    <h3>"You’ve made {@tunes.size.with_noun("tune", "tunes")} from these tiles"</h3>
    <div class="tunes">
      for i, tune in @tunes key i {
        is_original = game.puzzle.is_original(tune)
        <button
          class="plain tune"
          aria-label={if is_original { "Tune {i + 1}, the original" } else { "Tune {i + 1}" }}
          aria-pressed={tune.melody() == game.board.melody()}
          on.click={commands.bring_back(tune)}
        >
          <Skyline drawn={tune}/>
          if is_original { <span class="star"><Icon name={icons.star}/></span> }
        </button>
      }
    </div>
    if not @has_original {
      <p class="origin">"For a star, rebuild the original by ear."</p>
    }
    <button on.click={player.recite_or_stop(game.puzzle.original_board())}>
      <Icon name={if player.is_reciting { icons.square } else { icons.ear }}/>
      if player.is_reciting { "Stop the original" } else { "Hear the original" }
    </button>
  </section>
}
