// What the player sees once they've made a tune.
import icons { Icon }
import ../catalog/progress
import ../commands
import ../game
import ../player
import ../sharing
import ./ridge { Skyline }

pub view Congratulations() {
  live next = progress.next_place(game.notes, game.place)

  <p class="origin">
    match (game.puzzle.star_for, game.puzzle.earns_star(game.board)) {
      (:original(source), true) => {
        <Icon name={icons.star}/>
        " You’ve rebuilt the original: "
        <strong>{source}</strong>"."
      }
      (:original(source), false) => {
        "It keeps every rule, and it’s your own. The tiles were cut from a different one: "
        <strong>{source}</strong>
        "."
      }
      (:par(_), true) => {
        <Icon name={icons.star}/>
        " You’ve finished at par, and earned the star."
      }
      (:par(_), false) => "It keeps every rule, and it’s your own. Fewer flips would earn a star."
    }
  </p>
  <div class="keepsakes">
    <button on.click={sharing.copy_link()}><Icon name={icons.link}/>"Copy link"</button>
    <button aria-busy={sharing.download.running} on.click={sharing.download()}>
      <Icon name={icons.download}/>
      "Save sound"
    </button>
  </div>
  if @next is some(place) {
    <button class="primary" on.click={commands.open_puzzle(place)}>
      "Next puzzle"
      <Icon name={icons.arrow_right}/>
    </button>
  } else {
    <p class="origin">
      "Every other puzzle on this trail is solved, too. Each has many more tunes in it."
    </p>
  }
}

// The tunes that have been made from this puzzle's tiles.
pub view Collection() {
  live tunes = game.notes.collection(game.puzzle)
  live has_star = @tunes.any(tune => game.puzzle.earns_star(tune))
  live feat = if game.puzzle.star_for is :par(_) { "at par" } else { "the original" }

  if @tunes.is_empty() { return }
  <section class="panel" aria-label="Your tunes">
    <h3>"You’ve made {@tunes.size.with_noun("tune", "tunes")} from these tiles"</h3>
    <div class="tunes">
      for i, tune in @tunes key i {
        is_starred = game.puzzle.earns_star(tune)
        <button
          class="plain tune"
          aria-label={if is_starred { "Tune {i + 1}, {@feat}" } else { "Tune {i + 1}" }}
          aria-pressed={tune.melody() == game.board.melody()}
          on.click={commands.bring_back(tune)}
        >
          <Skyline drawn={tune}/>
          if is_starred { <span class="star"><Icon name={icons.star}/></span> }
        </button>
      }
    </div>
    match game.puzzle.star_for {
      :original(_) => {
        if not @has_star {
          <p class="origin">"For a star, rebuild the original by ear."</p>
        }
        <button on.click={player.recite_or_stop(game.puzzle.original_board())}>
          <Icon name={if player.is_reciting { icons.square } else { icons.ear }}/>
          if player.is_reciting { "Stop the original" } else { "Hear the original" }
        </button>
      }
      :par(flips) => if not @has_star {
        <p class="origin">
          "For a star, finish with only {flips.with_noun("tile", "tiles")} flipped."
        </p>
      }
    }
  </section>
}
