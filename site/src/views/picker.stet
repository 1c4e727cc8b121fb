// The list of puzzles, with how far the player has got in each.
import icons { Icon }
import widgets/dialog
import ../catalog/catalog { Place }
import ../catalog/progress
import ../catalog/twelve { puzzles }
import ../commands
import ../game
import ../puzzle/notebook { Standing }
import ../puzzle/puzzle { Chapter, Puzzle }
import ../trails/trail { Trail, read_number, trail_length }
import ../words
import ./ridge { Skyline }

pub view Picker(on.close) {
  fn open(place: Place) {
    commands.open_puzzle(place)
    on.close()
  }

  <dialog.Dialog class="picker" aria-label="Choose a puzzle" on.close={on.close()}>
    <header>
      <h2>"Choose a puzzle"</h2>
      <button class="ghost icon" aria-label="Close" on.click={on.close()}>
        <Icon name={icons.x}/>
      </button>
    </header>
    for chapter in Chapter.all {
      <section>
        <h3>{chapter.title} <small>{words.chapter_rules(chapter)}</small></h3>
        <div class="cards">
          for index, listed in puzzles if listed.chapter == chapter {
            <Card
              listed={listed}
              is_open={game.place == :twelve(index)}
              on.pick={open(:twelve(index))}
            />
          }
        </div>
      </section>
    }
    <section>
      <h3>"Trails"</h3>
      <div class="trails">
        for walked in Trail.all { <TrailCard walked={walked} on.pick={open(value)}/> }
      </div>
    </section>
  </dialog.Dialog>
}

view Card(listed: Puzzle, is_open: Bool, on.pick) {
  live standing = game.notes.standing(listed)

  <button
    class="plain puzzle-card standing-{@standing.name}"
    aria-label="{listed.name}, {standing_text(@standing)}"
    aria-current={is_open}
    autofocus={is_open}
    on.click={on.pick()}
  >
    <Skyline drawn={game.notes.working_board(listed)}/>
    <strong>{listed.name}</strong>
    <small>
      match @standing {
        :unsolved => "{listed.deal.size} tiles"
        :solved => { <Icon name={icons.check}/>"Tune made" }
        :starred => { <Icon name={icons.star}/>"Original found" }
      }
    </small>
  </button>
}

view TrailCard(walked: Trail, on.pick: Place) {
  var typed = ""
  var was_refused = false
  live tally = progress.tally(game.notes, walked)
  live done = "{@tally.solved} solved, {@tally.stars.with_noun("star", "stars")}"
  live is_open = game.place is :trail(current, _) and current == walked

  fn open_typed() {
    match read_number(@typed.trim()) {
      some(number) => on.pick(:trail(walked, number))
      none => @was_refused = true
    }
  }

  <div class="trail trail-{walked.name}">
    <button
      class="plain puzzle-card"
      aria-label="{walked.title}, {@done}"
      aria-current={@is_open}
      autofocus={@is_open}
      on.click={on.pick(progress.trailhead(game.notes, walked))}
    >
      <strong>{walked.title}</strong>
      <small>{@done}</small>
    </button>
    // This is above the field, where a phone's keyboard can't hide it.
    if @was_refused {
      <p role="alert">"Choose a number from 1 to {trail_length}."</p>
    }
    <form on.submit={open_typed()}>
      <input
        inputmode="numeric"
        autocomplete="off"
        placeholder="1 to {trail_length}"
        aria-label="{walked.title} number"
        aria-invalid={@was_refused}
        value={edit @typed}
        on.input={@was_refused = false}
      />
      <button aria-label="Open {walked.title} number">"Open"</button>
    </form>
  </div>
}

table standing_text(standing: Standing) -> Str {
  :unsolved => "not yet solved"
  :solved   => "tune made"
  :starred  => "original found"
}
