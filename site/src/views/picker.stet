// The list of puzzles, with how far the player has got in each.
import icons { Icon }
import widgets/dialog
import ../commands
import ../game
import ../puzzle/catalog { puzzles }
import ../puzzle/notebook { Standing }
import ../puzzle/puzzle { Chapter, Puzzle }
import ../words
import ./ridge { Skyline }

pub view Picker(on.close) {
  <dialog.Dialog class="picker" aria-label="Choose a puzzle" on.close={on.close()}>
    <header>
      <h2>"Choose a puzzle"</h2>
      <button class="ghost icon" aria-label="Close" on.click={on.close()}>
        <Icon name={icons.x}/>
      </button>
    </header>
    for chapter in Chapter.all {
      <section>
        <h3>{chapter.title} <small>{words.chapter_rules(chapter)}</small></h3>
        <div class="cards">
          for index, listed in puzzles if listed.chapter == chapter {
            <Card
              listed={listed}
              is_open={game.place == :twelve(index)}
              on.pick={
                commands.open_puzzle(:twelve(index))
                on.close()
              }
            />
          }
        </div>
      </section>
    }
  </dialog.Dialog>
}

view Card(listed: Puzzle, is_open: Bool, on.pick) {
  live standing = game.notes.standing(listed)

  <button
    class="plain puzzle-card standing-{@standing.name}"
    aria-label="{listed.name}, {standing_text(@standing)}"
    aria-current={is_open}
    autofocus={is_open}
    on.click={on.pick()}
  >
    <Skyline drawn={game.notes.working_board(listed)}/>
    <strong>{listed.name}</strong>
    <small>
      match @standing {
        :unsolved => "{listed.deal.size} tiles"
        :solved => { <Icon name={icons.check}/>"Tune made" }
        :starred => { <Icon name={icons.star}/>"Original found" }
      }
    </small>
  </button>
}

table standing_text(standing: Standing) -> Str {
  :unsolved => "not yet solved"
  :solved   => "tune made"
  :starred  => "original found"
}
