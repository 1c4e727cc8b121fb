// One list of commands feeds the buttons and the keys, so that they can't disagree.
import widgets/shortcuts
import ./catalog/catalog { Place }
import ./game
import ./hand
import ./music/scale { highest_pitch, lowest_pitch }
import ./notice
import ./player
import ./puzzle/board { Board }
import ./puzzle/hints
import ./words

pub table Command | label: Str     | keys: Str {
  backward        | "Backward"     | "b"
  upside_down     | "Upside down"  | "u"
  higher          | "Higher"       | "up"
  lower           | "Lower"        | "down"
  earlier         | "Earlier"      | "left"
  later           | "Later"        | "right"
  lay_down        | "Lay down"     | "l"
  take_back       | "Take back"    | "backspace"
  play            | "Play or stop" | "p"
  mute            | "Mute"         | "m"
  hint            | "Hint"         | "h"
  clear           | "Clear"        | "c"
  start_over      | "Start over"   | "s"
  undo            | "Undo"         | "mod+z"
  redo            | "Redo"         | "mod+shift+z"
}

fn Command.moves_a_tile(self) -> Bool {
  self is :backward | :upside_down | :higher | :lower | :earlier | :later | :lay_down | :hint
}

pub const key_bindings: List<shortcuts.Command<Command>> = Command.all.map(command => {
  shortcuts.Command { id: command, label: command.label, keys: command.keys }
})

pub fn is_available(command: Command) -> Bool {
  piece = game.selected_piece
  match command {
    :backward | :upside_down | :play | :mute => true
    :higher => piece.spot is some(spot) and spot.floor + piece.tile.height < highest_pitch
    :lower => piece.spot is some(spot) and spot.floor > lowest_pitch
    :earlier => piece.spot is some(spot) and spot.beat > 0
    :later => piece.spot is some(spot) and spot.beat + piece.tile.beats < game.board.beats
    :lay_down => piece.spot is none
    :take_back => piece.spot is not none
    :clear => game.board.pieces.any(other => other.spot is not none)
    :start_over => game.has_par and game.board != game.dealt
    :hint => not game.is_accepted
    :undo => game.history.can_undo()
    :redo => game.history.can_redo()
  }
}

pub fn run(command: Command) {
  if not is_available(command) { return }

  // A tile can be flipped in midair, but anything else would fight the drag.
  if game.is_dragging and command is not :backward | :upside_down { return }

  notice.dismiss_refusal()
  match command {
    :backward => game.flip_backward()
    :upside_down => game.turn_upside_down() catch obstacle {
      notice.show(:refusal, words.no_room_to_turn(game.selected, obstacle))
      return
    }
    :higher => game.slide(1)
    :lower => game.slide(-1)
    :earlier => game.shift(:earlier)
    :later => game.shift(:later)
    :lay_down => game.lay_down()
    :take_back => game.take_back()
    :clear => game.clear()
    :start_over => game.replace_board(game.dealt)
    :hint => give_hint()
    :undo => game.step_back()
    :redo => game.step_forward()
    :play => player.play_or_stop()
    :mute => player.mute_or_unmute()
  }

  if command.moves_a_tile() { player.answer_change() }
}

fn give_hint() {
  hint = hints.next(game.rulebook, game.board) else panic("every puzzle has a tune")
  game.follow(hint)
  place = words.beat_name(game.rulebook.meter, hint.spot.beat)
  notice.show(:hint, "The {words.tile_name(hint.index)} fits like this at {place}.")
}

pub fn open_puzzle(place: Place) {
  hand.abandon_drag()
  player.stop()
  notice.dismiss()
  game.open(place)
}

pub fn bring_back(tune: Board) {
  player.stop()
  game.replace_board(tune)
  player.answer_change()
}
