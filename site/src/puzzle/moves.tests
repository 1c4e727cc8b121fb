import ../model { modeled }
import ../music/tile { every_pose }
import ./helpers { jumbled, laid_out, starts, tray_of }
import ./layout

// Tiles of two, three and five beats.
const uneven: List<Str> = ["c-d-", "e-f-g-", "a-g-f-e-d-"]

test "a tile snaps to a start that the others could fill up to, and stays in the sky" {
  tray = tray_of(uneven)
  expect useful_starts(tray, 0) == [0, 3, 5, 8]
  expect snap(tray, 0, 3.9, 1) == Spot { beat: 3, floor: 1 }
  expect snap(tray, 0, 4.1, 99) == Spot { beat: 5, floor: 7 }
  expect snap(tray, 2, -7.0, -99) == Spot { beat: 0, floor: -3 }
}

test "snapping leaves every order of the tiles within reach" (order: List<u8>) {
  tray = tray_of(uneven + ["c-", "g---a---", "d-e-"])
  var beat = 0
  for index in Set.of(order.map(n => Int(n) % 6)) {
    expect snap(tray, index, F64(beat), 0).beat == beat
    beat += tray.pieces[index].tile.beats
  }
}

test "a tile that's moved onto another changes places with it, and each keeps its height" {
  var board = laid_out(["c-d-", "e-f-", "g-a-"])
  move_to(edit board, 0, Spot { beat: 4, floor: 0 })
  expect starts(board) == [4, 2, 0]
  expect board.pitch_at(0) == 4
}

test "a tile that's displaced goes to the tray if the room that was left is too small" {
  var board = laid_out(uneven)
  move_to(edit board, 0, Spot { beat: 8, floor: 0 })
  expect starts(board) == [8, 2, -1]
}

test "a tile from the tray sends the one that it lands on to the tray" {
  var board = laid_out(["c-d-", "e-f-"])
  board.take_back(0)
  move_to(edit board, 0, Spot { beat: 2, floor: 0 })
  expect starts(board) == [2, -1]
}

test "shifting exchanges neighbors of any lengths, and stops at each end" {
  var board = laid_out(uneven)
  shift(edit board, 0, :earlier)
  expect starts(board) == [0, 2, 5]
  shift(edit board, 0, :later)
  expect starts(board) == [3, 0, 5]
  shift(edit board, 0, :later)
  shift(edit board, 0, :later)
  expect starts(board) == [8, 0, 3]
  shift(edit board, 2, :earlier)
  expect starts(board) == [8, 5, 0]
}

test "shifting and sliding never knock a tile off the board" (
  removed: u8,
  steps: List<(u8, Direction, i8)>,
) {
  var board = laid_out(uneven + ["c-", "g---a---"])
  board.take_back(Int(removed) % 5)
  for (index, direction, rise) in steps {
    shift(edit board, Int(index) % 5, direction)
    slide(edit board, Int(index) % 5, rise)
    expect starts(board).count(start => start == -1) == 1
  }
}

test "tiles that are laid down in turn fill the board, each carrying on from the last" {
  var board = tray_of(uneven)
  for index in [1, 2, 0] { lay_down(edit board, index) }
  expect starts(board) == [8, 0, 3]
  expect board.melody().map(note => note.pitch) == [2, 3, 4, 4, 3, 2, 1, 0, 0, 1]
}

test "shifting past a gap changes places with the nearest tile, and doesn't land on it" {
  // The third tile's next useful start is beat 5, which is beyond its neighbor.
  var board = tray_of(["c-d-e-", "c-d-", "c-", "c-d-e-f-g-f-e-d-"])
  for index, beat in [3, 6, 8] { board.lay(index, Spot { beat, floor: 0 }) }
  shift(edit board, 2, :earlier)
  expect starts(board) == [3, 7, 6, -1]
}

fn pitches(board: Board) -> List<Int> { board.melody().map(note => note.pitch) }

test "a laid tile turns about its first note, and may reach the very edge of the sky" {
  (phrase, turned) = each(
    ("d-e-f-g-", [1, 0, -1, -2].list()),
    ("f-g-f-e-", [3, 2, 3, 4].list()),
    ("c-f-", [0, -3].list()),
    ("a-e-", [5, 8].list()),
    ("D-D-", [8, 8].list()),
    ("f-A-", [3, 8].list()),
  )
  var board = laid_out([phrase])
  turn_about_first_note(edit board, 0)
  expect pitches(board) == turned
}

test "a laid tile with no room to turn is left as it was" {
  (phrase, obstacle) =
    each(("c-g-", Obstacle.too_low), ("a-d-", Obstacle.too_high), ("e-D-", Obstacle.too_tall))
  var board = laid_out([phrase])
  expect obstacle_to_turning(board.pieces[0]) == obstacle
  turn_about_first_note(edit board, 0)
  expect board == laid_out([phrase])
}

test "a tile in the tray turns over however tall it is, and stays there" {
  var board = tray_of(["G-D-"])
  turn_about_first_note(edit board, 0)
  expect board.pieces[0].tile.notes.map(note => note.step) == [11, 0] and starts(board) == [-1]
}

test "every tile turns as the model's does, in every pose and at every height" {
  played = modeled[each(0..modeled.size)]
  var board = jumbled(played, 1)
  for index in 0..board.pieces.size {
    for pose in every_pose {
      board.set_pose(index, pose)
      var obstacles = List<Obstacle?>()
      for floor in -3..=8 - board.pieces[index].tile.height {
        board.lay(index, Spot { ..spot_of(board, index), floor })
        before = model.read_tune(played.id, layout.of(board))
        obstacles.push(obstacle_to_turning(board.pieces[index]))
        expect (obstacles.last() == some(none)) == (before.turned(index) is not none)

        var turned = copy board
        turn_about_first_note(edit turned, index)
        expect model.read_tune(played.id, layout.of(turned)) == (before.turned(index) else before)
        turn_about_first_note(edit turned, index)
        expect turned == board
      }

      // Each obstacle says truly where there's room.
      for at, obstacle in obstacles {
        expect (obstacle == :too_low) == (obstacle is not none and obstacles[at..].has(none))
        expect (obstacle == :too_high) == (obstacle is not none and obstacles[..at].has(none))
      }
    }
  }
}
