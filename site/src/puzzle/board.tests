import ./helpers { laid_out, starts, tray_of }

test "a laid tile sounds from its beat, at its height" {
  var board = tray_of(["c-de", "g---"])
  board.lay(0, Spot { beat: 1, floor: 3 })
  expect List.filled_by(8, tick => board.pitch_at(tick) else -9) == [-9, -9, 3, 3, 4, 5, -9, -9]
}

test "the melody is in the order that it's heard" {
  var board = tray_of(["c-de", "g---"])
  board.lay(0, Spot { beat: 2, floor: 3 })
  board.lay(1, Spot { beat: 0, floor: -1 })
  heard = board.melody().map(note => (note.tick, note.pitch, note.length))
  expect heard == [(0, -1, 4), (4, 3, 2), (6, 4, 1), (7, 5, 1)]
}

test "a tile sends back only those that it lands on" {
  var board = laid_out(["c-d-", "e-f-", "g-a-", "b-C-"])
  board.lay(3, Spot { beat: 1, floor: 0 })
  expect starts(board) == [-1, -1, 4, 1]
}

test "a tile may touch each edge, but not cross it" {
  var board = tray_of(["c-e-", "g---"])
  expect board.lay(0, Spot { beat: 0, floor: -3 }) and board.lay(0, Spot { beat: 2, floor: 6 })
  for (beat, floor) in [(-1, 0), (3, 0), (0, -4), (0, 7)] {
    expect not board.lay(0, Spot { beat, floor })
  }

  expect board.pieces[0].spot == Spot { beat: 2, floor: 6 }
}

test "a flipped tile is heard as it's judged" {
  // Backward this is g d c--, and upside down it's then c f g--.
  var board = tray_of(["e-", "c--dg-"])
  board.lay(1, Spot { beat: 1, floor: -2 })
  board.flip_in_frame(1, :backward)
  board.flip_in_frame(1, :upside_down)
  heard = board.melody().map(note => (note.tick, note.pitch, note.length))
  expect heard == [(2, -2, 2), (4, 1, 1), (5, 2, 3)]
  expect List.filled_by(8, tick => board.pitch_at(tick) else -9) == [-9, -9, -2, -2, 1, 2, 2, 2]
}
