fn notes_of(pairs: [(Size, Size)]) -> List<Note> {
  pairs.map(((step, length)) => Note { step, length })
}

// No two flips of this one look alike.
fn lopsided() -> Tile {
  Tile.of(notes_of([(0, 3), (1, 1), (4, 2)])) else panic("the notes last for three beats")
}

test "a tile's frame is as wide and as high as its notes" {
  expect lopsided().beats == 3 and lopsided().height == 4
  expect List.filled_by(6, tick => lopsided().step_at(tick)) == [0, 0, 0, 1, 4, 4]
}

test "notes that don't last for whole beats make no tile" {
  expect Tile.of([]) is none
  expect Tile.of(notes_of([(0, 2), (1, 1)])) is none
}

test "backward reverses the notes along with their lengths" {
  expect lopsided().flipped(:backward).notes == notes_of([(4, 2), (1, 1), (0, 3)])
}

test "upside down turns each rise into a fall, and keeps the rhythm" {
  expect lopsided().flipped(:upside_down).notes == notes_of([(4, 3), (3, 1), (0, 2)])
}

test "a tile's notes depend only on its pose, however it got there" (flips: List<Flip>) {
  var tile = lopsided()
  for flip in flips { tile = tile.flipped(flip) }
  expect tile == lopsided().in_pose(tile.pose)
  expect tile.in_pose(Pose {}) == lopsided()
}
