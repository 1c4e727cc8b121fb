part of moves

// A piece's length if it starts before a beat, and otherwise nothing.
spec fn length_before(piece: Piece, beat: Int) -> Int {
  if piece.spot is some(spot) and spot.beat < beat { piece.tile.beats } else { 0 }
}

// How many of the beats before this one a piece covers.
spec fn covered_before(piece: Piece, beat: Int) -> Int {
  spot = piece.spot else return 0
  max(0, min(beat - spot.beat, piece.tile.beats))
}

// On a full board, every tile is laid, and starts where the lengths of the earlier ones add up to.
proof fn earlier_tiles_add_up(goal: Board, index: Int) {
  require goal.is_full() and 0 <= index < goal.pieces.size
  claim goal.pieces[index].spot is some(spot)
    and goal.pieces.sum(laid => length_before(laid, spot.beat)) == spot.beat

  beats_add_up(goal, goal.beats)
  if goal.pieces[index].spot is some(spot) {
    beats_add_up(goal, spot.beat)
    prove every i, laid in goal.pieces { i == index or not laid.overlaps(goal.pieces[index]) }
    sum_same(
      goal.pieces,
      laid => length_before(laid, spot.beat),
      laid => covered_before(laid, spot.beat),
    )
  }
}

proof fn beats_add_up(goal: Board, beat: Int) {
  require goal.is_full() and 0 <= beat <= goal.beats
  claim goal.pieces.sum(laid => covered_before(laid, beat)) == beat

  if beat > 0 { beats_add_up(goal, beat - 1) }
}
