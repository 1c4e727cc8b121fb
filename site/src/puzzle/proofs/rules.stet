// What an accepted tune is like a tile at a time, as a search from left to right meets it.
part of rules

// A tile ends on this pitch just before this beat. With no pitch, it's the start of the tune.
pub spec fn ends_before(board: Board, beat: Int, last_pitch: Int?) -> Bool {
  last = last_pitch else return beat == 0
  any piece in board.pieces {
    piece.spot is some(spot)
      and spot.beat + piece.tile.beats == beat
      and spot.floor + piece.tile.step_at(2 * piece.tile.beats - 1) == last
  }
}

pub proof fn a_tune_goes_on(rulebook: Rulebook, board: Board, beat: Int, last_pitch: Int?) {
  require keeps_every_rule(rulebook, board)
    and ends_before(board, beat, last_pitch)
    and 0 <= beat < board.beats
  claim any piece in board.pieces { piece.spot is some(spot) and spot.beat == beat }
}

pub proof fn a_tune_joins(
  rulebook: Rulebook,
  board: Board,
  index: Int,
  spot: Spot,
  last_pitch: Int?,
) {
  require keeps_every_rule(rulebook, board) and ends_before(board, spot.beat, last_pitch)
  require 0 <= index < board.pieces.size and board.pieces[index].spot == spot
  claim if last_pitch is some(last) {
    (spot.floor + board.pieces[index].tile.step_at(0) - last).abs() <= rulebook.widest_join
  }

  prove not is_broken(rulebook, board, spot.beat, :smooth_joins)
}

pub proof fn a_tune_agrees(rulebook: Rulebook, board: Board, index: Int, spot: Spot) {
  require keeps_every_rule(rulebook, board) and 0 <= index < board.pieces.size

  spec laid = board.pieces[index].tile
  claim every beat in spot.beat..spot.beat + laid.beats {
    if board.pieces[index].spot == spot and rulebook.is_strong(beat) {
      scale.agrees(spot.floor + laid.step_at(2 * (beat - spot.beat)), rulebook.bass_at(beat))
    }
  } by {
    prove not is_broken(rulebook, board, beat, :strong_beats)
  }
}

pub proof fn a_tune_ends_at_home(rulebook: Rulebook, board: Board, last_pitch: Int?) {
  require keeps_every_rule(rulebook, board) and ends_before(board, board.beats, last_pitch)
  claim if rulebook.ends_at_home and last_pitch is some(last) { last % 7 == 0 }

  prove board.beats == 0 or not is_broken(rulebook, board, board.beats - 1, :end_at_home)
}
