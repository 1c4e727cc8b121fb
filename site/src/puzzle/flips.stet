// Which tiles count as flipped. `dealt` is the same puzzle's board as it was dealt.
import ./board { Board }

// This goes by the sound, since some tiles are the same both ways round.
pub fn is_flipped(dealt: Board, arranged: Board, index: Int) -> Bool {
  arranged.pieces.get(index)?.tile.notes != dealt.pieces.get(index)?.tile.notes
}

// The tiles in the tray count too.
pub fn count(dealt: Board, arranged: Board) -> Int {
  claim if arranged.pieces.size == dealt.pieces.size {
    result == range_list(0, dealt.pieces.size)
      .count(i => arranged.pieces[i].tile.notes != dealt.pieces[i].tile.notes)
  }

  List
    .filled_by(dealt.pieces.size, index => index)
    .count(index => is_flipped(dealt, arranged, index))
}
