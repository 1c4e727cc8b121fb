// A layout says in a few characters how a puzzle's tiles are arranged, for saving and for links.
// In "1ee-2-0af", each tile has a digit for its pose. A laid one then has a letter for its beat and
// another for its floor.
import ../music/scale { lowest_pitch }
import ../music/tile { every_pose }
import ./board { Board, Piece, Spot }
import ./puzzle { Puzzle }

pub fn of(arranged: Board) -> Text { arranged.pieces.map(piece_text).join("-") }

fn piece_text(piece: Piece) -> Text {
  pose = every_pose.find(piece.tile.pose) else panic("every pose is listed")
  spot = piece.spot else return "{pose}"
  "{pose}{letter(spot.beat)}{letter(spot.floor - lowest_pitch)}"
}

fn letter(number: Int) -> Char { Char(u8(number) + 'a') }

fn number(letter: u8) -> Int { Int(letter) - 'a' }

// Returns none for text that `of` couldn't have written for this puzzle.
pub fn read_board(played: Puzzle, text: Str) -> Board? {
  var arranged = played.empty_board()
  parts = text.split('-').list()
  if parts.size != arranged.pieces.size { return none }
  for index, part in parts {
    digit = try part.bytes.first()
    arranged.set_pose(index, try every_pose.get(Int(digit) - '0'))
    if part.bytes is [_, beat, floor] {
      arranged.lay(index, Spot { beat: number(beat), floor: number(floor) + lowest_pitch })
    }
  }

  // This catches a tile that stuck out or lay on another, and any stray characters.
  if of(arranged) != text { return none }
  arranged
}
