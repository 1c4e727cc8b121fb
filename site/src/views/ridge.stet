import ../music/scale { highest_pitch }
import ../music/tile { Tile, ticks_per_beat }
import ../puzzle/board { Board, Spot }
import ./geometry

// A tile's melody as a ridge, stretched to fill its parent.
pub view Ridge(drawn: Tile) {
  <span
    class="turntable"
    style.--across={if drawn.pose.is_backward { -1 } else { 1 }}
    style.--down={if drawn.pose.is_upside_down { -1 } else { 1 }}
  >
    <svg
      class="ridge"
      viewBox="0 0 {drawn.beats * ticks_per_beat} {drawn.height + 1}"
      preserveAspectRatio="none"
      aria-hidden="true"
    >
      <path class="slope" d={geometry.slope(drawn)}/>
      <path class="crest" d={geometry.crest(drawn)}/>
      for i, ledge in geometry.ledges(drawn) key i {
        // Some browsers draw nothing for a line of no length, so the shortest notes are given a
        // little.
        <line class="note" x1={ledge.left} x2={ledge.right + 0.001} y1={ledge.y} y2={ledge.y}/>
      }
    </svg>
  </span>
}

// A whole board in miniature. While it's empty, the tray's tiles stand faintly in a row.
pub view Skyline(drawn: Board) {
  live is_empty = drawn.pieces.all(piece => piece.spot is none)

  <svg
    class="skyline"
    viewBox="0 0 {drawn.beats * ticks_per_beat} {geometry.rows}"
    preserveAspectRatio="none"
    aria-hidden="true"
  >
    for index, piece in drawn.pieces key index {
      if piece.spot is none and not @is_empty { continue }
      in_a_row = drawn.pieces[..index].sum(earlier => Int(earlier.tile.beats))
      spot = piece.spot else Spot { beat: in_a_row, floor: -1 }
      top = highest_pitch - spot.floor - piece.tile.height
      <path
        class="color-{index}"
        class.waiting={piece.spot is none}
        transform="translate({spot.beat * ticks_per_beat} {top})"
        d="{geometry.crest(piece.tile)}V{geometry.rows}H0Z"
      />
    }
  </svg>
}
