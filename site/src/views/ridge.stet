import ../music/tile { Tile, ticks_per_beat }
import ./geometry

// A tile's melody as a ridge, stretched to fill its parent.
pub view Ridge(drawn: Tile) {
  <span
    class="turntable"
    style.--across={if drawn.pose.is_backward { -1 } else { 1 }}
    style.--down={if drawn.pose.is_upside_down { -1 } else { 1 }}
  >
    <svg
      class="ridge"
      viewBox="0 0 {drawn.beats * ticks_per_beat} {drawn.height + 1}"
      preserveAspectRatio="none"
      aria-hidden="true"
    >
      <path class="slope" d={geometry.slope(drawn)}/>
      <path class="crest" d={geometry.crest(drawn)}/>
      for i, ledge in geometry.ledges(drawn) key i {
        // Some browsers draw nothing for a line of no length, so the shortest notes are given a
        // little.
        <line class="note" x1={ledge.left} x2={ledge.right + 0.001} y1={ledge.y} y2={ledge.y}/>
      }
    </svg>
  </span>
}
