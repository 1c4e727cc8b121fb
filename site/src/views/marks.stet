// What the rules have to say, drawn over the tiles.
import ../game
import ../music/tile { ticks_per_beat }
import ../puzzle/rules { Complaint, Join }
import ./geometry { percent, rows, x_of, y_of }

live ticks = game.board.beats * ticks_per_beat

pub view Marks() {
  <svg class="joins" viewBox="0 0 {@ticks} {rows}" preserveAspectRatio="none" aria-hidden="true">
    for beat in 1..game.board.beats {
      if rules.join_at(game.board, beat) is some(join) {
        <JoinLine join={join}/>
      } else {
        <Reach beat={beat}/>
      }
    }
  </svg>
  for complaint in game.complaints key complaint {
    (x, y) = place_of(complaint)
    <span
      class="mark"
      aria-hidden="true"
      style.left="{percent(x, @ticks)}%"
      style.top="{percent(y, rows)}%"
    >
      "{complaint.rule.number}"
    </span>
  }
}

view JoinLine(join: Join) {
  edge = join.beat * ticks_per_beat
  is_leap = game.complaints.has(Complaint { beat: join.beat, rule: :smooth_joins })

  <line
    class={if is_leap { "leap" } else { "smooth" }}
    x1={edge}
    x2={edge}
    y1={y_of(join.from)}
    y2={y_of(join.to)}
  />
}

// A beam from a tile's open end, which shows where its neighbor could meet it.
view Reach(beat: Int) {
  edge = beat * ticks_per_beat
  (pitch, toward) = match (game.board.pitch_at(edge - 1), game.board.pitch_at(edge)) {
    (some(before), none) => (before, 1.0)
    (none, some(after)) => (after, -1.0)
    else => return
  }

  spread = F64(game.rulebook.widest_join) + 0.4
  (x, y) = (F64(edge), y_of(pitch))

  <path
    class="reach"
    d="M{x} {y}l{0.25 * toward} {-spread}h{0.75 * toward}v{2.0 * spread}h{-0.75 * toward}Z"
  />
}

// A complaint's mark goes halfway up a leap, or on the note that's at fault.
fn place_of(complaint: Complaint) -> (F64, F64) {
  tick = complaint.beat * ticks_per_beat
  match complaint.rule {
    :smooth_joins => (F64(tick), (height_at(tick - 1) + height_at(tick)) / 2.0)
    :strong_beats => (x_of(tick), height_at(tick))
    :end_at_home => (x_of(@ticks - 1), height_at(@ticks - 1))
  }
}

fn height_at(tick: Int) -> F64 {
  y_of(game.board.pitch_at(tick) else panic("a complaint is always about a laid tile"))
}
