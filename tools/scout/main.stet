// Prints site/src/trails/seeds.txt. For each trail puzzle, it finds the first seed that makes one
// fit for its trail, and that puzzle's par. That can take thousands of tries, which is too slow for
// the page.
import parallel
import /site/src/music/tile { Pose, Tile, every_pose }
import /site/src/puzzle/board { Board }
import /site/src/puzzle/par
import /site/src/puzzle/placing { Frontier, placings_at }
import /site/src/puzzle/rules { Rulebook }
import /site/src/trails/composer
import /site/src/trails/trail { Number, Trail, trail_length }

fn are_alike(one: Tile, other: Tile) -> Bool {
  every_pose.any(pose => one.in_pose(pose).notes == other.notes)
}

fn has_good_tiles(dealt: Board) -> Bool {
  var moves = List<Int>()
  for index, piece in dealt.pieces {
    if dealt.pieces[..index].any(earlier => are_alike(earlier.tile, piece.tile)) { return false }
    notes = piece.tile.notes
    for i in 1..notes.size { moves.push(Int(notes[i].step) - notes[i - 1].step) }
  }

  2 * moves.count(steps => steps.abs() == 1) >= moves.size
}

// Of a tile's poses that sound the same, only the first is counted.
fn distinct_poses(dealt: Tile) -> List<Pose> {
  every_pose.filter(pose => {
    every_pose.first_where(other => dealt.in_pose(other).notes == dealt.in_pose(pose).notes) == pose
  })
}

// This can count too many, since two orders of tiles may happen to give the same notes.
fn count_tunes(rulebook: Rulebook, dealt: Board) -> Int {
  poses = dealt.pieces.map(piece => distinct_poses(piece.tile))
  var ways_to = List.filled(dealt.beats, Map<Frontier, Int>()), total = 0
  ways_to[0][Frontier {}] = 1
  for beat in 0..dealt.beats {
    reached = copy ways_to[beat]
    if reached.size == 0 { continue }
    for next in placings_at(rulebook, dealt, beat) {
      if not poses[next.index].has(next.pose) { continue }
      for from, ways in reached {
        if not from.admits(rulebook, next) { continue }
        further = from.after(next)
        if further.beat < dealt.beats {
          ways_to[further.beat].get_or_insert(further, 0) += ways
        } else if further.ends_well(rulebook) {
          total += ways
        }
      }
    }
  }

  total
}

// Returns none if the puzzle isn't fit for the trail.
fn par_if_fit(walked: Trail, rulebook: Rulebook, dealt: Board) -> Int? {
  if not has_good_tiles(dealt) { return none }

  // A puzzle with only a handful of tunes would be far harder than its neighbors.
  tunes = count_tunes(rulebook, dealt)
  if not (walked.most_tunes / 10 <= tunes <= walked.most_tunes) { return none }

  // If every tile had to be flipped, any tune would earn the star.
  for flips in 0..dealt.pieces.size {
    if par.tune_within(rulebook, dealt, flips) is none { continue }
    return if flips >= walked.least_par { flips } else { none }
  }

  none
}

fn scout(walked: Trail, number: Number) -> Text {
  var seed = 0
  loop {
    draft = composer.compose(walked, number, seed, 0)
    if par_if_fit(walked, draft.rulebook(), draft.empty_board()) is some(flips) {
      return "{seed}:{flips}"
    }

    seed += 1
  }
}

fn main() -> u8 {
  for walked in Trail.all {
    found = parallel.filled_by(trail_length, i => scout(walked, i + 1))
    for line in found.chunks(20) { Console.print(line.join(" ")) }
    Console.print("")
  }

  0
}
