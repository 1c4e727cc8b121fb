// The rules that a tune has to meet, and the complaints about one that doesn't.
import ../music/scale { Pitch }
import ../music/tile { ticks_per_beat }
import ./board { Board, Spot }

part proofs/rules

// A strong beat comes every `stride` beats, starting with a bar's first.
pub table Meter | beats_per_bar: Int | stride: Int {
  march         | 2                  | 2
  waltz         | 3                  | 3
  common        | 4                  | 2
}

// What one puzzle asks for. `bass` has the bass line's pitch on each strong beat, and `widest_join`
// is how many steps the melody may move from one tile to the next.
pub data Rulebook { meter: Meter, bass: List<Pitch>, widest_join: Int, ends_at_home: Bool }

pub fn Rulebook.beats(self) -> Int { @bass.size * @meter.stride }

pub fn Rulebook.is_strong(self, beat: Int) -> Bool {
  // The first beat of each bar is strong, and so is the third in a bar of four.
  spec place = beat.floor_mod(@meter.beats_per_bar)
  claim result == (place == 0 or (place == 2 and @meter.beats_per_bar == 4))

  beat % @meter.stride == 0
}

pub fn Rulebook.bass_at(self, beat: Int) -> Int { @bass[beat / @meter.stride] }

pub table Rule | number: Int | title: Str {
  smooth_joins | 1           | "Smooth joins"
  strong_beats | 2           | "Strong beats agree"
  end_at_home  | 3           | "End at home"
}

// The rules that this puzzle states.
pub fn Rulebook.rules(self) -> List<Rule> {
  claim result.has(:smooth_joins) and result.has(:strong_beats)
  claim result.has(:end_at_home) == @ends_at_home

  Rule.all.filter(rule => rule != :end_at_home or @ends_at_home)
}

pub data Complaint { beat: Int, rule: Rule }

spec fn Complaint.comes_before(self, other: Complaint) -> Bool {
  @beat < other.beat or (@beat == other.beat and @rule.number < other.rule.number)
}

// Where one tile ends and the next begins, with the pitch on each side.
pub data Join { beat: Int, from: Int, to: Int }

pub fn Join.steps(self) -> Int { (@to - @from).abs() }

pub fn join_at(board: Board, beat: Int) -> Join? {
  // A leap is worded and drawn from these pitches.
  claim if result is some(join) {
    join.beat == beat
      and board.pitch_at(2 * beat - 1) == join.from
      and board.pitch_at(2 * beat) == join.to
  }

  if board.piece_at(beat - 1) == board.piece_at(beat) { return none }
  tick = beat * ticks_per_beat
  Join { beat, from: try board.pitch_at(tick - 1), to: try board.pitch_at(tick) }
}

fn breaks(rulebook: Rulebook, board: Board, beat: Int, rule: Rule) -> Bool {
  proved require board.beats == rulebook.beats() and 0 <= beat < board.beats
  claim result == is_broken(rulebook, board, beat, rule)
  claim if result {
    rulebook.rules().has(rule) and any piece in board.pieces { piece.covers(beat) }
  }

  match rule {
    :smooth_joins => join_at(board, beat) is some(join) and join.steps() > rulebook.widest_join
    :strong_beats => {
      pitch = board.pitch_at(beat * ticks_per_beat) else return false
      rulebook.is_strong(beat) and not scale.agrees(pitch, rulebook.bass_at(beat))
    }
    :end_at_home => {
      pitch = board.pitch_at(board.beats * ticks_per_beat - 1) else return false
      rulebook.ends_at_home and beat == board.beats - 1 and not scale.is_home(pitch)
    }
  }
}

// The rules as the page states them. This is kept apart from `breaks`, which it checks.
spec fn is_broken(rulebook: Rulebook, board: Board, beat: Int, rule: Rule) -> Bool {
  opaque

  require board.beats == rulebook.beats() and 0 <= beat < board.beats

  match rule {
    :smooth_joins => (any piece in board.pieces { piece.spot is some(spot) and spot.beat == beat })
      and board.pitch_at(2 * beat - 1) is some(before)
      and board.pitch_at(2 * beat) is some(after)
      and not (before - rulebook.widest_join <= after <= before + rulebook.widest_join)
    :strong_beats => any i, bass in rulebook.bass {
      beat == i * rulebook.meter.stride
        and board.pitch_at(2 * beat) is some(pitch)
        and (pitch - bass) % 7 != 0
        and (pitch - bass - 2) % 7 != 0
        and (pitch - bass - 4) % 7 != 0
    }
    :end_at_home => rulebook.ends_at_home
      and beat == board.beats - 1
      and board.pitch_at(2 * beat + 1) is some(pitch)
      and pitch.floor_mod(7) != 0
  }
}

// Every complaint about a board, in the order of their beats.
pub fn complaints(rulebook: Rulebook, board: Board) -> List<Complaint> {
  require board.beats == rulebook.beats()

  // Each one names a beat of the tune, and a rule that's really broken there.
  claim every complaint in result {
    0 <= complaint.beat < board.beats and is_broken(rulebook, board, complaint.beat, complaint.rule)
  }

  claim every complaint in result { rulebook.rules().has(complaint.rule) }

  // No broken rule goes unmentioned.
  claim every beat in 0..board.beats {
    every rule: Rule {
      if is_broken(rulebook, board, beat, rule) { result.has(Complaint { beat, rule }) }
    }
  }

  // Nobody is blamed for a beat on which they've laid nothing.
  claim every complaint in result {
    any piece in board.pieces { piece.covers(complaint.beat) }
  }

  // They come in order, and none is made twice.
  claim every later in 0..result.size {
    every earlier in 0..later { result[earlier].comes_before(result[later]) }
  }

  var found = List<Complaint>()
  for beat in 0..board.beats {
    for rule in Rule.all {
      if breaks(rulebook, board, beat, rule) { found.push(Complaint { beat, rule }) }
    }
  }

  found
}

pub fn empty_beats(board: Board) -> Int {
  claim result >= 0
  claim result == range_list(0, board.beats).count(beat => board.piece_at(beat) is none)
  claim (result == 0) == every beat in 0..board.beats { board.piece_at(beat) is not none }

  var empty = 0
  for beat in 0..board.beats {
    if board.piece_at(beat) is none { empty += 1 }
  }

  empty
}

// There's no list of right answers. This looks only at the rules.
pub fn is_accepted(rulebook: Rulebook, board: Board) -> Bool {
  require board.beats == rulebook.beats()
  claim result == every beat in 0..board.beats {
    (any piece in board.pieces { piece.covers(beat) })
      and every rule: Rule { not is_broken(rulebook, board, beat, rule) }
  }

  claim result == keeps_every_rule(rulebook, board)

  // An accepted tune never falls silent.
  claim if result {
    every tick in 0..2 * board.beats { board.pitch_at(tick) is not none }
  }

  empty_beats(board) == 0 and complaints(rulebook, board).is_empty()
}

// This says that a board is accepted, for claims about boards that nobody has judged.
pub spec fn keeps_every_rule(rulebook: Rulebook, board: Board) -> Bool {
  opaque

  board.beats == rulebook.beats() and every beat in 0..board.beats {
    (any piece in board.pieces { piece.covers(beat) })
      and every rule: Rule { not is_broken(rulebook, board, beat, rule) }
  }
}
