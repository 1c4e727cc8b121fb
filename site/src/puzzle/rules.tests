import ./helpers { laid_out }

// Two bars of four, over a bass that stays on the home note. So c, e and g agree with it.
const drone = Rulebook { meter: :common, bass: [0, 0, 0, 0], widest_join: 2, ends_at_home: true }

fn faults(rulebook: Rulebook, board: Board) -> List<(Int, Rule)> {
  complaints(rulebook, board).map(complaint => (complaint.beat, complaint.rule))
}

test "a tune that keeps every rule is accepted, whatever it does inside a tile or on weak beats" {
  expect is_accepted(drone, laid_out(["c-b-g-f-", "e-D-c---"]))
  expect is_accepted(drone, laid_out(["G-A-c-e-", "g-a-C---"]))
}

test "a join may be as wide as the rule says and no wider, up or down" {
  expect faults(drone, laid_out(["c---c-c-", "e---c---"])) == []
  expect faults(drone, laid_out(["c---c-g-", "e---c---"])) == []
  expect faults(drone, laid_out(["c---c--B", "e---c---"])) == [(4, :smooth_joins)]
  expect faults(drone, laid_out(["c---c--a", "e---c---"])) == [(4, :smooth_joins)]
  strict = Rulebook { ..drone, widest_join: 1 }
  expect faults(strict, laid_out(["c---c-c-", "e---c---"])) == [(4, :smooth_joins)]
}

test "a note that's held over a strong beat has to agree with it" {
  expect faults(drone, laid_out(["c-d---c-", "c-------"])) == [(2, :strong_beats)]
}

test "a waltz has one strong beat in a bar, and each has its own bass note" {
  waltz = Rulebook { ..drone, meter: :waltz, bass: [0, 4] }
  expect faults(waltz, laid_out(["c-d-d-", "B-A-c-"])) == []
  expect faults(waltz, laid_out(["c-d-d-", "c-A-c-"])) == [(3, :strong_beats)]
}

test "the very last note has to be home, but only where the puzzle says so" {
  away = laid_out(["c-------", "c------d"])
  expect faults(drone, away) == [(7, :end_at_home)]
  expect is_accepted(Rulebook { ..drone, ends_at_home: false }, away)
}

test "a beat can break two rules, and complaints come in the order of their beats" {
  short = Rulebook { ..drone, meter: :march, bass: [0, 0] }
  expect faults(short, laid_out(["c---", "a-", "d-"]))
    == [(2, :smooth_joins), (2, :strong_beats), (3, :smooth_joins), (3, :end_at_home)]
}

test "a gap draws no complaint, but isn't accepted" {
  var board = laid_out(["c---", "e-----", "g-C---"])
  expect is_accepted(drone, board)
  board.take_back(2)
  expect faults(drone, board) == [] and empty_beats(board) == 3
  expect not is_accepted(drone, board)
}
