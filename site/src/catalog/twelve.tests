import ../model
import ../puzzle/board { Spot }
import ../puzzle/helpers { starts }
import ../puzzle/layout
import ../puzzle/rules

test "each puzzle's tiles fill its bars, and the tune that they came from is accepted" {
  tried = puzzles[each(0..puzzles.size)]
  original = tried.original_board()
  expect original.beats == tried.rulebook().beats()
  expect original.beats % tried.meter.beats_per_bar == 0
  expect rules.complaints(tried.rulebook(), original) == []
  expect rules.is_accepted(tried.rulebook(), original) and tried.is_original(original)
}

test "joins are of two steps until the last four puzzles, and tunes end at home from the fifth" {
  expect puzzles.map(it => it.rulebook().widest_join) == [2, 2, 2, 2, 2, 2, 2, 2, 1, 1, 1, 1]
  expect puzzles.map(it => it.rulebook().rules().size) == [2, 2, 2, 2, 3, 3, 3, 3, 3, 3, 3, 3]
}

test "the model also accepts the tune that each puzzle was cut from" {
  tried = puzzles[each(0..puzzles.size)]
  expect model.read_tune(tried.id, layout.of(tried.original_board())).is_finished()
}

test "each phrase is dealt once, out of order, and no puzzle opens solved" {
  tried = puzzles[each(0..puzzles.size)]
  order = tried.deal.map(dealt => dealt.phrase)
  expect order.sorted() == List.filled_by(tried.phrases.size, i => i) and order != order.sorted()
  expect not rules.is_accepted(tried.rulebook(), tried.opening_board())
}

test "the first puzzle opens with two tiles laid, and one flip mends the second" {
  first = puzzles[0]
  var opening = first.opening_board()
  expect starts(opening) == [4, -1, 0, -1]
  expect rules.complaints(first.rulebook(), opening).map(it => it.beat) == [4, 6]
  opening.flip_in_frame(0, :backward)
  expect rules.complaints(first.rulebook(), opening) == []
}

test "the original is recognized with two like tiles exchanged, but not with one a step higher" {
  first = puzzles[0]
  var made = first.original_board()
  (one, other) = (made.pieces[2].spot else panic("laid"), made.pieces[3].spot else panic("laid"))
  made.lay(2, other)
  made.lay(3, one)
  expect first.is_original(made)
  made.lay(3, Spot { ..one, floor: one.floor + 1 })
  expect not first.is_original(made)
}
