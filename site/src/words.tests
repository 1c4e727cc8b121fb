import ./catalog/twelve { puzzles }
import ./model
import ./puzzle/helpers { jumbled }
import ./puzzle/layout

test "in every puzzle, the complaints and their words are the model's" (seed: u64) {
  for played in puzzles {
    arranged = jumbled(played, seed, gaps: Int(seed % 3))
    expected = model.read_tune(played.id, layout.of(arranged))
    said = rules.complaints(played.rulebook(), arranged).map(complaint => {
      (complaint_heading(played.meter, complaint), complaint_detail(arranged, complaint))
    })

    expect said == expected.faults().map(fault => (fault.heading, fault.detail))
    expect rules.is_accepted(played.rulebook(), arranged) == expected.is_finished()
  }
}
