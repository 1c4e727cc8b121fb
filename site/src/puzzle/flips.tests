import ./board { Spot }
import ./helpers { tray_of }

test "a tile counts once, however many presses it took and wherever it lies" {
  dealt = tray_of(["c-de", "cdg-"])
  var arranged = copy dealt
  arranged.lay(0, Spot { beat: 2, floor: 3 })
  expect count(dealt, arranged) == 0
  arranged.flip_in_frame(1, :backward)
  arranged.flip_in_frame(1, :upside_down)
  expect count(dealt, arranged) == 1 and is_flipped(dealt, arranged, 1)
  arranged.flip_in_frame(0, :upside_down)
  expect count(dealt, arranged) == 2
  arranged.flip_in_frame(0, :upside_down)
  expect count(dealt, arranged) == 1 and not is_flipped(dealt, arranged, 0)
}

test "a flip counts if it changes only the lengths, but not if it changes nothing" {
  dealt = tray_of(["cd-c", "c-dc"])
  var arranged = copy dealt
  arranged.flip_in_frame(0, :backward)
  expect count(dealt, arranged) == 0
  arranged.flip_in_frame(1, :backward)
  expect count(dealt, arranged) == 1
}
