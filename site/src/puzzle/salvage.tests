// This fails if Notebook gains a field that `read_parts` doesn't know.
test "all of a notebook is read back, even beside damage" (notes: Notebook) {
  sound = json.encode(notes)
  expect read_save(sound) == Notebook { ..notes, was_damaged: false }
  damaged = `{"last_played":7,` + sound[1..]
  expect read_save(damaged) == Notebook { ..notes, was_damaged: true }
}

test "JSON that isn't an object isn't a save" {
  expect read_save(each("", "7", "null", "[]", `"text"`, `{"entries":`)) is none
}

fn with_tunes(tunes: List<Text>, was_damaged: Bool) -> Notebook {
  var notes = Notebook { was_damaged }
  notes.entries["a"] = Entry { tunes }
  notes
}

test "a field that's missing or unknown isn't damage" {
  expect read_save("\{}") == Notebook {}
  expect read_save(`{"theme":7,"entries":{"a":{"stars":[3],"tunes":["x"]}}}`)
    == with_tunes(["x"], false)
}

test "a name that's repeated loses no tune" {
  expect read_save(`{"entries":{"a":{"tunes":["x"]},"a":{"tunes":["y"]}}}`)
    == with_tunes(["x", "y"], false)
  expect read_save(`{"entries":{"a":{"tunes":["x"],"tunes":7}},"entries":7}`)
    == with_tunes(["x"], true)
}

test "an item that's nested too deep to parse loses no tune" {
  deep = "[".repeat(20_000) + "]".repeat(20_000)
  expect read_save(`{"entries":{"a":{"tunes":["x",DEEP,"y"]}}}`.replace("DEEP", deep))
    == with_tunes(["x", "y"], true)
}
