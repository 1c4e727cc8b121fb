// Reads a save so that damage to one part of it loses no other.
import json { Member, Node }
import ./notebook { Entry, Notebook }

// Returns none if the text isn't a JSON object. A sound save is read whole, as a Notebook, so that
// `stet check` goes on comparing that type with what has been saved.
pub fn read_save(text: Str) -> Notebook? {
  json.decode_strict<Notebook>(text) catch _ {
    // A name that's repeated, or a part that's nested too deep, is no reason to lose the rest.
    options = json.Options { allow_duplicates: true, keep_deeper_raw: true }
    save = json.parse_with(text, options) catch _ { return none }
    read_parts(try members(save.root()))
  }
}

fn members(saved: Node) -> List<Member>? { (try saved.as_object()).list() }

fn items(saved: Node) -> List<Node>? { (try saved.as_list()).list() }

// These say where a tune is written in a save, whatever has become of the parts around it.
spec fn is_in_list(tune: Text, list: Node) -> Bool {
  items(list) is some(all) and any item in all { item.as_text() == tune }
}

spec fn is_in_entry(tune: Text, entry: Node) -> Bool {
  members(entry) is some(fields)
    and any field in fields { field.name == "tunes" and is_in_list(tune, field.value) }
}

spec fn is_in_entries(tune: Text, id: Text, entries: Node) -> Bool {
  members(entries) is some(all)
    and any entry in all { entry.name == id and is_in_entry(tune, entry.value) }
}

spec fn holds(entries: Map<Text, Entry>, id: Text, tune: Text) -> Bool {
  entries.get(id) is some(entry) and entry.tunes.has(tune)
}

fn read_parts(fields: [Member]) -> Notebook {
  // Whatever else is wrong, each puzzle has just the tunes that are written in their place for it.
  claim every id: Text {
    every tune: Text {
      holds(result.entries, id, tune) == any field in fields {
        field.name == "entries" and is_in_entries(tune, id, field.value)
      }
    }
  }

  var notes = Notebook {}
  for field in fields {
    is_sound = match field.name {
      "last_played" => read_text(field.value, edit notes.last_played)
      "entries" => read_entries(field.value, edit notes.entries)
      else => true
    }

    if not is_sound { notes.was_damaged = true }
  }

  notes
}

// Each of these takes in what it can read, and returns false if it had to leave something out.
fn read_entries(saved: Node, edit entries: Map<Text, Entry>) -> Bool {
  claim every id: Text {
    every tune: Text {
      holds(entries, id, tune) == (holds(old entries, id, tune) or is_in_entries(tune, id, saved))
    }
  }

  all = members(saved) else return false
  var is_sound = true
  for at, member in all {
    invariant every id: Text {
      every tune: Text {
        holds(entries, id, tune)
          == (holds(old entries, id, tune)
            or any done in all[..at] { done.name == id and is_in_entry(tune, done.value) })
      }
    }

    edit entry = entries.get_or_insert(member.name, Entry {})
    if not read_entry(member.value, edit entry) { is_sound = false }
  }

  is_sound
}

fn read_entry(saved: Node, edit entry: Entry) -> Bool {
  claim every tune: Text {
    entry.tunes.has(tune) == ((old entry.tunes).has(tune) or is_in_entry(tune, saved))
  }

  fields = members(saved) else return false
  var is_sound = true
  for field in fields {
    was_read = match field.name {
      "working" => read_text(field.value, edit entry.working)
      "tunes" => read_tunes(field.value, edit entry.tunes)
      else => true
    }

    if not was_read { is_sound = false }
  }

  is_sound
}

fn read_tunes(saved: Node, edit tunes: List<Text>) -> Bool {
  claim every tune: Text {
    tunes.has(tune) == ((old tunes).has(tune) or is_in_list(tune, saved))
  }

  all = items(saved) else return false
  var is_sound = true
  for item in all {
    if item.as_text() is some(tune) { tunes.push(tune) } else { is_sound = false }
  }

  is_sound
}

fn read_text(saved: Node, edit text: Text) -> Bool {
  text = saved.as_text() else return false
  true
}
