// How the page names things, for someone who doesn't read music.
import ./puzzle/rules { Meter }

// A tile's name and color go by its place in the tray.
table Color | title: Str {
  amber     | "Amber"
  teal      | "Teal"
  violet    | "Violet"
  lime      | "Lime"
  blue      | "Blue"
  pink      | "Pink"
  sand      | "Sand"
}

pub fn tile_name(index: Int) -> Text { "{Color.all[index].title} tile" }

// People count bars and beats from 1.
pub fn beat_name(meter: Meter, beat: Int) -> Text {
  "bar {beat / meter.beats_per_bar + 1}, beat {beat % meter.beats_per_bar + 1}"
}
