// How the page names things, for someone who doesn't read music.
import ./puzzle/board { Board }
import ./puzzle/moves { Obstacle }
import ./puzzle/puzzle { Chapter }
import ./puzzle/rules { Complaint, Meter, Rule, Rulebook }

// A tile's name and color go by its place in the tray.
table Color | title: Str {
  amber     | "Amber"
  teal      | "Teal"
  violet    | "Violet"
  lime      | "Lime"
  blue      | "Blue"
  pink      | "Pink"
  sand      | "Sand"
}

pub fn tile_name(index: Int) -> Text { "{Color.all[index].title} tile" }

// People count bars and beats from 1.
pub fn beat_name(meter: Meter, beat: Int) -> Text {
  "bar {beat / meter.beats_per_bar + 1}, beat {beat % meter.beats_per_bar + 1}"
}

pub fn statement(rulebook: Rulebook, rule: Rule) -> Text {
  match rule {
    :smooth_joins => "Where two tiles meet, the tune moves {steps(rulebook.widest_join)} at most."
    :strong_beats => "On {strong_beats(rulebook.meter)} of each bar, the tune passes through a ring. Those are the notes that suit the bass."
    :end_at_home => "The last note is level with a house."
  }
}

pub fn chapter_rules(chapter: Chapter) -> Text {
  ending = if chapter.ends_at_home { "and end at home" } else { "and end anywhere" }
  "Join within {steps(chapter.widest_join)}, {ending}"
}

fn steps(count: Int) -> Text { count.with_noun("step", "steps") }

table strong_beats(meter: Meter) -> Str {
  :common          => "beats 1 and 3"
  :march or :waltz => "beat 1"
}

table fault_name(rule: Rule) -> Str {
  :smooth_joins => "A leap"
  :strong_beats => "A clash"
  :end_at_home  => "A loose end"
}

pub fn complaint_heading(meter: Meter, complaint: Complaint) -> Text {
  "{fault_name(complaint.rule)} at {beat_name(meter, complaint.beat)}"
}

pub fn complaint_detail(board: Board, complaint: Complaint) -> Text {
  fault = match complaint.rule {
    :smooth_joins => {
      join = rules.join_at(board, complaint.beat) else panic("a leap is always at a join")
      "The tune {if join.to > join.from { "climbs" } else { "drops" }} {steps(join.steps())}"
    }
    :strong_beats => "The note misses the rings"
    :end_at_home => "The last note misses the houses"
  }

  "{fault}, which breaks rule {complaint.rule.number}, “{complaint.rule.title}”."
}

table remedy(obstacle: Obstacle) -> Str {
  :too_low  => "Slide it higher first."
  :too_high => "Slide it lower first."
  :too_tall => "Take it back, and flip it in the tray."
}

pub fn no_room_to_turn(index: Int, obstacle: Obstacle) -> Text {
  "The {tile_name(index)} has no room to turn. {remedy(obstacle)}"
}

pub fn summary(empty_beats: Int, complaints: Int) -> Text {
  to_fill = "{empty_beats.with_noun("beat", "beats")} to fill"
  to_mend = "{complaints.with_noun("thing", "things")} to mend"
  match (empty_beats, complaints) {
    (0, 0) => "That’s a tune!"
    (0, _) => to_mend
    (_, 0) => to_fill
    else => "{to_fill}, {to_mend}"
  }
}
