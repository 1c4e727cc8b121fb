// The three trails, and what each asks of its puzzles.
import ../puzzle/puzzle { Chapter }

pub table Trail | title: Str | chapter: Chapter | least_par: Int | most_tunes: Int {
  easy          | "Easy"     | :foothills       | 1              | 2000
  medium        | "Medium"   | :ridges          | 2              | 500
  hard          | "Hard"     | :summits         | 3              | 200
}

pub const trail_length = 999

pub type Number = Int where 1 <= it <= trail_length

// What a puzzle is called in saves and links.
pub fn Trail.id_of(self, number: Number) -> Text { "{@name}-{number}" }

pub fn read_number(digits: Str) -> Number? { Number.of(try digits.parse_digits(10)) }
