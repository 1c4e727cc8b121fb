// Every puzzle of the trails.
import ../puzzle/puzzle { Puzzle }
import ./composer
import ./trail { Number, Trail, trail_length }

// This has a word such as "90:4" for each puzzle, from Easy 1 to Hard 999, which is its seed and
// its par. tools/scout wrote it, and saves and links rely on it never changing.
const seeds: Str = embed "seeds.txt"

data Recipe { seed: Int, par: Int }

const recipes: List<Recipe> =
  seeds.words().list().map(word => read_recipe(word) else panic("a seed is miswritten"))

fn read_recipe(word: Str) -> Recipe? {
  (seed, some(par)) = word.cut(':') else return none
  Recipe { seed: try seed.to_int(), par: try par.to_int() }
}

pub fn puzzle_at(walked: Trail, number: Number) -> Puzzle {
  recipe = recipes[Int(walked) * trail_length + number - 1]
  composer.compose(walked, number, recipe.seed, recipe.par)
}
