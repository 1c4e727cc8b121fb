// The twelve puzzles, in the order that they're offered. All of the tunes are in the public domain.
//
// Saved games and shared links name a tile by its place in the deal. So a puzzle whose phrases or
// order of dealing change needs a new id.
import ../music/scale { MusicalKey }
import ../music/tile { Pose }
import ../puzzle/puzzle { Dealt, Puzzle }

fn as_cut(phrase: Int) -> Dealt { Dealt { phrase, pose: Pose {} } }

fn backward(phrase: Int) -> Dealt { Dealt { phrase, pose: Pose { is_backward: true } } }

fn upside_down(phrase: Int) -> Dealt { Dealt { phrase, pose: Pose { is_upside_down: true } } }

fn both_ways(phrase: Int) -> Dealt {
  Dealt { phrase, pose: Pose { is_backward: true, is_upside_down: true } }
}

pub const puzzles: List<Puzzle> = [
  Puzzle {
    id: "first-light",
    name: "First Light",
    clue: "A deaf composer’s hymn to happiness.",
    star_for: :original("Beethoven’s Ode to Joy"),
    chapter: :foothills,
    musical_key: MusicalKey { home: 67, mode: :major },
    tempo: 126,
    meter: :common,
    bass: "cf Gc Ad Gc",
    phrases: ["e-e-f-g-", "g-f-e-d-", "c-c-d-e-", "d--cc---"],
    deal: [backward(1), upside_down(3), as_cut(0), backward(2)],
    head_start: 2,
  },
  Puzzle {
    id: "fjord-at-dawn",
    name: "Fjord at Dawn",
    clue: "A flute from Norway greets the sun.",
    star_for: :original("Grieg’s Morning Mood"),
    chapter: :foothills,
    musical_key: MusicalKey { home: 64, mode: :major },
    tempo: 92,
    meter: :waltz,
    bass: "c G e c",
    phrases: ["gedcde", "gedcde", "gegaea", "gedc--"],
    deal: [backward(3), upside_down(0), both_ways(2), backward(1)],
  },
  Puzzle {
    id: "late-riser",
    name: "Late Riser",
    clue: "A French monk is sleeping through the bells.",
    star_for: :original("Frère Jacques"),
    chapter: :foothills,
    musical_key: MusicalKey { home: 65, mode: :major },
    tempo: 132,
    meter: :common,
    bass: "cc AA cG cc",
    phrases: ["c-d-e-c-", "c-d-", "e-c-e-f-", "g---e-f-g---"],
    deal: [backward(2), upside_down(3), upside_down(1), both_ways(0)],
  },
  Puzzle {
    id: "night-sky",
    name: "Night Sky",
    clue: "You wondered what it was when you were very small.",
    star_for: :original("Twinkle, Twinkle, Little Star"),
    chapter: :foothills,
    musical_key: MusicalKey { home: 65, mode: :major },
    tempo: 120,
    meter: :common,
    bass: "ce fc dc Gc",
    phrases: ["c-c-g-g-", "a-a-g---", "f-f-e-e-", "d-d-c---"],
    deal: [upside_down(2), backward(0), both_ways(3), backward(1)],
  },
  Puzzle {
    id: "pony-ride",
    name: "Pony Ride",
    clue: "He stuck a feather in his cap.",
    star_for: :original("Yankee Doodle"),
    chapter: :ridges,
    musical_key: MusicalKey { home: 67, mode: :major },
    tempo: 112,
    meter: :march,
    bass: "c A c A c f G c",
    phrases: ["ccde", "cedGccde", "c-B-", "ccdefedc", "BGABc-c-"],
    deal: [upside_down(3), backward(0), both_ways(4), backward(2), upside_down(1)],
  },
  Puzzle {
    id: "moonlit-water",
    name: "Moonlit Water",
    clue: "A ballet about a princess with feathers.",
    star_for: :original("Tchaikovsky’s Swan Lake"),
    chapter: :ridges,
    musical_key: MusicalKey { home: 66, mode: :minor },
    tempo: 88,
    meter: :common,
    bass: "cf ce cA fc",
    phrases: ["g---cd", "efg--e", "g--e", "g--cec", "Aec-------"],
    deal: [backward(4), upside_down(1), backward(3), both_ways(0), upside_down(2)],
  },
  Puzzle {
    id: "herb-garden",
    name: "Herb Garden",
    clue: "Parsley, sage, and two more.",
    star_for: :original("Scarborough Fair"),
    chapter: :ridges,
    musical_key: MusicalKey { home: 62, mode: :minor },
    tempo: 132,
    meter: :waltz,
    bass: "c e c B c B G c",
    phrases: ["C---C-b---", "g-g-f-", "e-d-B---", "c---g-", "f---e-d-", "c-B-c-----"],
    deal: [backward(3), upside_down(5), both_ways(0), backward(4), upside_down(1), backward(2)],
  },
  Puzzle {
    id: "falling-blocks",
    name: "Falling Blocks",
    clue: "A Russian peddler’s song that became a video game’s.",
    star_for: :original("Korobeiniki, the Tetris tune"),
    chapter: :ridges,
    musical_key: MusicalKey { home: 69, mode: :minor },
    tempo: 138,
    meter: :common,
    bass: "GB ce Bf Ac",
    phrases: ["g-def-ed", "c-ce", "g-fed--e", "f-g-", "e-c-c---"],
    deal: [both_ways(2), upside_down(4), backward(1), backward(0), upside_down(3)],
  },
  Puzzle {
    id: "please-stand",
    name: "Please Stand",
    clue: "Britain and Liechtenstein both rise for it.",
    star_for: :original("God Save the King"),
    chapter: :summits,
    musical_key: MusicalKey { home: 67, mode: :major },
    tempo: 100,
    meter: :waltz,
    bass: "c G A c G c",
    phrases: ["c-c-d-B--c", "d-e-", "e-f-e--d", "c-d-c-", "B-c-----"],
    deal: [backward(2), upside_down(4), backward(1), both_ways(0), upside_down(3)],
  },
  Puzzle {
    id: "the-notebook",
    name: "The Notebook",
    clue: "A dance from Anna Magdalena Bach’s music book.",
    star_for: :original("Petzold’s Minuet in G"),
    chapter: :summits,
    musical_key: MusicalKey { home: 67, mode: :major },
    tempo: 126,
    meter: :waltz,
    bass: "c e f A d c G c",
    phrases: ["g-cd", "efg-c-", "c-a-fg", "abC-c-", "c-f-gfed", "e-fedc", "d-edcBc-----"],
    deal: [
      backward(4), upside_down(1), both_ways(6), backward(3), upside_down(0), backward(5),
      both_ways(2),
    ],
  },
  Puzzle {
    id: "evergreen",
    name: "Evergreen",
    clue: "A Welsh carol with a lot of fa and la.",
    star_for: :original("Deck the Halls"),
    chapter: :summits,
    musical_key: MusicalKey { home: 65, mode: :major },
    tempo: 144,
    meter: :common,
    bass: "cc Ac Gc Ac",
    phrases: ["g--fe-", "d-c-d-", "e-c-de", "fde--d", "c-B-c---"],
    deal: [backward(3), upside_down(0), both_ways(4), upside_down(2), upside_down(1)],
  },
  Puzzle {
    id: "long-river",
    name: "Long River",
    clue: "An old Italian air that a Czech river borrowed.",
    star_for: :original("La Mantovana"),
    chapter: :summits,
    musical_key: MusicalKey { home: 62, mode: :minor },
    tempo: 96,
    meter: :common,
    bass: "cc fc fc Gc",
    phrases: ["cdef", "g-g-ag", "aCg---", "f-ffe-", "e-dcdec---"],
    deal: [upside_down(2), backward(4), backward(0), both_ways(3), backward(1)],
  },
]
