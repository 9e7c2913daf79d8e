// The tunebook. A player picks a tune by its first letter, so no two share one, and none begins
// with the H of "help" or the Q of "quit".
import ./scale { Half, Note, half_of }

// Each tune has a mirror image in the book, so that neither half of the scale is favored.
pub table Tune | title: Str  | notes: [Note] {
  alpaca       | "Alpaca"    | [2, 1, 4, 3]
  bells        | "Bells"     | [8, 7, 8]
  condor       | "Condor"    | [2, 5, 6, 8, 7, 6]
  dawn         | "Dawn"      | [1, 2, 3, 4]
  ember        | "Ember"     | [3, 2, 1]
  fiesta       | "Fiesta"    | [3, 4, 7, 8, 7]
  glacier      | "Glacier"   | [8, 7, 6, 5]
  island       | "Island"    | [1, 3, 6, 5, 4]
  journey      | "Journey"   | [4, 1, 2, 3, 6, 5]
  kantu        | "Kantu"     | [7, 8, 5, 6]
  llama        | "Llama"     | [1, 2, 1]
  moonrise     | "Moonrise"  | [4, 5, 7, 8]
  nightfall    | "Nightfall" | [5, 4, 2, 1]
  orchid       | "Orchid"    | [5, 6, 5, 7, 8]
  puma         | "Puma"      | [6, 7, 8]
  river        | "River"     | [5, 8, 7, 6, 3, 4]
  snowmelt     | "Snowmelt"  | [8, 6, 3, 4, 5]
  thunder      | "Thunder"   | [7, 4, 3, 1, 2, 3]
  uplands      | "Uplands"   | [3, 6, 7, 8]
  valley       | "Valley"    | [6, 3, 2, 1]
  weaver       | "Weaver"    | [2, 3, 5, 4, 1]
  xauxa        | "Xauxa"     | [6, 5, 2, 1, 2]
  yaravi       | "Yaravi"    | [4, 3, 4, 2, 1]
  zigzag       | "Zigzag"    | [7, 6, 4, 5, 8]
}

pub fn Tune.points(self) -> Int { @notes.size }

pub fn Tune.opening_half(self) -> Half { half_of(@notes[0]) }

pub fn Tune.letter(self) -> Str { @name.first_bytes(1) }
