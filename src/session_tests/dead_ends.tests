// Which kind of dead end a play is said to be, and the order of the plays when all are dead ends.
import ../testing/typing { last_reply, turn_in }

test "any other dead end is given ahead of going out, and equal plays keep the table's order" {
  expect last_reply(257, "e\n\n\n\n\nr\nr\nv\no\nw\nhint")[3..] == [
    "  +0.0 River      5  8  7  6 [3] 4  dead end: you would go out first",
    "         and drops Weaver and Yaravi",
    "  +0.0 Yaravi     4 [3] 4  2  1     dead end: you would be a 1 short",
    "         and drops Weaver",
    "  +0.0 Island     1 [3] 6  5  4     dead end: Inti showed no 6",
    "         and drops Weaver and Yaravi",
    "In your seat, Inti would play on River.",
    "Which tune: i, r or y?",
  ]
}

test "the hint names Inti when it's Inti who would go out first" {
  expect last_reply(67, "o\n\n\nt\n\nt\nt\nv\nhint")[1..] == [
    "  +6.9 Valley     6  3  2 [1]       finishes it",
    "  +0.0 Yaravi     4 [3] 4  2  1     dead end: Inti would go out first",
    "         and drops Valley",
    "In your seat, Inti would play on Valley.",
    "Which tune: y or v?",
  ]
}

test "Inti begins the better of two dead ends, though it calls for a note that you lack" {
  expect last_reply(1704, "d\nd\npass\nw").has("Inti began Bells with an 8.")

  review = last_reply(1704, "d\nd\npass\nw\nw\nw\na\no\nm\no\nu\nreview")
  expect turn_in(review, "Turn 4. Inti held 2 4 6 6 8 8 8.") == [
    "  You showed no 7, by passing.",
    "  -1.9 Bells     [8] 7  8           dead end: you showed no 7",
    "  -6.0 Moonrise  [4] 5  7  8        dead end: you showed no 7",
    "  Inti began Bells with an 8, as it was worth the most.",
    "  In the end, Killa and Wayra scored Bells.",
  ]
}

test "the hint lists dead ends of any kind by rating, and a call for a shown lack loses a tie" {
  expect last_reply(5505, "o\no\no\ne\np\nz\nhint")[2..6] == [
    "  -0.5 Valley     6 [3] 2  1        dead end: Inti showed no 2",
    "  -3.0 Condor     2 [5] 6  8  7  6  dead end: you would be a 7 short",
    "  -4.2 Nightfall [5] 4  2  1        dead end: Inti showed no 2",
    "In your seat, Inti would play on Valley.",
  ]

  expect last_reply(6484, "o\no\no\na\nhint")[2..] == [
    "  +0.0 Nightfall [5] 4  2  1        dead end: you would be a 1 short",
    "  +0.0 River     [5] 8  7  6  3  4  dead end: Inti showed no 8",
    "  -1.1 Condor     2 [5] 6  8  7  6  dead end: Inti showed no 8",
    "In your seat, Inti would play on Nightfall.",
    "Which tune: c, r or n?",
  ]
}
