// The "hinted at" line names no note that the player can't have.
import ../testing/typing { last_reply, turn_in }

test "the hint doesn't say that Inti hinted at a note whose six cards have all been played" {
  // Inti's tunes still need a 2 in the first game and an 8 in the second, and none is left.
  expect last_reply(2098, "\n\n\n\n\n\n\nhint")[1..] == [
    "  Inti showed no 4, by beginning Weaver when called.",
    "  +0.0 Valley     6 [3] 2  1        dead end: Inti can't have all it needs",
    "         and drops Weaver",
    "  +0.0 Weaver     2  3 [5] 4  1     dead end: Inti showed no 4",
    "         and drops Valley",
    "In your seat, Inti would play on Valley.",
    "Which tune: w or v?",
  ]

  expect last_reply(1247, "r\nr\nr\nk\n\np\ni\nhint")[1..] == [
    "  Inti hinted at 6, by choice of tune.",
    "  +0.0 Island     1 [3] 6  5  4     dead end: you would be a 5 short",
    "         and drops Condor",
    "In your seat, Inti would play on Island.",
    "Your only play is Island. Press Enter to play it.",
  ]
}

test "a note that Wayra must hold all of isn't one that Inti hinted at, or that it can answer" {
  // Wayra has to hold both of the 6s that are left.
  expect last_reply(19629, "t\nt\nt\nt\nx\nx\nc\nl\npass\nhint")[1..] == [
    "  Inti showed no 2, by passing.",
    "  -5.1 Condor     2  5  6  8 [7] 6  dead end: Inti can't have all it needs",
    "In your seat, Inti would play on Condor.",
    "Your only play is Condor. Press Enter to play it.",
  ]
}

test "the review doesn't say that you hinted at a note that Killa must hold all of" {
  expect turn_in(
    last_reply(839, "k\nk\np\nr\ny\nl\ny\nr\nf\nu\nreview"),
    "Turn 9. Inti held 2 2.",
  )[..4]
    == [
      "  You showed no 1, by beginning Fiesta when called.",
      "  +0.0 Condor    [2] 5  6  8  7  6  dead end: Inti would be a 6 short",
      "         and drops Fiesta",
      "  Inti began Condor with a 2, as it was the only play.",
    ]
}
