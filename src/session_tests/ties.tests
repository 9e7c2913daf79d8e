// Plays that are worth the same keep the table's order, and neither is said to be worth the most.
import ../testing/typing { last_reply, turn_in }

// In these, the two plays are worth exactly the same, though their sums round differently.
test "the hint keeps the table's order for equal plays, late in a round" {
  expect last_reply(10290, "e\n\n\n\n\n\nhint")[1..] == [
    "  +1.3 Uplands   [3] 6  7  8        counts on Inti's 6 and 8 (67%)",
    "  +1.3 Kantu     [7] 8  5  6        counts on Inti's 8 and 6 (67%)",
    "In your seat, Inti would play on Uplands.",
    "Which tune: u or k?",
  ]
}

test "the hint keeps the table's order for equal plays, on the first turn" {
  expect last_reply(477, "hint")[1..] == [
    "  +2.4 Orchid    [5] 6  5  7  8     counts on Inti's 6 and 8 (96%)",
    "  +2.4 Island    [1] 3  6  5  4     counts on Inti's 6 and 4 (96%)",
    "  +2.3 Uplands   [3] 6  7  8        counts on Inti's 6 and 8 (96%)",
    "In your seat, Inti would play on Orchid.",
    "Which tune: o, i or u?",
  ]
}

test "the review doesn't say that one of two equal plays was worth the most" {
  review = last_reply(61, "z\n\n\n\n\n\n\n\n\n\nreview")
  turn = turn_in(review, "Turn 4. Inti held 2 2 2 4 4 4 8.")
  expect turn[1..5] == [
    "  +3.7 Llama      1 [2] 1           counts on your 1 (91%)",
    "         and drops Ember",
    "  +3.7 Ember      3 [2] 1           counts on your 1 (91%)",
    "  Inti took over Llama with a 2, as no play was worth more.",
  ]
}

test "the review doesn't say that a play was worth the most, if a call for a shown lack ties it" {
  review = last_reply(1908, "f\n\n\n\n\n\n\n\n\n\nreview")
  turn = turn_in(review, "Turn 6. Inti held 4 6 6 6 8.")
  expect turn[1..5] == [
    "  -0.2 Journey   [4] 1  2  3  6  5  dead end: Inti would be a 2 short",
    "  -0.2 Condor     2  5  6 [8] 7  6  dead end: you showed no 7",
    "  -0.7 Moonrise  [4] 5  7  8        dead end: you showed no 7",
    "  Inti began Journey with a 4, as no play was worth more.",
  ]
}
