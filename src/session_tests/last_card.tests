// Going out: how a last card is saved, rated and told of. reviews.tests checks that it fades
// nothing.
import ../testing/typing { last_reply, turn_in }

test "Inti saves your last card for a tune that it would finish" {
  review = last_reply(3, "r\n\n\n\n\n\n\nj\ni\n\nreview")
  turn = turn_in(review, "Turn 9. Inti held 4 6.")
  expect turn[2..5] == [
    "  +0.9 Snowmelt   8  6  3 [4] 5     counts on your 5 (65%)",
    "         and drops Island",
    "  -1.2 Island     1  3 [6] 5  4     dead end: you would go out first",
  ]

  expect turn.has("  Inti took over Snowmelt with a 4, as it was worth the most.")
}

test "the hint spends your last card on the tune that it finishes" {
  input = "i\ni\nr\nr\ng\nx\nl\nm\nm\nhint"
  expect last_reply(826, input)[2..] == [
    "  +3.0 Ember      3  2 [1]          finishes it",
    "  +0.0 Xauxa      6  5  2 [1] 2     dead end: you would go out first",
    "  +0.0 Dawn      [1] 2  3  4        dead end: Inti showed no 4",
    "In your seat, Inti would play on Ember.",
    "Which tune: x, d or e?",
  ]

  expect last_reply(826, "{input}\ne")
    .has("=== Round 1 is over: you and Inti 17, Killa and Wayra 11 ===")
}

test "a last card is rated at the points that it scores, whatever it drops" {
  expect last_reply(1418, "o\n\no\np\n\ni\nk\ne\nw\nhint")[3..] == [
    "  +4.0 Valley     6  3  2 [1]       finishes it",
    "         and drops Weaver and River",
    "  +3.0 Ember      3  2 [1]          finishes it",
    "         and drops Weaver and River",
    "  +0.0 Alpaca     2 [1] 4  3        dead end: you would be a 3 short",
    "         and drops Weaver and River",
    "In your seat, Inti would play on Valley.",
    "Which tune: v, a or e?",
  ]
}

test "a last card that calls for a note that Inti lacks comes last" {
  expect last_reply(682, "k\n\ni\ng\nj\nx\nu\nc\ni\nhint")[3..] == [
    "  +0.0 Dawn       1  2 [3] 4        dead end: you would go out first",
    "  +0.0 Journey    4  1  2 [3] 6  5  dead end: Inti showed no 6",
    "In your seat, Inti would play on Dawn.",
    "Which tune: j or d?",
  ]
}

test "going out is told once, with its points, after the turns before it" {
  expect last_reply(46, "k\n\n\n\nl\n\n\n\n\n\n") == [
    "",
    "You answered Puma with a 7.",
    "Killa answered Orchid with a 7.",
    "  A stumble! Anyone may pick up Weaver.",
    "Inti answered Puma with an 8.",
    "  Finished! That's 3 points to you and Inti.",
    "Inti went out: 3 points to you and Inti!",
    "",
    "=== Round 1 is over: you and Inti 18, Killa and Wayra 15 ===",
    "Score: you and Inti 18, Killa and Wayra 15.",
    "Type review, review me or retry, or press Enter for the next round.",
  ]
}
