// How a play is rated, above all when it calls the partner for a note that they can't have.
// The test of seed 19629 in hinted_at.tests checks such a rating too.
import ../testing/typing { last_reply, turn_in }

test "an early hint weighs what each play would drop" {
  expect last_reply(5, "i\nhint")[1..] == [
    "  Inti hinted at 8, by choice of tune.",
    "  +5.1 Island     1 [3] 6  5  4     counts on Inti's 6 and 4 (93%)",
    "         and drops Bells",
    "  +4.2 Bells      8 [7] 8           counts on Inti's 8 (96%)",
    "         and drops Island",
    "In your seat, Inti would play on Island.",
    "Which tune: i or b?",
  ]
}

test "plays that call Inti for a note it has shown it lacks are rated as stumbles" {
  expect last_reply(1886, "o\n\nm\nhint")[1..] == [
    "  Inti showed no 8, by passing.",
    "  -0.8 Moonrise   4  5 [7] 8        dead end: Inti showed no 8",
    "  -1.0 Orchid     5  6  5 [7] 8     dead end: Inti showed no 8",
    "         and drops Moonrise",
    "In your seat, Inti would play on Moonrise.",
    "Which tune: o or m?",
  ]

  expect last_reply(1137, "o\no\no\nhint")[1..] == [
    "  Inti showed no 8, by passing.",
    "  +0.0 Kantu     [7] 8  5  6        dead end: Inti showed no 8",
    "  -0.4 Bells      8 [7] 8           dead end: Inti showed no 8",
    "  -0.5 Uplands    3  6 [7] 8        dead end: Inti showed no 8",
    "In your seat, Inti would play on Kantu.",
    "Which tune: b, u or k?",
  ]
}

test "a call that Inti can't answer leaves it free to answer another" {
  // Snowmelt calls Inti for a 6.
  expect last_reply(564, "u\nhint")[1..] == [
    "  Inti showed no 6, by beginning Snowmelt when called.",
    "  Inti hinted at 4, by choice of tune.",
    "  +2.0 Ember     [3] 2  1           counts on Inti's 2 (over 99%)",
    "In your seat, Inti would play on Ember.",
    "Your only play is Ember. Press Enter to play it.",
  ]
}

test "Inti and the rivals expect no answer from a partner who has shown they lack the note" {
  // You have shown you lack the 5 that either of Inti's plays would call for.
  expect last_reply(985, "u\nu\nz\n\ns")[3..5]
    == ["Inti recovered Zigzag with a 4.", "  A stumble! Anyone may pick up Snowmelt."]

  // Killa has shown a lack of the 1 that either of Wayra's plays would call for.
  expect last_reply(713, "z\nl")[5..7]
    == ["Wayra took over Llama with a 2.", "  A stumble! Anyone may pick up Valley."]
}

test "a tune that needs a note that Inti lacks, but not next, isn't rated as dropped" {
  expect last_reply(323, "r\nr\nr\nu\nu\nhint")[1..] == [
    "  Inti showed no 8, by beginning Valley when called.",
    "  Inti hinted at 2, by choice of tune.",
    "  +1.7 Llama      1  2 [1]          finishes it",
    "         and drops Valley",
    "  -0.7 Dawn      [1] 2  3  4        dead end: you would be a 3 short",
    "         and drops Valley",
    "  -1.8 Orchid     5  6 [5] 7  8     dead end: Inti showed no 8",
    "         and drops Valley",
    "In your seat, Inti would play on Llama.",
    "Which tune: l, o or d?",
  ]
}

test "Inti expects no answer when counting the cards shows that you can't have the note" {
  // Killa's one card has to be the last 7.
  input = "r\nr\nr\ni\npass\nu\nj\npass\nx\nf"
  reply = last_reply(3759, input)
  expect reply.has("Inti recovered Xauxa with a 2.")
  expect reply.has("     You             odd   2 cards   shown to lack 3")
  expect turn_in(last_reply(3759, "{input}\ni\nreview"), "Turn 10. Inti held 2 8.") == [
    "  You showed no 3, by passing.",
    "  +0.0 Xauxa      6  5 [2] 1  2     dead end: Inti would be a 2 short",
    "         and drops Fiesta",
    "  -1.7 Fiesta     3  4  7 [8] 7     dead end: you can't have all it needs",
    "  Inti recovered Xauxa with a 2, as it was worth the most.",
    "  In the end, Xauxa went unfinished.",
  ]
}
