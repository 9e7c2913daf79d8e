// `review` and `review me`: which round they show, what they say of your choices, and what became
// of each tune.
import random
import ../game { rounds_per_game }
import ../session { Session, real_game }
import ../testing/typing {
  finish_round, last_reply, next_round_prompt, random_line, reply_to, session_after, turn_in,
}
import ../tunes { Tune }

test "a round can be reviewed only once it's over, and from then on" {
  var session = Session.new(7)
  expect reply_to(edit session, "review")[0]
    == "The review shows Inti's cards, so it waits until round 1 is over."
  finish_round(edit session)
  first = reply_to(edit session, "review").first_items(5)
  expect first[0] == "--- Review of round 1 ---"

  session.respond("")
  expect reply_to(edit session, each("review", "review 1")).first_items(5) == first
  expect reply_to(edit session, "review 2")[0].ends_with("until round 2 is over.")
  expect reply_to(edit session, each("review 0", "review 5", "review -9223372036854775808"))[0]
    == "The rounds are 1 to 4."
}

test "review me picks its round, and refuses, as review does" {
  var session = Session.new(7)
  for over in 0..=rounds_per_game {
    for number in ["", "-1", "0", "1", "2", "3", "4", "5", "9"] {
      intis = reply_to(edit session, "review {number}")[0]
      expect reply_to(edit session, "review me {number}")[0]
        == intis.replace("Review of", "Review of your play in")
    }

    if over < rounds_per_game { finish_round(edit session) }
    if real_game(session).stage() == :between_rounds { session.respond("") }
  }
}

const whole_game_of_seed_130 = "\n\n\n\n\n\n\nt\n\ng\n\no\n\no\nm\ng\n\n\ne\n\n\n\nx\nu\nu\n"
  + "t\nv\ns\ns\nt\n\nu\n\nj\n\n\n\n\n\nc\n"

test "an earlier round can be reviewed after the game, which keeps its winner" {
  var session = session_after(130, whole_game_of_seed_130)
  review = reply_to(edit session, "review 3")
  expect review[0] == "--- Review of round 3 ---"

  expect turn_in(review, "Turn 6. Inti held 2 4 4 6 8.") == [
    "  -3.5 Weaver    [2] 3  5  4  1     counts on your 3, 5 and 1 (57%)",
    "  Inti began Weaver with a 2, as it was the only play.",
    "  In the end, Weaver went unfinished.",
  ]

  expect turn_in(review, "Turn 10. Inti held 6.") == [
    "  +4.0 Kantu      7  8  5 [6]       finishes it",
    "  +0.0 Puma      [6] 7  8           dead end: Inti would be an 8 short",
    "  Inti took over Kantu with a 6, as it was worth the most.",
    "  In the end, you and Inti scored Kantu.",
  ]

  expect reply_to(edit session, "table")[1..4] == [
    "=== Round 4 is over: you and Inti 13, Killa and Wayra 19 ===",
    "Score: you and Inti 61, Killa and Wayra 60.",
    "You and Inti win by 1 point!",
  ]
}

test "review me goes over each choice" {
  reply = last_reply(166, "\n\n\nf\n\nu\n\n\nk\n\np\nReview Me 1")
  expect reply[..reply.size - 1] == [
    "--- Review of your play in round 1 ---",
    "Each play is rated by the points it should gain over the rivals, on all tunes.",
    "Killa was dealt 1 1 1 1 1 3 3 5 5 7.",
    "Wayra was dealt 2 2 4 4 6 6 8 8 8 8.",
    "",
    "Turn 4. You held 3 3 3 3 7 7 7 7, and Inti held 2 2 2 4 4 6 6.",
    "  +2.1 Fiesta    [3] 4  7  8  7     counts on Inti's 4 and 8 (79%)",
    "  -1.1 Ember     [3] 2  1           dead end: you would be a 1 short",
    "  You began Fiesta with a 3, as Inti would have.",
    "  In the end, Fiesta faded.",
    "",
    "Turn 6. You held 3 3 7 7 7 7, and Inti held 2 2 2 4 6.",
    "  +1.5 Uplands   [3] 6  7  8        counts on Inti's 6 and 8 (65%)",
    "         and drops Snowmelt",
    "  -1.0 Ember     [3] 2  1           dead end: you would be a 1 short",
    "         and drops Snowmelt",
    "  You began Uplands with a 3, as Inti would have.",
    "  In the end, Killa and Wayra scored Uplands.",
    "",
    "Turn 9. You held 3 7 7, and Inti held 2 2 2.",
    "  Inti showed no 6, by passing.",
    "  Inti showed no 8, by passing.",
    "  +0.0 Kantu     [7] 8  5  6        dead end: Inti showed no 8",
    "  -0.8 Ember     [3] 2  1           dead end: you would be a 1 short",
    "  You began Kantu with a 7, as Inti would have.",
    "  In the end, Kantu faded.",
    "",
    "Turn 11. You held 7, and Inti held 2 2.",
    "  Inti showed no 6, by passing.",
    "  Inti showed no 8, by passing.",
    "  +0.0 Thunder   [7] 4  3  1  2  3  dead end: you would be a 3 short",
    "         and drops Ember",
    "  +0.0 Puma       6 [7] 8           dead end: Inti showed no 8",
    "         and drops Ember",
    "  You took over Puma with a 7, which tied with Thunder.",
    "  In the end, Puma went unfinished.",
    "",
    "Choices that matched or tied with Inti's: 4 of 4.",
    "",
  ]
}

test "review me has a count even if there was never a choice" {
  reply = last_reply(110, "\n\n\n\n\n\n\n\n\n\nreview me")
  expect reply[..reply.size - 1] == [
    "--- Review of your play in round 1 ---",
    "Each play is rated by the points it should gain over the rivals, on all tunes.",
    "Killa was dealt 1 1 1 3 5 5 5 5 5 7.",
    "Wayra was dealt 2 2 2 4 4 4 6 6 6 8.",
    "",
    "Choices that matched or tied with Inti's: 0 of 0.",
    "",
  ]
}

test "review me names the turn that cost the most" {
  reply = last_reply(0, "f\n\n\nr\n\n\n\n\no\n\nreview me")
  expect reply[..reply.size - 1] == [
    "--- Review of your play in round 1 ---",
    "Each play is rated by the points it should gain over the rivals, on all tunes.",
    "Killa was dealt 1 3 3 3 5 5 5 5 7 7.",
    "Wayra was dealt 2 2 4 4 6 6 6 8 8 8.",
    "",
    "Turn 1. You held 1 1 1 3 3 3 5 5 7 7, and Inti held 2 2 2 2 4 4 4 8 8 8.",
    "  +2.4 Fiesta    [3] 4  7  8  7     counts on Inti's 4 and 8 (96%)",
    "  +2.3 Dawn      [1] 2  3  4        counts on Inti's 2 and 4 (96%)",
    "  +2.1 Llama     [1] 2  1           counts on Inti's 2 (98%)",
    "  You began Fiesta with a 3, as Inti would have.",
    "  In the end, you and Inti scored Fiesta.",
    "",
    "Turn 4. You held 1 1 1 3 3 5 5, and Inti held 2 2 2 2 4 4 8.",
    "  Inti hinted at 8, by choice of tune.",
    "  +2.0 Llama     [1] 2  1           counts on Inti's 2 (94%)",
    "         and drops Bells",
    "  -0.8 River     [5] 8  7  6  3  4  dead end: you would be a 7 short",
    "         and drops Bells",
    "  You began River with a 5, but Inti would have played on Llama.",
    "  In the end, Killa and Wayra scored River.",
    "",
    "Turn 9. You held 3 5, and Inti held 2 2 4.",
    "  Inti showed no 6, by passing.",
    "  Inti showed no 8, by passing.",
    "  +0.0 Nightfall [5] 4  2  1        dead end: you would be a 1 short",
    "  +0.0 Orchid    [5] 6  5  7  8     dead end: Inti showed no 6",
    "  You began Orchid with a 5, which tied with Nightfall.",
    "  In the end, Orchid faded.",
    "",
    "Choices that matched or tied with Inti's: 2 of 3.",
    "Turn 4 cost the most. To try it again, type retry 1 4.",
    "",
  ]
}

const review_me_of_seed_227 = "f\nf\nf\np\ni\ny\nhint\no\ny\nc\npass\nj\nreview me"

// Orchid was rated higher than the hint's choice, which doesn't call Inti for a note that it lacks.
test "in review me, a play that was rated higher isn't a match or a loss" {
  review = last_reply(227, review_me_of_seed_227)
  expect turn_in(review, "Turn 7. You held 1 3 5 5, and Inti held 2 2 8 8.")[1..] == [
    "  -4.3 Dawn      [1] 2  3  4        counts on Inti's 2 and 4 (49%)",
    "  -0.3 Condor     2 [5] 6  8  7  6  dead end: Inti showed no 6",
    "  -1.1 Orchid    [5] 6  5  7  8     dead end: Inti showed no 6",
    "  You began Orchid with a 5, but Inti would have played on Dawn.",
    "  In the end, Orchid faded.",
  ]

  expect review.last_items(3)
    == ["Choices that matched or tied with Inti's: 7 of 8.", "", next_round_prompt]
}

test "review me repeats what the hint said at each choice, in every round" (seed: Int) {
  set_time_limit(120s)
  var session = Session.new(seed), rng = random.stream(seed, 1)
  for _ in 0..rounds_per_game {
    if real_game(session).stage() == :between_rounds { session.respond("") }
    var expected = List<Text>(), turn = 0
    while real_game(session).stage() == :your_turn {
      turn += 1
      if real_game(session).your_view().playable().size > 1 {
        hint = reply_to(edit session, "hint")
        expected.append(["Turn {turn}"] + hint[1..hint.size - 2])
      }

      session.respond(random_line(real_game(session), you_say_no: false, edit rng))
    }

    shown = reply_to(edit session, "review me").filter_map(line => {
      if line.starts_with("Turn ") and line.contains("You held") { return "{line.cut('.').0}" }
      is_outcome = line.starts_with("  You ") or line.starts_with("  In the end")
      if line.starts_with("  ") and not is_outcome { line } else { none }
    })

    expect shown == expected
  }
}

test "a tune that was still face up after the last card went unfinished, in both reviews" {
  review = last_reply(839, "k\nk\np\nr\ny\nl\ny\nr\nf\nu\nreview")
  expect turn_in(review, "Turn 7. Inti held 2 2 2 6.").last()
    == "  In the end, Xauxa went unfinished."
  expect turn_in(review, "Turn 8. Inti held 2 2 2.").last() == "  In the end, Llama faded."
  expect turn_in(review, "Turn 9. Inti held 2 2.").last() == "  In the end, Condor went unfinished."

  yours = last_reply(227, review_me_of_seed_227)
  expect turn_in(yours, "Turn 11. You held 3, and Inti held 2 8 8.").last()
    == "  In the end, Journey went unfinished."

  expect last_reply(133, "i no 7\nv\nv\ni\ni\nj\nu\nj\nc\ne no 1\nreview")
    .has("  In the end, River went unfinished.")
}

// Works out what became of a tune from what the game printed while the round was played.
fn fate_as_told(told: [Text], title: Str) -> Text {
  if told.any(line => line.starts_with("  {title} faded,")) { return "{title} faded" }
  for at in 1..told.size {
    if told[at].starts_with("  Finished!") and told[at - 1].contains(" {title} with ") {
      winners = told[at].cut_text(" points to ").1 else panic("a finished tune scores for a pair")
      return "{winners.trim_suffix(".")} scored {title}"
    }
  }

  "{title} went unfinished"
}

test "both reviews give each tune the end that the game told of when it happened" {
  set_time_limit(120s)
  for seed in 0..60 {
    var session = Session.new(seed), rng = random.stream(seed, 1)
    for _ in 0..rounds_per_game {
      while real_game(session).stage() == :your_turn {
        session.respond(random_line(real_game(session), you_say_no: seed % 2 == 1, edit rng))
      }

      told = session.take_output()
      reviews = reply_to(edit session, "review") + reply_to(edit session, "review me")
      for at, line in reviews {
        fate = line.strip_prefix("  In the end, ") else continue
        tune = Tune.all.first_where(tune => reviews[at - 1].contains(" {tune.title} with a"))
          else panic("the line before names the play")

        expect fate == "{fate_as_told(told, tune.title)}."
      }

      session.respond("")
    }
  }
}
