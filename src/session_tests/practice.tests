// `retry` and `back`, and that practice never changes the real game.
import random
import ../session { Session, practice_game, real_game }
import ../testing/typing {
  finish_round, last_reply, next_round_prompt, random_line, reply_to, session_after,
}

test "practice starts at the turn that you name, and ends beside the real round's points" {
  var session = session_after(0, "f\n\n\nr\n\n\n\n\no\n\n")
  table = reply_to(edit session, "table")
  expect reply_to(edit session, "retry 1 4") == [
    "",
    "Back to your turn 4 of round 1. This is practice, and doesn't count.",
    "",
    "--- Practice of round 1. Points: you and Inti 5, Killa and Wayra 4 ---",
    "     Snowmelt  [8] 6  3  4  5     5 pts",
    "     Bells      8 [7] 8           3 pts  ours, and it calls you",
    "     Journey   [4] 1  2  3  6  5  6 pts",
    "  l) Llama     [1] 2  1           3 pts",
    "  r) River     [5] 8  7  6  3  4  6 pts",
    "     Kantu      7  8 [5] 6        4 pts  theirs",
    "",
    "     You             odd   7 cards",
    "     Killa  rival    odd   7 cards",
    "     Inti   partner  even  7 cards",
    "     Wayra  rival    even  7 cards",
    "",
    "Your hand: 1 1 1 3 3 5 5",
    "Which tune: l or r?",
  ]

  expect reply_to(edit session, "hint").last_items(2)
    == ["In your seat, Inti would play on Llama.", "Which tune: l or r?"]

  for line in ["l", "", "", "", "", ""] { session.respond(line) }
  expect reply_to(edit session, "") == [
    "",
    "You began Orchid with a 5.",
    "You went out: 3 points to you and Inti!",
    "",
    "=== Practice is over: you and Inti 11, Killa and Wayra 20 ===",
    "The real round 1: you and Inti 11, Killa and Wayra 14.",
    next_round_prompt,
  ]

  expect reply_to(edit session, "table") == table
  expect reply_to(edit session, "")[1] == "Round 2 is dealt, and Killa leads."
}

test "retry starts at turn 1, and the same moves score the same points" {
  var session = session_after(110, "\n".repeat(10) + "retry\n" + "\n".repeat(9))
  expect reply_to(edit session, "").last_items(3) == [
    "=== Practice is over: you and Inti 3, Killa and Wayra 16 ===",
    "The real round 1: you and Inti 3, Killa and Wayra 16.",
    next_round_prompt,
  ]

  expect reply_to(edit session, "back") == ["You aren't in practice.", next_round_prompt]
  reply = reply_to(edit session, "retry 1 10")
  expect reply[3] == "--- Practice of round 1. Points: you and Inti 3, Killa and Wayra 13 ---"
  expect reply.last() == "You can't play. Press Enter to pass."
  expect reply_to(edit session, "quit") == ["Thanks for playing."]
  expect session.has_ended
}

test "once practice is over, every line is for the real game again" {
  var session = session_after(110, "\n".repeat(10))
  table = reply_to(edit session, "table")
  session.respond("retry 1 10")
  expect reply_to(edit session, "pass no 9")
    == ["Your notes are 1, 3, 5 and 7.", "You can't play. Press Enter to pass."]

  expect reply_to(edit session, "")
    .has("=== Practice is over: you and Inti 3, Killa and Wayra 16 ===")
  for line in ["pass no 9", "hint"] {
    expect reply_to(edit session, line) == ["The round is over.", next_round_prompt]
  }

  expect reply_to(edit session, "table") == table
  expect reply_to(edit session, "back") == ["You aren't in practice.", next_round_prompt]

  dealt = reply_to(edit session, "")
  expect dealt[1] == "Round 2 is dealt, and Killa leads."
  expect dealt[6] == "--- Round 2 of 4. Score: you and Inti 3, Killa and Wayra 16 ---"
  expect reply_to(edit session, "table") == dealt[5..]
  expect reply_to(edit session, "review me")[0] == "--- Review of your play in round 1 ---"
  expect reply_to(edit session, "review 2")[0].ends_with("until round 2 is over.")
}

test "retry and back are refused during a real round" {
  var session = session_after(5, "i")
  expect reply_to(edit session, each("retry", "retry 9"))
    == ["Finish this round first.", "Which tune: i or b?"]

  expect reply_to(edit session, "back") == ["You aren't in practice.", "Which tune: i or b?"]
}

test "a refused retry changes nothing, in practice or out of it" {
  var session = session_after(31, "n\n\n\n\n\n\n\n\n\n\n")
  session.respond(each("table", "retry 1 4"))
  (line, refusal) = each(
    ("retry 0", "The rounds are 1 to 4."),
    ("retry 5 1", "The rounds are 1 to 4."),
    ("retry -9223372036854775808 0", "The rounds are 1 to 4."),
    ("retry 2", "Round 2 hasn't been played."),
    ("retry 4 0", "Round 4 hasn't been played."),
    ("retry 1 0", "Your turns in round 1 were 1 to 10."),
    ("retry 1 11", "Your turns in round 1 were 1 to 10."),
  )

  table = reply_to(edit session, "table")
  expect reply_to(edit session, line) == [refusal, table[table.size - 1]]
  expect reply_to(edit session, "table") == table
}

test "practice keeps the usual rules, retry starts it afresh, and back returns to the game" {
  var session = session_after(31, "n\n\n\n\n\n\n\n\n\n\n")
  table = reply_to(edit session, "table")
  second_turn = reply_to(edit session, "retry 1 2")
  expect second_turn.last() == "Your only play is Ember. Press Enter to play it."

  fourth_turn = reply_to(edit session, "retry 1 4")
  expect reply_to(edit session, "pass")[0] == "You can't pass while you can play on Snowmelt."
  expect reply_to(edit session, "table") == fourth_turn[2..]
  session.respond("")
  expect reply_to(edit session, "retry 1 2") == second_turn

  expect reply_to(edit session, "back") == table
  expect reply_to(edit session, "hint")[0] == "The round is over."
  session.respond("")
  expect reply_to(edit session, "retry 1")[0] == "Finish this round first."
}

test "in practice the hint is for the practice, and both reviews are of the real round" {
  var session = session_after(103, "u\n\nn\ng\n\n\nf\n\ni\nw")
  command = each("review", "review me")
  real = reply_to(edit session, command)
  session.respond("retry 1 9")
  expect reply_to(edit session, "Weaver")[1] == "You took over Weaver with a 1."
  expect reply_to(edit session, "hint")[1..] == [
    "  Inti showed no 6, by passing.",
    "  +0.0 Island    [1] 3  6  5  4     dead end: Inti showed no 6",
    "         and drops Journey",
    "  +0.0 Llama     [1] 2  1           dead end: you would be a 1 short",
    "         and drops Journey",
    "  +0.0 Dawn      [1] 2  3  4        dead end: you would be a 3 short",
    "         and drops Journey",
    "In your seat, Inti would play on Island.",
    "Which tune: i, l or d?",
  ]

  expect reply_to(edit session, command) == real[..real.size - 1] + ["Which tune: i, l or d?"]
}

const whole_game_of_seed_7 = "d\n\ni\nm\nm\nw\nw\nw\n\n\n\n\n\nj\np\nr\nr\nx\ng\n\n\n\n\n"
  + "w\nw\nc\nt\no\n\n\nt\nd\n\nr\n\n\no\n\nw\n\nt\nj\nt\n"

test "an earlier round can be practiced after the game, which keeps its winner" {
  var session = session_after(7, whole_game_of_seed_7)
  reply = reply_to(edit session, "retry 2")
  expect reply[1..4] == [
    "Back to your turn 1 of round 2. This is practice, and doesn't count.",
    "",
    "--- Practice of round 2. Points: you and Inti 0, Killa and Wayra 0 ---",
  ]

  for line in ["", "", "j", "i", "p", "x", "r", "", ""] { session.respond(line) }
  expect reply_to(edit session, "").last_items(3) == [
    "=== Practice is over: you and Inti 12, Killa and Wayra 19 ===",
    "The real round 2: you and Inti 9, Killa and Wayra 22.",
    "Type review, review me or retry, or press Enter to leave.",
  ]

  expect reply_to(edit session, "retry")[1].starts_with("Back to your turn 1 of round 4.")
  expect reply_to(edit session, "back") == [
    "",
    "=== Round 4 is over: you and Inti 9, Killa and Wayra 19 ===",
    "Score: you and Inti 50, Killa and Wayra 64.",
    "Killa and Wayra win by 14 points!",
    "Type review, review me or retry, or press Enter to leave.",
  ]

  expect reply_to(edit session, "review me 2").last_items(4).first_items(2) == [
    "Choices that matched or tied with Inti's: 2 of 6.",
    "Turn 4 cost the most. To try it again, type retry 2 4.",
  ]

  expect reply_to(edit session, "") == ["Thanks for playing."]
}

// Retries a few rounds with random moves. Each is finished, or left for the next, or left by back.
fn practice_at_random(edit session: Session, edit rng: random.Rng) {
  for _ in 0..3 {
    session.respond("retry {rng.below(real_game(session).records.size) + 1} {rng.below(12)}")
    for _ in 0..rng.below(14) {
      practice = practice_game(session) else break
      you_say_no = rng.below(2) == 0
      session.respond(random_line(practice, you_say_no, edit rng))
    }
  }

  if practice_game(session) is not none { session.respond("back") }
  for line in session.take_output() { expect line.size <= 80 }
}

test "a game with practice gets the same replies as one without" (seed: Int) {
  set_time_limit(120s)
  var plain = Session.new(seed), practiced = Session.new(seed), rng = random.stream(seed, 1)
  while not plain.has_ended {
    var lines = List<Text>()
    if real_game(plain).stage() == :your_turn {
      lines = [random_line(real_game(plain), you_say_no: false, edit rng)]
    } else {
      practice_at_random(edit practiced, edit rng)
      lines = ["table", "review", "review me", "review 1", "back", ""]
    }

    for line in lines {
      expect reply_to(edit practiced, line) == reply_to(edit plain, line)
    }
  }

  expect practiced.has_ended
}

// Leaves out the headings and the scores, which practice words differently.
fn without_scores(lines: [Text]) -> List<Text> {
  lines.filter(
    line => not [": you and Inti ", " win by ", "a draw"].any(mark => line.contains(mark))
  )
}

test "your real moves get the real replies and hints in practice, from any turn" {
  set_time_limit(120s)
  seed = each(0..4)
  var session = Session.new(seed), rng = random.stream(seed, 1)
  for _ in 0..seed {
    finish_round(edit session)
    session.respond("")
  }

  you_say_no = each(false, true)
  var exchanges = List<(Text, List<Text>)>()
  while real_game(session).stage() == :your_turn {
    lines: List<Text> = ["hint", random_line(real_game(session), you_say_no, edit rng)]
    for line in lines {
      exchanges.push((line, without_scores(reply_to(edit session, line))))
    }
  }

  for turn in 1..=exchanges.size / 2 {
    session.respond("retry {seed + 1} {turn}")
    for (line, real) in exchanges[2 * (turn - 1)..] {
      expect without_scores(reply_to(edit session, line)) == real
    }
  }
}

test "practice keeps only the noes from before its turn, and takes new ones" {
  var session = session_after(133, "i no 7\nv\nv\ni\ni\nj\nu\nj\nc\ne")
  real = real_game(session).records
  expect reply_to(edit session, "retry 1 2")
    .has("     You             odd   9 cards   shown to lack 7")

  session.respond("retry 1 1")
  silent = reply_to(edit session, "i")
  expect silent[3] == "Inti began Bells with an 8."
    and silent.has("     You             odd   9 cards")

  session.respond("retry 1 1")
  expect without_scores(reply_to(edit session, "i no 7"))
    == without_scores(last_reply(133, "i no 7"))
  expect real_game(session).records == real
}
