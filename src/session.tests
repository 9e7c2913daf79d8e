import random
import ./testing/typing { finish_round, last_reply, random_line, reply_to, session_after, word_for }

// These let tests in other files see what a session keeps private.
pub fn real_game(session: Session) -> read Game { session.game }

pub fn practice_game(session: Session) -> Game? {
  if is_practicing(session.practice) { session.practice } else { none }
}

expect parse("  Ember ") == :move(:play(:ember), none)
expect parse("E") == :move(:play(:ember), none)
expect parse(each("i no 5", " Island  NO 5 ")) == :move(:play(:island), 5)
expect parse("PASS No 5") == :move(:pass, 5)
expect parse("e e") == :unknown
expect parse("q") == :quit
expect parse("review two") == :unknown
expect parse(" Review  ME 2") == :review(:you, 2)
expect parse(each("review me two", "review me 1 2", "review me me", "review 1 me")) == :unknown
expect parse("RETRY") == :retry(none, 1)
expect parse("Retry 2 5") == :retry(2, 5)
expect parse(each("retry x", "retry 1 x", "retry 1 2 3", "retry me", "back 1")) == :unknown
expect parse(" \t") == :proceed

expect verdict(0) == "The game is a draw."
expect verdict(1) == "You and Inti win by 1 point!"
expect verdict(-4) == "Killa and Wayra win by 4 points!"

test "a refused move is explained, and the question is asked again" {
  var session = Session.new(7)
  view = session.game.your_view()
  tune = view.playable()[0].tune
  expect reply_to(edit session, "pass")
    == ["You can't pass while you can play on {tune.title}.", display.prompt(view)]
  expect session.game.your_view() == view
}

test "Enter makes a move only when there's no choice" {
  var session = Session.new(each(0..10))
  while session.game.stage() == :your_turn {
    view = session.game.your_view()
    session.respond("")
    has_choice = view.playable().size > 1
    expect (session.game.board() == view.board) == has_choice
    if has_choice { session.respond(view.playable()[0].tune.letter()) }
  }
}

test "a game is four rounds, with a pause after each" {
  var session = Session.new(each(0..5))
  for _ in 0..3 {
    finish_round(edit session)
    expect reply_to(edit session, "a")[0] == "The round is over."
    session.respond("")
  }

  finish_round(edit session)
  expect not session.has_ended
  expect reply_to(edit session, "") == ["Thanks for playing."]
  expect session.has_ended
}

test "a hint names a legal play, and doesn't make it" {
  var session = Session.new(each(0..5))
  while session.game.stage() == :your_turn {
    view = session.game.your_view()
    reply = reply_to(edit session, "hint")
    expect session.game.your_view() == view

    advice = reply[reply.size - 2]
    title = advice.strip_prefix("In your seat, Inti would play on ")
    if title is none { expect advice == "You have no legal play." }
    session.respond((title else "pass").trim_suffix("."))
    expect session.game.board() != view.board
  }

  expect reply_to(edit session, "hint")[0] == "The round is over."
}

fn expect_round_fits_80_columns(seed: Int, you_say_no: Bool = false) {
  var session = Session.new(seed), rng = random.stream(seed, 1)
  while session.game.stage() == :your_turn {
    session.respond("hint")
    session.respond(random_line(session.game, you_say_no, edit rng))
  }

  session.respond("review")
  session.respond("review me")
  for line in session.take_output() { expect line.size <= 80 }
}

test "any round can be played, advised on and reviewed, within 80 columns" (seed: Int) {
  expect_round_fits_80_columns(seed)
}

test "so can any round in which you say no whenever you may" (seed: Int) {
  expect_round_fits_80_columns(seed, you_say_no: true)
}

test "a round that once overflowed 80 columns" { expect_round_fits_80_columns(21) }

test "any line gets an answer" (seed: Int, lines: List<Text>) {
  var session = Session.new(seed)
  for line in lines {
    expect not reply_to(edit session, line).is_empty()
    if session.has_ended { break }
  }
}

// Each of these pairs of seeds deals you the same hand and the same six tunes, and the other
// players different hands, from which they happen to make the same moves for a while.
test "two deals that look alike to you get the same replies, until a move differs" {
  (first, second, turns) =
    each((2_302_144, 3_379_521, 6), (968_928, 6_968_253, 5), (821_583, 7_297_577, 5))
  var a = Session.new(first), b = Session.new(second)
  expect a.take_output()[1..] == b.take_output()[1..]
  for turn in 1..=turns {
    view = a.game.your_view()
    move = decide(view).move()
    refused =
      Tune.all.filter(tune => view.refusal(:play(tune)) is not none).map(tune => "{tune.name}")
    for line in refused
        + ["hint", "table", "review", "review 1", "review me", "retry", "help", "what?"] {
      expect reply_to(edit a, line) == reply_to(edit b, line)
    }

    line = word_for(move)
    expect (reply_to(edit a, line) == reply_to(edit b, line)) == (turn < turns)
  }

  expect a.game.board() != b.game.board()
}

test "each later round is announced with its leader" {
  var session = Session.new(7)
  for heading in ["2 is dealt, and Killa", "3 is dealt, and Inti", "4 is dealt, and Wayra"] {
    finish_round(edit session)
    expect reply_to(edit session, "")[..2] == ["", "Round {heading} leads."]
  }
}

test "the help tells of review me, retry and back" {
  expect help_lines().last_items(6).first_items(3) == [
    "  review me go over your own choices in the same way (or: review me 2)",
    "  retry     practice the last round again (or round 2 from turn 5: retry 2 5)",
    "  back      leave practice, and return to the game",
  ]
}

expect help_lines().has("- You may also tell everyone of a lack, by adding it to your move: i no 5")

test "a no is reported and shown in the table, and the others allow for it at once" {
  reply = last_reply(31, "n no 7")
  expect reply[1..8] == [
    "You began Nightfall with a 5.",
    "  You said that you have no 7.",
    "Killa began Zigzag with a 7.",
    "Inti began Weaver with a 2.",
    "  A stumble! Anyone may pick up Nightfall.",
    "  That shows Inti has no 4.",
    "Wayra answered Zigzag with a 6.",
  ]

  expect reply.has("     You             odd   9 cards   shown to lack 7")
  expect last_reply(31, "n")[3] == "Inti began Snowmelt with an 8."
}

test "you may say no to a note as you play your last of it" {
  reply = last_reply(259, "Island NO 1")
  expect reply[1..3] == ["You began Island with a 1.", "  You said that you have no 1."]
  expect reply.last_items(2) == ["Your hand: 3 3 3 5 5 5 5 7 7", "Which tune: i or c?"]
}

test "a pass may show one lack and tell of another" {
  reply = last_reply(31, "n\n\n\n\n\n\npass no 3")
  expect reply[1..5] == [
    "You passed.",
    "  A stumble! Anyone may pick up Orchid and Glacier.",
    "  That shows you have no 7.",
    "  You said that you have no 3.",
  ]

  expect reply.has("     You             odd   4 cards   shown to lack 3 7")
}

test "a tune fades when you say no to a note that Killa has shown a lack of" {
  expect last_reply(7, "i\ni\ni\na\na no 3")[1..6] == [
    "You answered Alpaca with a 3.",
    "  Finished! That's 4 points to you and Inti.",
    "  You said that you have no 3.",
    "  Weaver faded, as nobody has a 3.",
    "  Turned up: Xauxa and Condor.",
  ]
}

const nine_turns_of_seed_133 = "i no 7\nv\nv\ni\ni\nj\nu\nj\nc\n"

test "a no adds nothing if the note was shown earlier or by this move, or with your last card" {
  (seed, input, note) = each(
    (141, "k no 5\npass", 5),
    (119, "\npass", 3),
    (133, "{nine_turns_of_seed_133}e", 1),
    (133, "{nine_turns_of_seed_133}e", 3),  // River would fade if this counted.
  )

  (said, silent) = (session_after(seed, "{input} no {note}"), session_after(seed, input))
  expect said.output == silent.output and said.game.board() == silent.game.board()
}

test "a refused or unknown no changes nothing" {
  unknown = "Type a tune's letter, or help for the rules and commands."
  refusals: List<(List<Str>, Str)> = [
    (
      ["pass no 7", "pass no 4", "pass no 9", "pass no 1"],
      "You can't pass while you can play on Nightfall.",
    ),
    (["z no 7"], "Zigzag isn't on the table."),
    (
      ["i no 4", "i no 9", "i no 0", "i no -7", "i no 99999999999999999999"],
      "Your notes are 1, 3, 5 and 7.",
    ),
    (["i no 1", "n no 1"], "You would still have a 1."),
    (["i no 3"], "You would still have a 3."),
    (["no 7", "i no", "i no x", "i no -", "i no 7 7", "i 7", "hint no 7", "q no 7"], unknown),
  ]

  var session = Session.new(112)
  before = session.game.your_view()
  for (lines, refusal) in refusals {
    for line in lines {
      expect reply_to(edit session, line) == [refusal, "Which tune: n or i?"]
      expect session.game.your_view() == before
    }
  }
}

test "a wrong number is refused with your last card, but the round's end is told first" {
  var session = session_after(133, nine_turns_of_seed_133)
  line = each("e no 4", "e no 9")
  expect reply_to(edit session, line)[0] == "Your notes are 1, 3, 5 and 7."
  session.respond("e")
  expect reply_to(edit session, each(line, "e no 1"))[0] == "The round is over."
}

test "Inti's review tells of a no, after any lack that the move showed" {
  expect last_reply(133, "{nine_turns_of_seed_133}e\nreview")[3..10] == [
    "Turn 1. Inti held 2 2 4 6 6 8 8 8 8 8.",
    "  You showed no 7, by saying so.",
    "  You hinted at 3 and 5, by choice of tune.",
    "  -1.8 Valley    [6] 3  2  1        counts on your 3 and 1 (over 99%)",
    "  -1.8 Alpaca    [2] 1  4  3        counts on your 1 and 3 (over 99%)",
    "  -1.5 Bells     [8] 7  8           dead end: you showed no 7",
    "  Inti began Valley with a 6, as Bells calls for a note you lack.",
  ]

  var session = session_after(31, "n\n\n\n\n\n\npass no 3")
  finish_round(edit session)
  expect reply_to(edit session, "review").filter(line => line.contains("You showed")).first_items(2)
    == ["  You showed no 7, by passing.", "  You showed no 3, by saying so."]
}

test "review me rates the play without its no" {
  hint = last_reply(133, "hint")
  review_me = last_reply(133, "{nine_turns_of_seed_133}e\nreview me")
  expect review_me[5].starts_with("Turn 1.") and review_me[6..9] == hint[1..4]
}
