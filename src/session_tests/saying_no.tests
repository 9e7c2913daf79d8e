// Saying no: what it shows, when it's refused, and how it's reviewed.
import ../session { Session, real_game }
import ../testing/typing { finish_round, last_reply, reply_to, session_after }

test "a no is reported and shown in the table, and the others allow for it at once" {
  reply = last_reply(31, "n no 7")
  expect reply[1..8] == [
    "You began Nightfall with a 5.",
    "  You said that you have no 7.",
    "Killa began Zigzag with a 7.",
    "Inti began Weaver with a 2.",
    "  A stumble! Anyone may pick up Nightfall.",
    "  That shows Inti has no 4.",
    "Wayra answered Zigzag with a 6.",
  ]

  expect reply.has("     You             odd   9 cards   shown to lack 7")
  expect last_reply(31, "n")[3] == "Inti began Snowmelt with an 8."
}

test "you may say no to a note as you play your last of it" {
  reply = last_reply(259, "Island NO 1")
  expect reply[1..3] == ["You began Island with a 1.", "  You said that you have no 1."]
  expect reply.last_items(2) == ["Your hand: 3 3 3 5 5 5 5 7 7", "Which tune: i or c?"]
}

test "a pass may show one lack and tell of another" {
  reply = last_reply(31, "n\n\n\n\n\n\npass no 3")
  expect reply[1..5] == [
    "You passed.",
    "  A stumble! Anyone may pick up Orchid and Glacier.",
    "  That shows you have no 7.",
    "  You said that you have no 3.",
  ]

  expect reply.has("     You             odd   4 cards   shown to lack 3 7")
}

test "a tune fades when you say no to a note that Killa has shown a lack of" {
  expect last_reply(7, "i\ni\ni\na\na no 3")[1..6] == [
    "You answered Alpaca with a 3.",
    "  Finished! That's 4 points to you and Inti.",
    "  You said that you have no 3.",
    "  Weaver faded, as nobody has a 3.",
    "  Turned up: Xauxa and Condor.",
  ]
}

const nine_turns_of_seed_133 = "i no 7\nv\nv\ni\ni\nj\nu\nj\nc\n"

test "a no adds nothing if the note was shown earlier or by this move, or with your last card" {
  (seed, input, note) = each(
    (141, "k no 5\npass", 5),
    (119, "\npass", 3),
    (133, "{nine_turns_of_seed_133}e", 1),
    (133, "{nine_turns_of_seed_133}e", 3),  // River would fade if this counted.
  )

  var said = session_after(seed, "{input} no {note}"), silent = session_after(seed, input)
  expect said.take_output() == silent.take_output()
  expect real_game(said).board() == real_game(silent).board()
}

test "a refused or unknown no changes nothing" {
  unknown = "Type a tune's letter, or help for the rules and commands."
  refusals: List<(List<Str>, Str)> = [
    (
      ["pass no 7", "pass no 4", "pass no 9", "pass no 1"],
      "You can't pass while you can play on Nightfall.",
    ),
    (["z no 7"], "Zigzag isn't on the table."),
    (
      ["i no 4", "i no 9", "i no 0", "i no -7", "i no 99999999999999999999"],
      "Your notes are 1, 3, 5 and 7.",
    ),
    (["i no 1", "n no 1"], "You would still have a 1."),
    (["i no 3"], "You would still have a 3."),
    (["no 7", "i no", "i no x", "i no -", "i no 7 7", "i 7", "hint no 7", "q no 7"], unknown),
  ]

  var session = Session.new(112)
  before = real_game(session).your_view()
  for (lines, refusal) in refusals {
    for line in lines {
      expect reply_to(edit session, line) == [refusal, "Which tune: n or i?"]
      expect real_game(session).your_view() == before
    }
  }
}

test "a wrong number is refused with your last card, but the round's end is told first" {
  var session = session_after(133, nine_turns_of_seed_133)
  line = each("e no 4", "e no 9")
  expect reply_to(edit session, line)[0] == "Your notes are 1, 3, 5 and 7."
  session.respond("e")
  expect reply_to(edit session, each(line, "e no 1"))[0] == "The round is over."
}

test "Inti's review tells of a no, after any lack that the move showed" {
  expect last_reply(133, "{nine_turns_of_seed_133}e\nreview")[3..10] == [
    "Turn 1. Inti held 2 2 4 6 6 8 8 8 8 8.",
    "  You showed no 7, by saying so.",
    "  You hinted at 3 and 5, by choice of tune.",
    "  -1.8 Valley    [6] 3  2  1        counts on your 3 and 1 (over 99%)",
    "  -1.8 Alpaca    [2] 1  4  3        counts on your 1 and 3 (over 99%)",
    "  -1.5 Bells     [8] 7  8           dead end: you showed no 7",
    "  Inti began Valley with a 6, as Bells calls for a note you lack.",
  ]

  var session = session_after(31, "n\n\n\n\n\n\npass no 3")
  finish_round(edit session)
  expect reply_to(edit session, "review").filter(line => line.contains("You showed")).first_items(2)
    == ["  You showed no 7, by passing.", "  You showed no 3, by saying so."]
}

test "review me rates the play without its no" {
  hint = last_reply(133, "hint")
  review_me = last_reply(133, "{nine_turns_of_seed_133}e\nreview me")
  expect review_me[5].starts_with("Turn 1.") and review_me[6..9] == hint[1..4]
}
