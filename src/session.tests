// The course of a game. The tests of each other subject have a file in session_tests/.
import ./display
import ./testing/typing { finish_round, last_reply, reply_to, session_after }

// These let tests in other files see what a session keeps private.
pub fn real_game(session: Session) -> read Game { session.game }

pub fn practice_game(session: Session) -> Game? { session.practice }

test "a refused move is explained, and the question is asked again" {
  var session = Session.new(7)
  view = session.game.your_view()
  tune = view.playable()[0].tune
  expect reply_to(edit session, "pass")
    == ["You can't pass while you can play on {tune.title}.", display.prompt(view)]
  expect session.game.your_view() == view
}

test "each kind of illegal play has its own refusal" {
  var session = session_after(22, "t\n\n")
  refusals: List<(Str, Str)> = [
    ("v", "Valley needs a 6, which isn't in your half."),
    ("f", "The rivals hold Fiesta until they stumble."),
    ("b", "Bells needs a 7, and you have none."),
    ("l", "You can't begin a tune while you can answer Thunder."),
  ]

  for (line, refusal) in refusals {
    expect reply_to(edit session, line)
      == [refusal, "Your only play is Thunder. Press Enter to play it."]
  }
}

test "Enter makes a move only when there's no choice" {
  var session = Session.new(each(0..10))
  while session.game.stage() == :your_turn {
    view = session.game.your_view()
    session.respond("")
    has_choice = view.playable().size > 1
    expect (session.game.board() == view.board) == has_choice
    if has_choice { session.respond(view.playable()[0].tune.letter()) }
  }
}

test "a game is four rounds, with a pause after each" {
  var session = Session.new(each(0..5))
  for _ in 0..3 {
    finish_round(edit session)
    expect reply_to(edit session, "a")[0] == "The round is over."
    session.respond("")
  }

  finish_round(edit session)
  expect not session.has_ended
  expect reply_to(edit session, "") == ["Thanks for playing."]
  expect session.has_ended
}

const whole_game_of_seed_64 = "f\n\n\nk\n\n\n\n\n\n\n\nl\n\n\n\nk\n\n\n\nv\n\n\n\nf\n\n\n\n"
  + "g\n\n\n\n\no\n\no\np\nu\n\nz\n\n\n\n"

test "equal totals are a draw" {
  expect last_reply(64, whole_game_of_seed_64).last_items(4) == [
    "=== Round 4 is over: you and Inti 21, Killa and Wayra 9 ===",
    "Score: you and Inti 58, Killa and Wayra 58.",
    "The game is a draw.",
    "Type review, review me or retry, or press Enter to leave.",
  ]
}

test "a hint names a legal play, and doesn't make it" {
  var session = Session.new(each(0..5))
  while session.game.stage() == :your_turn {
    view = session.game.your_view()
    reply = reply_to(edit session, "hint")
    expect session.game.your_view() == view

    advice = reply[reply.size - 2]
    title = advice.strip_prefix("In your seat, Inti would play on ")
    if title is none { expect advice == "You have no legal play." }
    session.respond((title else "pass").trim_suffix("."))
    expect session.game.board() != view.board
  }

  expect reply_to(edit session, "hint")[0] == "The round is over."
}

test "each later round is announced with its leader" {
  var session = Session.new(7)
  for heading in ["2 is dealt, and Killa", "3 is dealt, and Inti", "4 is dealt, and Wayra"] {
    finish_round(edit session)
    expect reply_to(edit session, "")[..2] == ["", "Round {heading} leads."]
  }
}

test "any line gets an answer" (seed: Int, lines: List<Text>) {
  var session = Session.new(seed)
  for line in lines {
    expect not reply_to(edit session, line).is_empty()
    if session.has_ended { break }
  }
}
