import ./testing/typing { reply_to, session_after }

expect verdict(0) == "The game is a draw."
expect verdict(1) == "You and Inti win by 1 point!"
expect verdict(-4) == "Killa and Wayra win by 4 points!"

test "the help tells of review me, retry and back" {
  expect help_lines().last_items(6).first_items(3) == [
    "  review me go over your own choices in the same way (or: review me 2)",
    "  retry     practice the last round again (or round 2 from turn 5: retry 2 5)",
    "  back      leave practice, and return to the game",
  ]
}

expect help_lines().has("- You may also tell everyone of a lack, by adding it to your move: i no 5")

test "with no legal play the hint says so, and h, ? and q are short for help and quit" {
  var session = session_after(152, "z")
  pass_prompt: Text = "You can't play. Press Enter to pass."
  expect reply_to(edit session, "hint") == ["You have no legal play.", pass_prompt]
  expect reply_to(edit session, each("h", "?")) == help_lines() + [pass_prompt]
  expect reply_to(edit session, "q") == ["Thanks for playing."] and session.has_ended
}
