// No reply gives away another hand.
import ../session { Session, real_game }
import ../strategy { decide }
import ../testing/typing { reply_to, word_for }
import ../tunes { Tune }

// Each of these pairs of seeds deals you the same hand and the same six tunes, and the other
// players different hands, from which they happen to make the same moves for a while.
test "two deals that look alike to you get the same replies, until a move differs" {
  (first, second, turns) =
    each((2_302_144, 3_379_521, 6), (968_928, 6_968_253, 5), (821_583, 7_297_577, 5))
  var a = Session.new(first), b = Session.new(second)
  expect a.take_output()[1..] == b.take_output()[1..]
  for turn in 1..=turns {
    view = real_game(a).your_view()
    move = decide(view).move()
    refused =
      Tune.all.filter(tune => view.refusal(:play(tune)) is not none).map(tune => "{tune.name}")
    for line in refused
        + ["hint", "table", "review", "review 1", "review me", "retry", "help", "what?"] {
      expect reply_to(edit a, line) == reply_to(edit b, line)
    }

    line = word_for(move)
    expect (reply_to(edit a, line) == reply_to(edit b, line)) == (turn < turns)
  }

  expect real_game(a).board() != real_game(b).board()
}
