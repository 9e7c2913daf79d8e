// Every line fits in 80 columns. practice.tests checks the same of practice.
import random
import ../session { Session, real_game }
import ../testing/typing { random_line }

fn expect_round_fits_80_columns(seed: Int, you_say_no: Bool = false) {
  var session = Session.new(seed), rng = random.stream(seed, 1)
  while real_game(session).stage() == :your_turn {
    session.respond("hint")
    session.respond(random_line(real_game(session), you_say_no, edit rng))
  }

  session.respond("review")
  session.respond("review me")
  for line in session.take_output() { expect line.size <= 80 }
}

test "any round can be played, advised on and reviewed, within 80 columns" (seed: Int) {
  expect_round_fits_80_columns(seed)
}

test "so can any round in which you say no whenever you may" (seed: Int) {
  expect_round_fits_80_columns(seed, you_say_no: true)
}

test "a round that once overflowed 80 columns" { expect_round_fits_80_columns(21) }
