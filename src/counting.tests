import random
import ./deals { is_held_in_some_deal }
import ./inference { Guess }
import ./phrase { Move }
import ./round { Round }

test "a partner has a chance of just the notes that some deal would give them" {
  set_time_limit(120s)
  var counted_out = 0
  for seed in 0..100 {
    var rng = random.new(seed)
    var round = Round.deal(Seat.all[seed % 4], edit rng)
    while not round.board.is_over() {
      view = round.view()
      partner = view.seat().partner()
      guess = Guess.new(view, partner)
      for note in 1..=8 {
        is_possible = is_held_in_some_deal(view.board, partner, note)
        expect could_hold(view.board, partner, note) == is_possible
        expect (guess.chance_of([note]) > 0.0) == is_possible
        if partner.owns(note)
            and not is_possible
            and copies_open_to(view.board, partner, note) > 0 {
          counted_out += 1
        }
      }

      round.play(rng.choice(view.playable()).map(phrase => Move.play(phrase.tune)) else Move.pass)
    }
  }

  // Some notes were ruled out only by the size of the rival's hand.
  expect counted_out > 0
}
