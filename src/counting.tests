import ./inference { Guess }
import ./testing/counting_model { is_held_in_some_deal }
import ./testing/random_play { each_position }

test "a partner has a chance of just the notes that some deal would give them" {
  set_time_limit(120s)
  var counted_out = 0
  for seed in 0..100 {
    each_position(seed, Seat.all[seed % 4], round => {
      view = round.view()
      partner = view.seat().partner()
      guess = Guess.new(view, partner)
      for note in 1..=8 {
        is_possible = is_held_in_some_deal(view.board, partner, note)
        expect could_hold(view.board, partner, note) == is_possible
        expect (guess.chance_of([note]) > 0.0) == is_possible
        if partner.owns(note)
            and not is_possible
            and copies_open_to(view.board, partner, note) > 0 {
          counted_out += 1
        }
      }
    })
  }

  // Some notes were ruled out only by the size of the rival's hand.
  expect counted_out > 0
}
