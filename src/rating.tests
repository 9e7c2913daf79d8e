import ./outlook { out_too_soon }
import ./scale { Seat }
import ./strategy { decide }
import ./testing/counting_model { is_held_in_some_deal }
import ./testing/random_play { each_position }

test "no tune is worth anything to a pair that would go out first" (seed: Int, leader: Seat) {
  each_position(seed, leader, round => {
    view = round.view()
    planner = Planner.new(view)
    for phrase in view.board.face_up() {
      lead = worth(planner, view.hand, phrase)
      notes = phrase.remaining()
      if out_too_soon(view.board, view.seat(), notes) is not none { expect lead <= 0.0 }
      if out_too_soon(view.board, view.seat().rival(), notes) is not none { expect lead >= 0.0 }
    }
  })
}

// Tries each reply that the partner could make to the move, and returns the table's best worth.
// They may answer one call or none, but not with a note that they can't have.
fn worth_with_best_reply(planner: Planner, hand: [Note], move: Move) -> F64 {
  board = planner.view.board
  partner = board.to_play.partner()
  phrases = board.face_up().map(phrase => phrase.after(board.to_play, move))
  calls = phrases
    .filter(phrase => phrase.status == :held(partner.pair))
    .filter(phrase => is_held_in_some_deal(board, partner, phrase.next_note()))

  var best = -F64.infinity()
  for reply in calls.map(phrase => Move.play(phrase.tune)) + [Move.pass] {
    total = phrases.sum(phrase => {
      is_answered = reply == :play(phrase.tune)
      worth(planner, hand, if is_answered { phrase } else { phrase.after(partner, :pass) })
    })

    best = max(best, total)
  }

  best
}

fn expect_ratings_allow_for_best_reply(seed: Int, leader: Seat) {
  each_position(seed, leader, round => {
    view = round.view()
    if view.hand.size == 1 { return }
    planner = Planner.new(view)
    passed = worth_with_best_reply(planner, view.hand, :pass)
    for plan in decide(view).plans {
      var hand = copy view.hand
      _ = hand.remove(hand.find(plan.phrase.next_note()) else panic("not in hand"))
      played = worth_with_best_reply(planner, hand, :play(plan.phrase.tune))
      expect (plan.gain - (played - passed)).abs() < 1e-9
    }
  })
}

test "a rating expects the best reply that the partner could make" (seed: Int, leader: Seat) {
  expect_ratings_allow_for_best_reply(seed, leader)
}

// Counting rules out a call in only a few rounds, so this plays a few hundred.
test "a rating expects no reply that counting the cards rules out" {
  set_time_limit(120s)
  for seed in 0..300 {
    expect_ratings_allow_for_best_reply(seed, Seat.all[seed % 4])
  }
}
