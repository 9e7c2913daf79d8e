import ./board { going_out_bonus }
import ./phrase { Move, Phrase }
import ./round { Round }
import ./scale { Seat }
import ./strategy { decide }
import ./testing/random_play { each_position }
import ./view { View }

fn calls_for_shown_lack(view: View, phrase: Phrase) -> Bool {
  next = phrase.remaining().get(1) else return false
  view.board.has_shown_lack(view.seat().partner(), next)
}

// Rounding splits a tie in only about one round in 100, so this plays a few hundred.
test "plays are listed by rating, but a call for a shown lack is last unless all are dead ends" {
  set_time_limit(120s)
  for seed in 0..400 {
    each_position(seed, Seat.all[seed % 4], round => {
      view = round.view()
      plans = decide(view).plans
      has_way_on = plans.any(plan => plan.outlook is :finishes | :in_hand | :counts_on(_, _))
      for at in 1..plans.size {
        (above, below) = (plans[at - 1], plans[at])
        is_tied = above.gain - below.gain < 1e-12
        if calls_for_shown_lack(view, above.phrase) == calls_for_shown_lack(view, below.phrase) {
          if not is_tied { continue }
          expect above.gain == below.gain
          expect view.playable().filter(phrase => [above.phrase, below.phrase].has(phrase))
            == [above.phrase, below.phrase]
        } else if has_way_on or is_tied {
          expect calls_for_shown_lack(view, below.phrase)
          expect has_way_on or above.gain == below.gain
        }
      }
    })
  }
}

// Makes a move that goes out, and returns what it adds to the player's score beside the bonus.
fn points_from_last_card(round: Round, move: Move) -> Int {
  pair = round.board.to_play.pair
  var ended = round
  ended.play(move)
  ended.board.score(pair) - round.board.score(pair) - going_out_bonus
}

test "a last card is rated and ranked by what it really scores" (seed: Int, leader: Seat) {
  each_position(seed, leader, round => {
    view = round.view()
    if view.hand.size > 1 { return }
    plans = decide(view).plans
    for plan in plans {
      expect plan.gain == F64(points_from_last_card(round, :play(plan.phrase.tune)))
    }

    // The sort is stable, so equal plays keep the table's order.
    expect plans.map(plan => plan.phrase) == view.playable().sorted_by(phrase => {
      (calls_for_shown_lack(view, phrase), -points_from_last_card(round, :play(phrase.tune)))
    })
  })
}
