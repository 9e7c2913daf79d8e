import ./board { Board }
import ./testing/random_play { each_position }
import ./tunes { Tune }

// Has this player's pair play the notes one by one, and returns whoever goes out with some to come.
pub fn out_too_soon(board: Board, player: Seat, notes: [Note]) -> Seat? {
  var cards = Seat.all.map(seat => board.cards_left(seat))
  for at, note in notes {
    seat = if player.owns(note) { player } else { player.partner() }
    cards[Int(seat)] -= 1
    if cards[Int(seat)] == 0 and at + 1 < notes.size { return seat }
  }

  none
}

// The chance that this player's pair holds the notes, whether or not they'd get to play them.
fn chance_of_holding(view: View, player: Seat, notes: [Note]) -> F64 {
  Guess.new(view, player).chance_of(share_of(player, notes))
    * Guess.new(view, player.partner()).chance_of(share_of(player.partner(), notes))
}

test "a pair that wouldn't go out first keeps its whole chance" (seed: Int, leader: Seat) {
  each_position(seed, leader, round => {
    view = round.view()
    if Seat.all.all(seat => view.board.cards_left(seat) >= 5) { return }
    planner = Planner.new(view)
    for phrase in view.board.face_up() {
      notes = phrase.remaining()
      outlook = planner.outlook(view.hand, notes)
      ours = chance_of_holding(view, view.seat(), notes)
      if out_too_soon(view.board, view.seat(), notes) is some(seat) {
        // Going out is given as the reason only if the pair could hold the notes.
        expect (outlook == :goes_out_first(seat)) == (ours > 0.0)
      } else {
        expect outlook.chance() == ours
      }

      rival = view.seat().rival()
      if out_too_soon(view.board, rival, notes) is none {
        expect planner.rivals_chance(notes) == chance_of_holding(view, rival, notes)
      }
    }
  })
}

test "no tune is long enough to put out a player who holds five cards, even after another play" {
  expect not would_go_out_first(each(Seat.all), 4, each(Tune.all).notes)
}
