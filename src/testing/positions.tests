// Sets up a position by hand, for tests that need no deal. You lead, and the moves aren't checked.
import ../board { Board }
import ../phrase { Move }
import ../scale { Note }
import ../strategy { Decision, decide }
import ../tunes { Tune }
import ../view { View }

// The first six open on 3, 1, 5, 2, 6 and 8. The rest open on 1, 7 and 4.
pub const short_book: List<Tune> = [
  :ember,
  :dawn,
  :orchid,
  :alpaca,
  :puma,
  :bells,
  :llama,
  :kantu,
  :moonrise,
]

pub fn board_after(moves: [Move], book: [Tune] = short_book) -> Board {
  var board = Board.new(:you, book)
  for move in moves { board.apply(move, book) }
  board
}

// Returns what the next player sees, if they hold this hand.
pub fn view_after(moves: [Move], hand: [Note], book: [Tune] = short_book) -> View {
  View { hand, board: board_after(moves, book) }
}

// Returns Inti's decision after you and Killa have each moved.
pub fn inti_decides(moves: [Move], hand: [Note], book: [Tune]) -> Decision {
  decide(view_after(moves, hand, book))
}
