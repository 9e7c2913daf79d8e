// What anyone can tell of a player's hand from the cards played, the hands' sizes and the lacks
// shown.
import ./board { Board, times_sounded }
import ./scale { Note, Seat }

spec fn could_be_hand(board: Board, seat: Seat, hand: [Note]) -> Bool {
  hand.size == board.cards_left(seat)
    and every note in hand { seat.owns(note) and not board.has_shown_lack(seat, note) }
}

// For all that the table has seen, these could be the hands of the two players of one half.
pub spec fn could_be_hands(board: Board, seat: Seat, hand: [Note], rivals_hand: [Note]) -> Bool {
  could_be_hand(board, seat, hand)
    and could_be_hand(board, seat.rival(), rivals_hand)
    and every note: Note {
      times_sounded(board.phrases, note)
          + hand.count(card => card == note)
          + rivals_hand.count(card => card == note)
        <= 6
    }
}

// There are hands that the player could hold, and this note is in none of them.
pub spec fn is_ruled_out(board: Board, seat: Seat, note: Note) -> Bool {
  (any hands: (List<Note>, List<Note>) { could_be_hands(board, seat, hands.0, hands.1) })
    and every hands: (List<Note>, List<Note>) {
      if could_be_hands(board, seat, hands.0, hands.1) { not hands.0.has(note) }
    }
}
