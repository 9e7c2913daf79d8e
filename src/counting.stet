// What anyone can tell of a player's hand from the cards played, the hands' sizes and the lacks
// shown.
part proofs/counting

import ./board { Board, copies_per_note, times_sounded }
import ./scale { Note, Seat }

spec fn could_be_hand(board: Board, seat: Seat, hand: [Note]) -> Bool {
  hand.size == board.cards_left(seat)
    and every note in hand { seat.owns(note) and not board.has_shown_lack(seat, note) }
}

// For all that the table has seen, these could be the hands of the two players of one half.
pub spec fn could_be_hands(board: Board, seat: Seat, hand: [Note], rivals_hand: [Note]) -> Bool {
  could_be_hand(board, seat, hand)
    and could_be_hand(board, seat.rival(), rivals_hand)
    and every note: Note {
      times_sounded(board.phrases, note)
          + hand.count(card => card == note)
          + rivals_hand.count(card => card == note)
        <= 6
    }
}

// There are hands that the player could hold, and this note is in none of them.
pub spec fn is_ruled_out(board: Board, seat: Seat, note: Note) -> Bool {
  (any hands: (List<Note>, List<Note>) { could_be_hands(board, seat, hands.0, hands.1) })
    and every hands: (List<Note>, List<Note>) {
      if could_be_hands(board, seat, hands.0, hands.1) { not hands.0.has(note) }
    }
}

// Counts the copies of a note that the player could be holding: none if they have shown they lack
// it, and otherwise those that haven't been played and aren't among the cards `held_elsewhere`.
pub fn copies_open_to(board: Board, seat: Seat, note: Note, held_elsewhere: [Note] = []) -> Int {
  if board.has_shown_lack(seat, note) { return 0 }
  copies_per_note - board.copies_played(note) - held_elsewhere.count(card => card == note)
}

// Says whether there's any way for the player to hold this note.
pub fn could_hold(board: Board, seat: Seat, note: Note) -> Bool {
  claim if result { not is_ruled_out(board, seat, note) } by {
    prove every hands: (List<Note>, List<Note>) {
      if could_be_hands(board, seat, hands.0, hands.1) { not is_ruled_out(board, seat, note) }
    } by {
      note_can_be_dealt(board, seat, hands.0, hands.1, note)
    }
  }

  claim every hands: (List<Note>, List<Note>) {
    if could_be_hands(board, seat, hands.0, hands.1) and hands.0.has(note) { result }
  } by {
    held_note_is_left_over(board, seat, hands.0, hands.1, note)
  }

  // If it takes every card that's open to the rival to fill their hand, they hold all of those.
  rival = seat.rival()
  open_to_rival = rival.half.notes.sum(other => copies_open_to(board, rival, other))
  prove open_to_rival == cards_open(board, rival)
  rival_has_all = open_to_rival == board.cards_left(rival) and not board.has_shown_lack(rival, note)

  seat.owns(note)
    and board.cards_left(seat) > 0
    and copies_open_to(board, seat, note) > 0
    and not rival_has_all
}
