// The slow model of counting.stet: a plain way to tell what a player can have, for tests to check
// the game against. It must call none of the code that it checks.
import ../board { Board }
import ../scale { Note, Seat }

// Tries every way to share out the unplayed cards of the player's half, until they get this note.
pub fn is_held_in_some_deal(board: Board, seat: Seat, note: Note) -> Bool {
  // These are the sizes of their hand and their rival's, after each way to deal the notes so far.
  var sizes = Set.of([(0, 0)])
  for dealt in seat.half.notes {
    unplayed = 6 - board.turns.count(turn => turn.played_on?.next_note() == dealt)
    least = if dealt == note { 1 } else { 0 }
    most = if board.has_shown_lack(seat, dealt) { 0 } else { unplayed }
    rivals_most = if board.has_shown_lack(seat.rival(), dealt) { 0 } else { unplayed }
    var next = Set<(Int, Int)>()
    for (size, rivals_size) in sizes {
      for copies in least..=most {
        for rivals_copies in 0..=min(rivals_most, unplayed - copies) {
          next.add((size + copies, rivals_size + rivals_copies))
        }
      }
    }

    sizes = next
  }

  seat.owns(note) and sizes.has((board.cards_left(seat), board.cards_left(seat.rival())))
}
