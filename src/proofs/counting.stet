// Why counting the cards is exact. The game never calls these.
part of counting

spec fn copies_in(hand: [Note], note: Note) -> Int { hand.count(card => card == note) }

spec fn copies_open(board: Board, seat: Seat, note: Note) -> Int {
  if board.has_shown_lack(seat, note) { 0 } else { 6 - times_sounded(board.phrases, note) }
}

proof fn size_is_sum_of_copies(seat: Seat, hand: [Note]) {
  require every note in hand { seat.owns(note) }
  claim hand.size
    == copies_in(hand, seat.half.notes[0])
      + copies_in(hand, seat.half.notes[1])
      + copies_in(hand, seat.half.notes[2])
      + copies_in(hand, seat.half.notes[3])

  if not hand.is_empty() { size_is_sum_of_copies(seat, hand[..hand.size - 1]) }
}

spec fn cards_open(board: Board, seat: Seat) -> Int {
  copies_open(board, seat, seat.half.notes[0])
    + copies_open(board, seat, seat.half.notes[1])
    + copies_open(board, seat, seat.half.notes[2])
    + copies_open(board, seat, seat.half.notes[3])
}

// If a hand is as large as the cards that are open to it, it has all of them.
proof fn full_hand_has_every_copy(board: Board, seat: Seat, hand: [Note]) {
  require could_be_hand(board, seat, hand)
  require every note: Note {
    times_sounded(board.phrases, note) + copies_in(hand, note) <= 6
  }

  claim (cards_open(board, seat) == hand.size)
    == every note in seat.half.notes { copies_in(hand, note) == copies_open(board, seat, note) }

  size_is_sum_of_copies(seat, hand)
  prove every note: Note { copies_in(hand, note) <= copies_open(board, seat, note) }
}

// If the player holds a note, their rival doesn't need every copy of it.
proof fn held_note_is_left_over(
  board: Board,
  seat: Seat,
  hand: [Note],
  rivals_hand: [Note],
  note: Note,
) {
  require could_be_hands(board, seat, hand, rivals_hand) and hand.has(note)
  claim copies_open(board, seat, note) > 0
  claim board.has_shown_lack(seat.rival(), note)
    or cards_open(board, seat.rival()) != rivals_hand.size

  full_hand_has_every_copy(board, seat.rival(), rivals_hand)
}

proof fn replacing_a_card(hand: [Note], at: Int, note: Note) {
  require 0 <= at < hand.size
  claim every other: Note {
    copies_in(hand.with_item_at(at, note), other)
      == copies_in(hand, other) - Int(hand[at] == other) + Int(note == other)
  }
}

// One pair of hands is enough to show that a note isn't ruled out.
proof fn hands_show_a_way(board: Board, seat: Seat, hand: [Note], rivals_hand: [Note], note: Note) {
  require could_be_hands(board, seat, hand, rivals_hand) and hand.has(note)
  claim not is_ruled_out(board, seat, note)
}

// Any hands that fit can be changed to give the player the note. They take an undealt copy if there
// is one. If not, they take one of their rival's, who makes up for it with a spare card.
proof fn note_can_be_dealt(
  board: Board,
  seat: Seat,
  hand: [Note],
  rivals_hand: [Note],
  note: Note,
) {
  require could_be_hands(board, seat, hand, rivals_hand)
  require seat.owns(note) and hand.size > 0 and copies_open(board, seat, note) > 0
  require board.has_shown_lack(seat.rival(), note)
    or cards_open(board, seat.rival()) != rivals_hand.size
  claim not is_ruled_out(board, seat, note)

  rival = seat.rival()
  if hand.has(note) {
    // These hands do as they are.
    hands_show_a_way(board, seat, hand, rivals_hand, note)
  } else if copies_in(rivals_hand, note) < copies_open(board, seat, note) {
    hands_show_a_way(board, seat, hand.with_item_at(0, note), rivals_hand, note)
  } else {
    full_hand_has_every_copy(board, rival, rivals_hand)
    spare = rival.half.notes.first_where(
      other => copies_in(rivals_hand, other) != copies_open(board, rival, other)
    ) else note
    taken = rivals_hand.find(note) else 0
    given = hand.find(spare) else 0
    prove copies_in(rivals_hand, spare) < copies_open(board, rival, spare) and spare != note
    prove rivals_hand[taken] == note
    replacing_a_card(hand, given, note)
    replacing_a_card(rivals_hand, taken, spare)
    hands_show_a_way(
      board,
      seat,
      hand.with_item_at(given, note),
      rivals_hand.with_item_at(taken, spare),
      note,
    )
  }
}
