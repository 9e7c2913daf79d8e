// One deal. The hands and the order of the tunebook are private to this module, which shows a
// player only their own View.
import random { Rng }
import ./board { Board, cards_per_hand, copies_per_note }
import ./phrase { Move }
import ./scale { Half, Note, Seat }
import ./tunes { Tune }
import ./view { View }

pub type Round {
  hands: [List<Note>; 4],  // indexed by seat
  book: List<Tune>,
  pub readonly board: Board,
}

fn shuffled_deck(half: Half, edit rng: Rng) -> List<Note> {
  var deck: List<Note> = half.notes.flat_map(note => List.filled(copies_per_note, note))
  rng.shuffle(edit deck)
  deck
}

// Each half is dealt to its two players. The cards that are left over stay unseen.
pub fn Round.deal(leader: Seat, edit rng: Rng) -> Round {
  odd = shuffled_deck(:odd, edit rng)
  even = shuffled_deck(:even, edit rng)
  var book = copy Tune.all
  rng.shuffle(edit book)
  hands = [
    odd.first_items(cards_per_hand).sorted(),
    odd.last_items(cards_per_hand).sorted(),
    even.first_items(cards_per_hand).sorted(),
    even.last_items(cards_per_hand).sorted(),
  ]

  Round { hands, board: Board.new(leader, book), book }
}

// Returns what the player whose turn it is can see.
pub fn Round.view(self) -> View { View { hand: @hands[Int(@board.to_play)], board: @board } }

// Makes a move for the player whose turn it is, or fails with a Refusal.
pub fn Round.play(edit self, move: Move) {
  require not @board.is_over()

  if @view().refusal(move) is some(refusal) { fail refusal }
  if move is :play(tune) {
    phrase = @board.phrase_of(tune) else panic("a legal move names a face-up tune")
    edit hand = @hands[Int(@board.to_play)]
    _ = hand.remove(hand.find(phrase.next_note()) else panic("a legal move's note is in hand"))
  }

  @board.apply(move, @book)
}
