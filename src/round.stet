// One deal. The hands and the order of the tunebook are private to this module, which shows a
// player only their own View.
import random { Rng }
import ./board { Board, cards_per_hand, copies_per_note, is_step }
import ./phrase { Move }
import ./scale { Half, Note, Seat }
import ./tunes { Tune }
import ./view { View }

pub type Round {
  hands: [List<Note>; 4],  // indexed by seat
  book: List<Tune>,
  pub readonly board: Board,
}
  // A player only ever holds notes from their own half of the scale.
  claim every seat: Seat {
    every note in @hands[Int(seat)] { seat.half.notes.has(note) }
  }
  // Nobody holds a note that they have shown they lack.
  claim every lack in @board.lacks { not @hands[Int(lack.seat)].has(lack.note) }
  // The board's count of a player's cards, which every plan relies on, is the size of their hand.
  claim every seat: Seat { @board.cards_left(seat) == @hands[Int(seat)].size }

fn shuffled_deck(half: Half, edit rng: Rng) -> List<Note> {
  claim every note in result { half.notes.has(note) }
  claim result.size == half.notes.size * copies_per_note

  var deck: List<Note> = half.notes.flat_map(note => List.filled(copies_per_note, note))
  rng.shuffle(edit deck)
  deck
}

// Each half is dealt to its two players. The cards that are left over stay unseen.
pub fn Round.deal(leader: Seat, edit rng: Rng) -> Round {
  claim result.board.to_play == leader
  claim every seat: Seat { result.hand_of(seat).size == 10 }

  odd = shuffled_deck(:odd, edit rng)
  even = shuffled_deck(:even, edit rng)
  var book = copy Tune.all
  rng.shuffle(edit book)
  hands = [
    odd.first_items(cards_per_hand).sorted(),
    odd.last_items(cards_per_hand).sorted(),
    even.first_items(cards_per_hand).sorted(),
    even.last_items(cards_per_hand).sorted(),
  ]

  Round { hands, board: Board.new(leader, book), book }
}

// Only claims can call this, so it shows nothing to the game.
pub spec fn Round.hand_of(self, seat: Seat) -> [Note] { @hands[Int(seat)] }

pub proof fn ends_when_a_hand_or_the_table_is_empty(round: Round) {
  claim round.board.is_over()
    == ((any seat: Seat { round.hand_of(seat).is_empty() })
      or every phrase in round.board.phrases { not phrase.is_face_up() })
}

// Returns what the player whose turn it is can see.
pub fn Round.view(self) -> View { View { hand: @hands[Int(@board.to_play)], board: @board } }

// What a player sees doesn't depend on anyone else's hand, or on the tunes that are face down.
pub proof fn other_hands_are_hidden(a: Round, b: Round) {
  require identical(a.board, b.board)
  require a.hands[Int(a.board.to_play)] == b.hands[Int(b.board.to_play)]
  claim identical(a.view(), b.view())
}

spec fn is_sounded(board: Board, seat: Seat, move: Move, note: Note) -> Bool {
  seat == board.to_play and any phrase in board.phrases {
    move == :play(phrase.tune) and phrase.tune.notes.get(phrase.sounded) == note
  }
}

// Makes a move for the player whose turn it is, or fails with a Refusal.
pub fn Round.play(edit self, move: Move) {
  require not @board.is_over()
  claim fails == ((old self).view().refusal(move) is not none)
  claim if fails { identical(self, old self) }
  claim if succeeds {
    is_step(old @board.phrases, @board.phrases, old @board.to_play, move)
  }

  // A phrase's next note is the one card that leaves any hand.
  claim if succeeds {
    every seat: Seat {
      every note: Note {
        (old @hands)[Int(seat)].count(card => card == note)
            - @hands[Int(seat)].count(card => card == note)
          == if is_sounded(old @board, seat, move, note) { 1 } else { 0 }
      }
    }
  }

  if @view().refusal(move) is some(refusal) { fail refusal }
  if move is :play(tune) {
    phrase = @board.phrase_of(tune) else panic("a legal move names a face-up tune")
    edit hand = @hands[Int(@board.to_play)]
    _ = hand.remove(hand.find(phrase.next_note()) else panic("a legal move's note is in hand"))
  }

  @board.apply(move, @book)
}
