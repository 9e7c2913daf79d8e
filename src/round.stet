// One deal. The hands and the order of the tunebook are private to this module, which shows a
// player only their own View.
part proofs/round

import random { Rng }
import ./board {
  Board, cards_per_hand, changes_hands_fairly, copies_per_note, is_known_gone, is_sounded, is_step,
  step_scores_once, times_sounded,
}
import ./counting { could_be_hands, could_hold }
import ./phrase { Move, Phrase, Status }
import ./progress { turns_left_at_most }
import ./scale { Half, Note, Pair, Seat }
import ./tunes { Tune }
import ./view { View }

pub type Round {
  hands: [List<Note>; 4],  // indexed by seat
  book: List<Tune>,
  pub readonly board: Board,
}
  // A player only ever holds notes from their own half of the scale.
  claim every seat: Seat {
    every note in @hands[Int(seat)] { seat.half.notes.has(note) }
  }
  // Nobody holds a note that they have shown they lack.
  claim every lack in @board.lacks { not @hands[Int(lack.seat)].has(lack.note) }
  // The board's count of a player's cards, which every plan relies on, is the size of their hand.
  claim every seat: Seat { @board.cards_left(seat) == @hands[Int(seat)].size }
  claim @board.gone_out() is not none or @board.has_no_stuck_phrase()
  // No card is made up, so once all six of a note have been played, nobody holds one.
  claim every note: Note {
    times_sounded(@board.phrases, note) + copies_held(@hands, note) <= copies_per_note
  }

spec fn copies_held(hands: [List<Note>; 4], note: Note) -> Int {
  hands[0].count(card => card == note)
    + hands[1].count(card => card == note)
    + hands[2].count(card => card == note)
    + hands[3].count(card => card == note)
}

fn shuffled_deck(half: Half, edit rng: Rng) -> List<Note> {
  claim every note in result { half.notes.has(note) }
  claim result.size == half.notes.size * copies_per_note
  claim every note: Note {
    result.count(card => card == note) == if half.notes.has(note) { copies_per_note } else { 0 }
  }

  var deck: List<Note> = half.notes.flat_map(note => List.filled(copies_per_note, note))
  rng.shuffle(edit deck)
  deck
}

// Deals a half to its two players. The cards that are left over stay unseen.
fn deal_half(half: Half, edit rng: Rng) -> (List<Note>, List<Note>) {
  claim result.0.size == cards_per_hand and result.1.size == cards_per_hand
  claim every note in result.0 { half.notes.has(note) }
  claim every note in result.1 { half.notes.has(note) }
  claim every note: Note {
    result.0.count(card => card == note) + result.1.count(card => card == note)
      <= if half.notes.has(note) { copies_per_note } else { 0 }
  }

  deck = shuffled_deck(half, edit rng)
  (deck.first_items(cards_per_hand).sorted(), deck.last_items(cards_per_hand).sorted())
}

pub fn Round.deal(leader: Seat, edit rng: Rng) -> Round {
  claim result.board.to_play == leader and not result.board.is_over()
  claim every pair: Pair { result.board.points(pair) == 0 }
  claim every seat: Seat { result.hand_of(seat).size == 10 }

  (yours, killas) = deal_half(:odd, edit rng)
  (intis, wayras) = deal_half(:even, edit rng)
  var book = copy Tune.all
  rng.shuffle(edit book)
  Round { hands: [yours, killas, intis, wayras], board: Board.new(leader, book), book }
}

// Only claims can call this, so it shows nothing to the game.
pub spec fn Round.hand_of(self, seat: Seat) -> [Note] { @hands[Int(seat)] }

// Lays all four hands on the table, indexed by seat.
pub fn Round.reveal_hands(self) -> [List<Note>; 4] {
  proved require @board.is_over()

  @hands
}

pub proof fn ends_when_a_hand_or_the_table_is_empty(round: Round) {
  claim round.board.is_over()
    == ((any seat: Seat { round.hand_of(seat).is_empty() })
      or every phrase in round.board.phrases { not phrase.is_face_up() })
}

// A tune fades or is skipped only for such a note, so nobody loses a play that they had the card
// for.
pub proof fn nobody_holds_a_gone_note(round: Round) {
  claim every note: Note {
    if is_known_gone(round.board.phrases, round.board.lacks, note) {
      every seat: Seat { not round.hand_of(seat).has(note) }
    }
  } by {
    // Either all six are played, or each player is of the other half or has shown the lack.
    cases times_sounded(round.board.phrases, note) == 6

    // In the first case, no copy is left to hold.
    prove if times_sounded(round.board.phrases, note) == 6 { copies_held(round.hands, note) == 0 }

    // In either, the other half never held one.
    prove every seat: Seat { seat.owns(note) or not round.hand_of(seat).has(note) }
  }
}

// Counting the cards never rules out a note that a player really holds.
pub proof fn counting_allows_the_real_hands(round: Round, seat: Seat, note: Note) {
  claim could_be_hands(round.board, seat, round.hand_of(seat), round.hand_of(seat.rival()))
  claim if round.hand_of(seat).has(note) { could_hold(round.board, seat, note) }
}

// Returns what the player whose turn it is can see.
pub fn Round.view(self) -> View {
  claim @is_seen_by(@board.to_play, result)

  View { hand: @hands[Int(@board.to_play)], board: @board }
}

// It's this player's turn, and the view is their own hand and the board.
pub spec fn Round.is_seen_by(self, seat: Seat, view: View) -> Bool {
  seat == @board.to_play and view.hand == @hand_of(seat) and identical(view.board, @board)
}

// What a player sees doesn't depend on anyone else's hand, or on the tunes that are face down.
pub proof fn other_hands_are_hidden(a: Round, b: Round) {
  require identical(a.board, b.board)
  require a.hands[Int(a.board.to_play)] == b.hands[Int(b.board.to_play)]
  claim identical(a.view(), b.view())
}

// Makes a move for the player whose turn it is, with any note they say no to, or fails with a
// Refusal.
pub fn Round.play(edit self, move: Move, denied: Note? = none) {
  require not @board.is_over()
  claim fails == ((old self).view().turn_refusal(move, denied) is not none)
  claim if fails { identical(self, old self) }
  claim if fails reason { (old self).view().turn_refusal(move, denied) == reason }
  claim if succeeds {
    is_step(old @board.phrases, @board.phrases, old @board.to_play, move)
  }

  claim if succeeds {
    @board.last_move() == move and @board.to_play == (old @board.to_play).next()
  }

  claim if succeeds {
    every i, phrase in old @board.phrases {
      changes_hands_fairly(phrase, @board.phrases[i], old @board.to_play, move)
    }
  }

  // A note that the player says no to counts as shown at once, unless they have gone out.
  claim if succeeds and denied is some(note) and not @hand_of(old @board.to_play).is_empty() {
    @board.has_shown_lack(old @board.to_play, note)
  }

  // A phrase's next note is the one card that leaves any hand.
  claim if succeeds {
    every seat: Seat {
      every note: Note {
        (old @hands)[Int(seat)].count(card => card == note)
            - @hands[Int(seat)].count(card => card == note)
          == if is_sounded(old @board, seat, move, note) { 1 } else { 0 }
      }
    }
  }

  claim if succeeds {
    every pair: Pair {
      @board.points(pair) == (old @board).points(pair) + (old self).view().points_won(move, pair)
    }
  } by {
    step_scores_once(old @board, @board.phrases, move, :us)
    step_scores_once(old @board, @board.phrases, move, :them)
  }

  // Every round ends, as this can't get smaller forever.
  claim if succeeds {
    0 <= turns_left_at_most(@board) < turns_left_at_most(old @board)
  } by {
    progress.turns_run_out(old @board, @board)
  }

  // A phrase fades only when nobody holds its next note.
  claim every i, phrase in @board.phrases {
    if phrase.status == :faded and (old @board.phrases).get(i)?.status != Status.faded {
      every seat: Seat { not @hand_of(seat).has(phrase.tune.notes[phrase.sounded]) }
    }
  } by {
    nobody_holds_a_gone_note(self)
  }

  // A last card ends the round at once, so nothing fades that the players wouldn't be told of.
  claim if @board.gone_out() is not none {
    every i, phrase in @board.phrases {
      if phrase.status == :faded { (old @board.phrases).get(i)?.status == Status.faded }
    }
  }

  if @view().turn_refusal(move, denied) is some(refusal) { fail refusal }
  if move is :play(tune) {
    phrase = @board.phrase_of(tune) else panic("a legal move names a face-up tune")
    edit hand = @hands[Int(@board.to_play)]
    _ = hand.remove(hand.find(phrase.next_note()) else panic("a legal move's note is in hand"))
  }

  prove if denied is some(note) { @hands[Int(@board.to_play)].count(card => card == note) == 0 }
  prove if denied is some(note) { not @hands[Int(@board.to_play)].has(note) }
  @board.apply(move, @book, denied)
}
