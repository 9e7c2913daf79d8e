// Proofs about several moves in a round. The game never calls these.
part of round

// Saying no never costs a card, a turn or a point. Either it's refused, and the round stands as it
// was, or it leaves the cards, the turn and the score just as the move alone would.
pub fn saying_no_costs_nothing(round: Round, move: Move, denied: Note) -> ProofOnly<Bool>
    fails nothing {
  proved require not round.board.is_over()
  claim result

  var said = round, silent = round
  said.play(move, denied) catch _ { return proof_only(identical(said, round)) }
  silent.play(move) catch _ { return proof_only(false) }
  proof_only(
    said.board.to_play == silent.board.to_play
      and (every pair: Pair { said.board.points(pair) == silent.board.points(pair) })
      and every seat: Seat {
        every note: Note {
          said.hand_of(seat).count(card => card == note)
            == silent.hand_of(seat).count(card => card == note)
        }
      }
  )
}

// Follows a stumble through to the rival's turn, whatever is played or denied in between. A rival
// who holds the phrase's next note may always play it, even if they're called elsewhere.
// It returns true early if the moves are illegal, or the round ends first.
pub fn rival_may_take_over(
  take round: Round,
  at: Size,
  moves: [Move; 3],
  denied: [Note?; 3],
) -> Bool fails nothing {
  claim result

  phrase = round.board.phrases.get(at) else return true
  rival = round.board.to_play.rival()
  is_stumble = phrase.calls(round.board.to_play) and moves[0] != :play(phrase.tune)
  if round.board.is_over()
      or not is_stumble
      or not round.hands[Int(rival)].has(phrase.next_note()) {
    return true
  }

  round.play(moves[0], denied[0]) catch _ { return true }
  prove awaits(round, at, phrase, rival)
  if round.board.to_play != rival {
    play_other_half(edit round, moves[1], denied[1], at, phrase, rival) catch _ { return true }
    play_other_half(edit round, moves[2], denied[2], at, phrase, rival) catch _ { return true }
  }

  round.board.to_play == rival and round.view().refusal(:play(phrase.tune)) is none
}

// The phrase lies dropped where it was, and the rival still holds its next note.
spec fn awaits(round: Round, at: Int, phrase: Phrase, rival: Seat) -> Bool {
  round.board.phrases.get(at) is some(now)
    and now.tune == phrase.tune
    and now.sounded == phrase.sounded
    and now.status is :dropped(_)
    and round.hand_of(rival).has(phrase.tune.notes[phrase.sounded])
}

type RoundIsOver {}

// A player of the other half can't play the phrase, or take the card for it.
fn play_other_half(
  edit round: Round,
  move: Move,
  denied: Note?,
  at: Size,
  phrase: Phrase,
  rival: Seat,
) {
  proved require awaits(round, at, phrase, rival) and round.board.to_play.half != rival.half
  claim if succeeds {
    awaits(round, at, phrase, rival) and round.board.to_play == (old round.board.to_play).next()
  }

  if round.board.is_over() { fail RoundIsOver {} }
  spec before = round
  spec note = phrase.tune.notes[phrase.sounded]
  prove not before.view().has_card_for(before.board.phrases[at])
  round.play(move, denied)
  prove round.hands[Int(rival)].count(card => card == note)
    == before.hands[Int(rival)].count(card => card == note)
  prove round.hand_of(rival).has(note)
}
