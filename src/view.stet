// What one player can see, and the moves that it allows them.
import ./board { Board, is_sounded, points_for_finishing }
import ./phrase { Move, Phrase }
import ./scale { Note, Pair, Seat }
import ./tunes { Tune }

// The player is the one whose turn it is.
pub data View { hand: List<Note>, board: Board }

pub type Refusal =
  | not_face_up(Tune)
  | other_half(Tune, Note)
  | held_by_rivals(Tune)
  | missing_note(Tune, Note)
  | must_answer(Tune)  // This is the tune that the player could answer.
  | must_play(Tune)    // This is a tune that the player could play on.
  | not_your_note      // The player said no to something outside their half.
  | still_held(Note)   // The player said no to a note that the move would leave in their hand.

pub fn View.seat(self) -> Seat { @board.to_play }

// The phrase's next note is in the player's half and in their hand, and their rivals don't hold it.
pub spec fn View.has_card_for(self, phrase: Phrase) -> Bool {
  seat = @board.to_play
  note = phrase.tune.notes.get(phrase.sounded) else return false
  seat.half.notes.has(note) and @hand.has(note) and match phrase.status {
    :open | :dropped(_) => true
    :held(pair) => pair == seat.pair
    :scored(_) | :faded => false
  }
}

// The rules of play. A player may pass only if they can't play, and may begin a tune only if they
// can't answer a call.
pub spec fn View.allows(self, move: Move) -> Bool {
  can_answer = any call in @board.phrases { call.status is :held(_) and @has_card_for(call) }
  match move {
    :pass => every phrase in @board.phrases { not @has_card_for(phrase) }
    :play(tune) => any phrase in @board.phrases {
      phrase.tune == tune and @has_card_for(phrase) and not (phrase.status == :open and can_answer)
    }
  }
}

// A player may say no to a note of their own half, if their move leaves them with none of it.
spec fn View.allows_denial(self, move: Move, denied: Note?) -> Bool {
  note = denied else return true
  @board.to_play.half.notes.has(note)
    and @hand.count(card => card == note)
      == if is_sounded(@board, @board.to_play, move, note) { 1 } else { 0 }
}

pub spec fn View.allows_turn(self, move: Move, denied: Note?) -> Bool {
  @allows(move) and @allows_denial(move, denied)
}

// What a legal move adds to a pair's score. The player's own pair gets the points of a tune that it
// finishes, and 3 if it's their last card.
pub spec fn View.points_won(self, move: Move, pair: Pair) -> Int {
  if pair != @board.to_play.pair or move == :pass { return 0 }
  points_for_finishing(@board.phrases, move) + if @hand.size == 1 { 3 } else { 0 }
}

// Returns the reason why the rules forbid a move, or none if they allow it.
pub fn View.refusal(self, move: Move) -> Refusal? {
  claim (result is none) == @allows(move)

  seat = @seat()
  matching = @board.phrases.filter(phrase => {
    phrase.is_offered_to(seat) and @hand.has(phrase.next_note())
  })

  answer = matching.first_where(phrase => phrase.calls(seat))
  :play(tune) = move else return :must_play((try (answer else matching.first())).tune)

  phrase = @board.phrase_of(tune) else return :not_face_up(tune)
  if not phrase.is_face_up() { return :not_face_up(tune) }
  note = phrase.next_note()
  if not seat.owns(note) { return :other_half(tune, note) }
  if not phrase.is_offered_to(seat) { return :held_by_rivals(tune) }
  if not @hand.has(note) { return :missing_note(tune, note) }
  if phrase.status == :open and answer is some(call) { return :must_answer(call.tune) }
  none
}

// Returns the reason why the rules forbid a move, or else the note that's said no to along with it.
pub fn View.turn_refusal(self, move: Move, denied: Note?) -> Refusal? {
  claim (result is none) == @allows_turn(move, denied)
  claim if denied is none or not @allows(move) { result == @refusal(move) }

  if @refusal(move) is some(refusal) { return refusal }
  note = try denied
  if not @seat().owns(note) { return :not_your_note }
  is_played = move is :play(tune) and @board.phrase_of(tune)?.next_note() == note
  copies_left = @hand.count(card => card == note) - if is_played { 1 } else { 0 }
  if copies_left > 0 { :still_held(note) } else { none }
}

// Lists the phrases that the player may play on. If there are none, they have to pass.
pub fn View.playable(self) -> List<Phrase> {
  claim every phrase in result { @refusal(:play(phrase.tune)) is none }
  claim every phrase in @board.phrases {
    if @refusal(:play(phrase.tune)) is none { result.has(phrase) }
  }

  claim result.is_empty() == (@refusal(:pass) is none)

  @board.phrases.filter(phrase => @refusal(:play(phrase.tune)) is none)
}
