// A phrase is a tune that has been turned up, along with how far it has got and who holds it.
import ./scale { Note, Pair, Seat }
import ./tunes { Tune }

pub type Move = play(Tune) | pass

pub type Status =
  | open           // Nobody has begun it.
  | held(Pair)     // Only this pair may play on it.
  | dropped(Pair)  // This pair stumbled, so anyone may play on it.
  | scored(Pair)
  | faded  // Nobody could play its next note.

pub type Phrase {
  pub readonly tune: Tune,
  pub readonly sounded: Size,  // how many of its notes have been played
  pub readonly status: Status,
}
  claim @sounded <= @tune.notes.size
  claim (@status is :scored(_)) == (@sounded == @tune.notes.size)

pub fn Phrase.new(tune: Tune) -> Phrase { Phrase { tune, sounded: 0, status: :open } }

pub fn Phrase.is_face_up(self) -> Bool {
  match @status {
    :open | :held(_) | :dropped(_) => true
    :scored(_) | :faded => false
  }
}

pub fn Phrase.next_note(self) -> Note {
  require @is_face_up()

  @tune.notes[@sounded]
}

pub fn Phrase.remaining(self) -> List<Note> { copy @tune.notes[@sounded..] }

// Says whether this player could play on the phrase, if they held its next note.
pub fn Phrase.is_offered_to(self, seat: Seat) -> Bool {
  @is_face_up() and seat.owns(@next_note()) and @status != :held(seat.rival().pair)
}

// Says whether the player's pair holds the phrase, and is waiting for them to answer.
pub fn Phrase.calls(self, seat: Seat) -> Bool {
  @status == :held(seat.pair) and seat.owns(@next_note())
}

// Returns the phrase as it stands after a player's move, whether on this phrase or another.
pub fn Phrase.after(self, seat: Seat, move: Move) -> Phrase {
  require move != :play(@tune) or @is_offered_to(seat)
  claim result.tune == @tune
  claim result.sounded == @sounded + if move == :play(@tune) { 1 } else { 0 }
  claim if not @is_face_up() { result == self }
  claim if @is_face_up() and result.status is :scored(pair) { pair == seat.pair }

  // A player who doesn't answer leaves the phrase to their rival, and nothing else lets a rival in.
  claim if @status == :held(seat.pair) and move != :play(@tune) {
    result.is_offered_to(seat.rival()) == seat.owns(@tune.notes[@sounded])
  }

  if move == :play(@tune) {
    sounded = @sounded + 1
    status: Status = if sounded == @tune.notes.size { :scored(seat.pair) } else { :held(seat.pair) }
    return Phrase { tune: @tune, sounded, status }
  }

  if @calls(seat) { Phrase { ..self, status: :dropped(seat.pair) } } else { self }
}

pub fn Phrase.fade(edit self) {
  require @is_face_up()

  @status = :faded
}

pub fn Phrase.points_for(self, pair: Pair) -> Int {
  claim result == 0 or (result == @tune.notes.size and @sounded == result)
  claim if @status is :scored(winner) { (result > 0) == (pair == winner) }

  if @status == :scored(pair) { @tune.points() } else { 0 }
}
