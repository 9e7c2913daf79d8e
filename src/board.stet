// All that the whole table can see. A board changes only by the moves that are announced to it, so
// it can't give away a hand.
part proofs/board

import ./phrase { Move, Phrase, Status }
import ./progress { is_idle_pass }
import ./scale { Note, Pair, Seat }
import ./tunes { Tune }

pub const copies_per_note = 6
pub const cards_per_hand = 10
const face_up_per_half = 3
pub const going_out_bonus = 3

pub type Evidence = move(Move) | saying_so

// A note that a player has shown they lack. Nobody draws cards, so it stays true all round.
pub data Lack { seat: Seat, note: Note, shown_by: Evidence }

pub type Ending = goes_out | no_tunes_left

// What the table is told of one move. Each phrase is as it stood just before it was played on,
// dropped or faded.
pub data Turn {
  seat: Seat,
  played_on: Phrase?,  // This is none for a pass.
  stumbled_on: List<Phrase> = [],
  lacks: List<Note> = [],  // the notes that this move was the first to show missing
  denied: Note? = none,    // the note that the player said no to, if that added anything
  faded: List<Phrase> = [],
  turned_up: List<Tune> = [],
  ending: Ending? = none,  // how this move ended the round, if it did
}

pub type Board {
  pub readonly to_play: Seat,
  pub readonly phrases: List<Phrase> = [],  // These include the ones that have scored or faded.
  pub readonly lacks: List<Lack> = [],
  pub readonly turns: List<Turn> = [],
}
  // No tune is turned up twice, so it can't score twice that way.
  claim every i in 0..@phrases.size {
    every j in 0..i { @phrases[i].tune != @phrases[j].tune }
  }
  // No lack is listed twice.
  claim every i in 0..@lacks.size {
    every j in 0..i {
      @lacks[i].seat != @lacks[j].seat or @lacks[i].note != @lacks[j].note
    }
  }

// Tunes are turned up in the order of `book`, which the board doesn't keep, since it's face down.
pub fn Board.new(leader: Seat, book: [Tune]) -> Board {
  claim result.to_play == leader and result.lacks.is_empty() and result.turns.is_empty()
  claim every note: Note { times_sounded(result.phrases, note) == 0 }
  claim every phrase in result.phrases { phrase.status == :open }
  claim result.phrases.is_empty() == book.is_empty()
  claim result.has_no_stuck_phrase()

  var board = Board { to_play: leader }
  _ = board.turn_up(book)
  board
}

pub fn Board.face_up(self) -> List<Phrase> { @phrases.filter(phrase => phrase.is_face_up()) }

pub fn Board.phrase_of(self, tune: Tune) -> Phrase? {
  @phrases.first_where(phrase => phrase.tune == tune)
}

pub fn Board.has_shown_lack(self, seat: Seat, note: Note) -> Bool {
  @lacks.any(lack => lack.seat == seat and lack.note == note)
}

pub spec fn times_sounded(phrases: [Phrase], note: Note) -> Int {
  phrases.sum(phrase => phrase.tune.notes[..phrase.sounded].count(other => other == note))
}

pub fn Board.copies_played(self, note: Note) -> Int {
  claim result == times_sounded(@phrases, note)

  @phrases.sum(phrase => phrase.tune.notes[..phrase.sounded].count(other => other == note))
}

pub fn Board.cards_left(self, seat: Seat) -> Int {
  cards_per_hand - @turns.count(turn => turn.seat == seat and turn.played_on is not none)
}

// All six of the note have been played, or both players of its half have shown they lack it.
pub spec fn is_known_gone(phrases: [Phrase], lacks: [Lack], note: Note) -> Bool {
  times_sounded(phrases, note) == 6 or every seat: Seat {
    if seat.owns(note) {
      any lack in lacks { lack.seat == seat and lack.note == note }
    }
  }
}

// Says whether everyone can tell that no player holds this note.
pub fn Board.is_gone(self, note: Note) -> Bool {
  claim result == is_known_gone(@phrases, @lacks, note)

  @copies_played(note) == copies_per_note
    or Seat.all.all(seat => not seat.owns(note) or @has_shown_lack(seat, note))
}

pub spec fn Board.has_no_stuck_phrase(self) -> Bool {
  every phrase in @phrases {
    not (phrase.is_face_up() and is_known_gone(@phrases, @lacks, phrase.next_note()))
  }
}

pub spec fn Board.last_move(self) -> Move? {
  turn = try @turns.last()
  if turn.played_on is some(phrase) { Move.play(phrase.tune) } else { Move.pass }
}

pub fn Board.gone_out(self) -> Seat? { Seat.all.first_where(seat => @cards_left(seat) == 0) }

pub fn Board.is_over(self) -> Bool { @gone_out() is not none or @face_up().is_empty() }

pub spec fn phrase_points(phrases: [Phrase], pair: Pair) -> Int {
  phrases.sum(phrase => if phrase.status == :scored(pair) { phrase.tune.notes.size } else { 0 })
}

// The score, as a proof adds it up.
pub spec fn Board.points(self, pair: Pair) -> Int {
  phrase_points(@phrases, pair) + if @gone_out()?.pair == pair { 3 } else { 0 }
}

pub fn Board.score(self, pair: Pair) -> Int {
  claim result == @points(pair)

  bonus = if @gone_out() is some(seat) and seat.pair == pair { going_out_bonus } else { 0 }
  @phrases.sum(phrase => phrase.points_for(pair)) + bonus
}

// Says whether a move by the player whose turn it is shows that they lack this phrase's next note.
// They may pass only if they can't play, and may begin a tune only if they can't answer a call.
pub fn Board.shows_lack(self, move: Move, phrase: Phrase) -> Bool {
  match move {
    :pass => phrase.is_offered_to(@to_play)
    :play(tune) => phrase.calls(@to_play) and @phrase_of(tune)?.status == Status.open
  }
}

// Lists the phrases that the player whose turn it is would stumble on, by making this move.
pub fn Board.left_unanswered(self, move: Move) -> List<Phrase> {
  @phrases.filter(phrase => phrase.calls(@to_play) and move != :play(phrase.tune))
}

// The phrase that's played on gains one note, and no other gains any. One that has scored stays as
// it is, and one that scores now goes to the player's pair.
pub spec fn is_step(before: [Phrase], after: [Phrase], seat: Seat, move: Move) -> Bool {
  before.size <= after.size
    and (every i in before.size..after.size { after[i].sounded == 0 })
    and every i in 0..before.size {
      after[i].tune == before[i].tune
        and after[i].sounded
          == before[i].sounded + (if move == :play(before[i].tune) { 1 } else { 0 })
        and if before[i].status is :scored(_) {
          after[i] == before[i]
        } else {
          after[i].status != :scored(seat.rival().pair)
        }
    }
}

// A phrase goes to the pair that plays on it, and is dropped by a player who leaves its call
// unanswered. Nothing else changes who has it, except that it may fade.
pub spec fn changes_hands_fairly(before: Phrase, after: Phrase, seat: Seat, move: Move) -> Bool {
  after.status == :faded
    or if move == :play(before.tune) {
      after.status == :held(seat.pair) or after.status == :scored(seat.pair)
    } else if before.status == :held(seat.pair) and seat.owns(before.tune.notes[before.sounded]) {
      after.status == :dropped(seat.pair)
    } else {
      after.status == before.status
    }
}

pub spec fn is_sounded(board: Board, seat: Seat, move: Move, note: Note) -> Bool {
  seat == board.to_play and any phrase in board.phrases {
    move == :play(phrase.tune) and phrase.tune.notes.get(phrase.sounded) == note
  }
}

// A point for each note of the tune, if this move plays its last.
pub spec fn points_for_finishing(phrases: [Phrase], move: Move) -> Int {
  phrase = phrases.first_where(phrase => move == :play(phrase.tune)) else return 0
  if phrase.sounded + 1 == phrase.tune.notes.size { phrase.tune.notes.size } else { 0 }
}

// Makes a move that the rules allow, with any note that the player truly says no to. Only a holder
// of the player's hand can check those.
pub fn Board.apply(edit self, move: Move, book: [Tune], denied: Note? = none) {
  claim is_step(old @phrases, @phrases, old @to_play, move)

  // The turn passes on, and only a play takes a card off the player's count.
  claim @to_play == (old @to_play).next()
  claim every seat: Seat {
    (old self).cards_left(seat) - @cards_left(seat)
      == if seat == old @to_play and any phrase in old @phrases { move == :play(phrase.tune) } {
        1
      } else {
        0
      }
  }

  // A player goes out by playing their last card.
  spec goes_out = (old self).cards_left(old @to_play) == 1
    and any phrase in old @phrases { move == :play(phrase.tune) }
  claim (@turns.last()?.ending == Ending.goes_out) == goes_out

  // A phrase fades when its next note is gone, and only then, but never as a player goes out.
  claim goes_out or @has_no_stuck_phrase()
  claim every i, phrase in @phrases {
    if phrase.status == :faded and (old @phrases).get(i)?.status != Status.faded {
      not goes_out and is_known_gone(@phrases, @lacks, phrase.tune.notes[phrase.sounded])
    }
  }

  // The note that's played is counted, and no other is.
  claim every note: Note {
    times_sounded(@phrases, note) - times_sounded(old @phrases, note)
      == if is_sounded(old self, old @to_play, move, note) { 1 } else { 0 }
  } by {
    step_sounds_one_note(old self, @phrases, move, note)
  }

  claim every i, phrase in old @phrases {
    changes_hands_fairly(phrase, @phrases[i], old @to_play, move)
  }

  // A call that goes unanswered is offered to the rival, unless the phrase fades.
  claim every i, phrase in old @phrases {
    if phrase.calls(old @to_play) and move != :play(phrase.tune) {
      @phrases[i].status == :faded or @phrases[i].is_offered_to((old @to_play).rival())
    }
  }

  // The board records exactly the lacks that the move shows or the player tells, and forgets none.
  claim every lack in @lacks {
    (old @lacks).has(lack)
      or (lack.seat == old @to_play and lack.note == denied and not goes_out)
      or (lack.seat == old @to_play and any phrase in old @phrases {
        (old self).shows_lack(move, phrase) and phrase.next_note() == lack.note
      })
  }

  claim (old @lacks).is_prefix_of(@lacks)
  claim every lack in old @lacks { @lacks.has(lack) }
  claim every phrase in old @phrases {
    if (old self).shows_lack(move, phrase) { @has_shown_lack(old @to_play, phrase.next_note()) }
  }

  claim if denied is some(note) and not goes_out { @has_shown_lack(old @to_play, note) }

  // A pass that shows nothing new only drops the phrases that called the player.
  claim if move == :pass and @lacks.size == old @lacks.size and (old self).has_no_stuck_phrase() {
    is_idle_pass(old self, self)
  }

  seat = @to_play
  played_on = @phrases.first_where(phrase => move == :play(phrase.tune))
  stumbled_on = @left_unanswered(move)
  lacks = @record_lacks(move)
  @phrases = @phrases.map(phrase => phrase.after(seat, move))
  prove if move == :pass {
    every note: Note {
      times_sounded(@phrases, note) == times_sounded(old @phrases, note)
    }
  }

  if played_on is not none and @cards_left(seat) == 1 {
    // The player goes out. Their last card is played like any other, and may finish its tune, but
    // the round ends there. So a no adds nothing, no tune fades or is turned up, and the table
    // isn't told of any stumble or lack.
    @turns.push(Turn { seat, played_on, ending: :goes_out })
  } else {
    newly_denied = @record_denial(denied)
    faded = @fade_stuck_phrases()
    turned_up = @turn_up(book)
    ending: Ending? = if @phrases.any(phrase => phrase.is_face_up()) {
      none
    } else {
      :no_tunes_left
    }

    @turns.push(Turn {
      seat,
      played_on,
      stumbled_on,
      lacks,
      denied: newly_denied,
      faded,
      turned_up,
      ending,
    })
  }

  @to_play = seat.next()
}

// Returns the notes that the player hadn't already shown they lack.
fn Board.record_lacks(edit self, move: Move) -> List<Note> {
  claim every lack in @lacks {
    (old @lacks).has(lack)
      or (lack.seat == @to_play and any phrase in @phrases {
        (old self).shows_lack(move, phrase) and phrase.next_note() == lack.note
      })
  }

  claim (old @lacks).is_prefix_of(@lacks)
  claim every phrase in @phrases {
    if (old self).shows_lack(move, phrase) { @has_shown_lack(@to_play, phrase.next_note()) }
  }

  seat = @to_play
  notes: List<Note> = seat.half.notes.filter(note => {
    not @has_shown_lack(seat, note)
      and @phrases.any(phrase => @shows_lack(move, phrase) and phrase.next_note() == note)
  })

  @lacks.append(notes.map(note => Lack { seat, note, shown_by: :move(move) }))
  notes
}

// Returns the note, unless the player had already shown that they lack it.
fn Board.record_denial(edit self, denied: Note?) -> Note? {
  note = try denied
  if @has_shown_lack(@to_play, note) { return none }
  @lacks.push(Lack { seat: @to_play, note, shown_by: :saying_so })
  note
}

fn Board.is_stuck(self, phrase: Phrase) -> Bool {
  phrase.is_face_up() and @is_gone(phrase.next_note())
}

fn Board.fade_stuck_phrases(edit self) -> List<Phrase> {
  claim @phrases.size == old @phrases.size
  claim every i, phrase in old @phrases {
    if phrase.is_face_up() and is_known_gone(old @phrases, @lacks, phrase.next_note()) {
      @phrases[i].status == :faded
        and @phrases[i].tune == phrase.tune
        and @phrases[i].sounded == phrase.sounded
    } else {
      @phrases[i] == phrase
    }
  }

  claim every note: Note {
    times_sounded(@phrases, note) == times_sounded(old @phrases, note)
  }

  stuck = @phrases.filter(phrase => @is_stuck(phrase))
  for edit phrase in @phrases {
    if stuck.has(phrase) { phrase.fade() }
  }

  stuck
}

// Fills the table from the book, skipping tunes that nobody could begin. It keeps as many tunes
// that open in one half as in the other, or two players could be left with nothing to begin.
fn Board.turn_up(edit self, book: [Tune]) -> List<Tune> {
  claim (old @phrases).is_prefix_of(@phrases)
  claim every i in (old @phrases.size)..@phrases.size {
    @phrases[i].sounded == 0 and @phrases[i].status == :open
  }

  claim every note: Note {
    times_sounded(@phrases, note) == times_sounded(old @phrases, note)
  }

  claim if (old @phrases).is_empty() and @lacks.is_empty() {
    @phrases.is_empty() == book.is_empty()
  }

  claim every i in (old @phrases.size)..@phrases.size {
    not is_known_gone(@phrases, @lacks, @phrases[i].tune.notes[0])
  }

  var turned_up = List<Tune>()
  for tune in book {
    alike = @face_up().count(phrase => phrase.tune.opening_half() == tune.opening_half())
    if alike < face_up_per_half and @phrase_of(tune) is none and not @is_gone(tune.notes[0]) {
      @phrases.push(Phrase.new(tune))
      turned_up.push(tune)
    }
  }

  turned_up
}
