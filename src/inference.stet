// Works out what another player probably holds, from one player's view.
import ./board { Board, times_sounded }
import ./counting { copies_open_to, could_hold, is_ruled_out }
import ./phrase { Phrase }
import ./scale { Note, Seat }
import ./view { View }

// The odds in favor of a hand that holds a hinted note. They were measured in games between
// computer players, and are modest because many choices are forced.
const hint_odds = (5, 4)

// One hand that the player could hold, and how likely it is beside the others.
data Candidate { hand: List<Note>, weight: Int }

pub type Guess { candidates: List<Candidate> }
  claim every candidate in @candidates { candidate.weight >= 0 }

// A player who begins a tune probably holds its later notes from their own half. Such a hint lasts
// while their pair holds the phrase and the note is still to come.
pub fn hinted_notes(board: Board, seat: Seat) -> List<Note> {
  // For all that the table has seen, the player could still hold each of them.
  claim every note in result {
    seat.owns(note)
      and not board.has_shown_lack(seat, note)
      and times_sounded(board.phrases, note) < 6
      and not is_ruled_out(board, seat, note)
  }

  chosen = board.phrases.filter(phrase => {
    phrase.status == :held(seat.pair)
      and board.turns.any(turn => turn.seat == seat and turn.played_on == Phrase.new(phrase.tune))
  })

  seat.half.notes.filter(note => {
    chosen.any(phrase => phrase.remaining().has(note)) and could_hold(board, seat, note)
  })
}

// Counts the ways to pick `count` cards out of `total`.
fn combinations(total: Int, count: Int) -> Int {
  claim result >= 0

  if count > total { return 0 }
  var ways = 1
  for picked in 0..count { ways = ways * (total - picked) / (picked + 1) }
  ways
}

fn copies_in(notes: [Note], note: Note) -> Int { notes.count(other => other == note) }

// Lists every hand that the player could hold, weighted by the ways to draw it from unseen cards.
fn possible_hands(view: View, seat: Seat) -> List<Candidate> {
  claim every candidate in result { candidate.weight >= 0 }

  size = view.board.cards_left(seat)
  var candidates: List<Candidate> = [Candidate { hand: [], weight: 1 }]
  for note in seat.half.notes {
    available = copies_open_to(view.board, seat, note, view.hand)
    candidates = candidates.flat_map(partial => {
      List.filled_by(min(available, size - partial.hand.size) + 1, copies => Candidate {
        hand: partial.hand + List.filled(copies, note),
        weight: partial.weight * combinations(available, copies),
      })
    })
  }

  candidates.filter(candidate => candidate.hand.size == size)
}

pub fn Guess.new(view: View, seat: Seat) -> Guess {
  if seat == view.seat() {
    return Guess { candidates: [Candidate { hand: view.hand, weight: 1 }] }
  }

  var candidates = possible_hands(view, seat)
  for note in hinted_notes(view.board, seat) {
    for edit candidate in candidates {
      candidate.weight *= if candidate.hand.has(note) { hint_odds.0 } else { hint_odds.1 }
    }
  }

  // The other holder of this half needs a hand too, so what they lack is likelier to be here.
  rival = seat.rival()
  if rival != view.seat() {
    rival_size = view.board.cards_left(rival)
    available = rival.half.notes.sum(note => copies_open_to(view.board, rival, note, view.hand))
    excluded = rival.half.notes.filter(note => view.board.has_shown_lack(rival, note))
    for edit candidate in candidates {
      taken = candidate.hand.count(note => not excluded.has(note))
      candidate.weight *= combinations(available - taken, rival_size)
    }
  }

  Guess { candidates }
}

// Returns the chance that the player holds all of these notes, with a card for each repeat.
pub fn Guess.chance_of(self, notes: [Note]) -> F64 {
  claim 0.0 <= result <= 1.0

  total = @candidates.sum(candidate => candidate.weight)
  if total == 0 { panic("the player's real hand is always a candidate") }
  matching = @candidates.sum(candidate => {
    if missing_from(candidate.hand, notes) is none { candidate.weight } else { 0 }
  })

  F64(matching) / F64(total)
}

// Returns the first of these notes that the hand has too few of.
pub fn missing_from(hand: [Note], notes: [Note]) -> Note? {
  notes.first_where(note => copies_in(hand, note) < copies_in(notes, note))
}
