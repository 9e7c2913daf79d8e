// The points that each pair may still count on, as one player sees it. Only claims use these, and
// they call none of the code that works out the ratings that they limit.
import ./phrase { Move, Phrase }
import ./scale { Note, Seat }
import ./tunes { Tune }
import ./view { View }

// Says whether a player with this many cards would still hold one, until the last of these notes.
spec fn stays_in(seat: Seat, cards: Int, notes: [Note]) -> Bool {
  every at in 0..notes.size { notes[..at].count(note => seat.owns(note)) < cards }
}

// Says whether the player's pair may count on these notes, if the player has this many cards.
pub spec fn is_open_to_us(view: View, cards: Int, notes: [Note]) -> Bool {
  partner = view.seat().partner()
  stays_in(view.seat(), cards, notes)
    and stays_in(partner, view.board.cards_left(partner), notes)
    and every note in notes { not view.board.has_shown_lack(partner, note) }
}

pub spec fn is_open_to_rivals(view: View, notes: [Note]) -> Bool {
  every seat: Seat {
    seat.pair == view.seat().pair or stays_in(seat, view.board.cards_left(seat), notes)
  }
}

// The points that each pair may count on. Ours is the player's pair.
pub spec data Prospects { ours: Int, theirs: Int }

// The prospects from one tune, once this many of its notes have sounded.
pub spec fn from_tune(view: View, cards: Int, tune: Tune, sounded: Int) -> Prospects {
  claim 0 <= result.ours <= 6 and 0 <= result.theirs <= 6

  rest = tune.notes[sounded.clamp(0, tune.notes.size)..]
  Prospects {
    ours: if is_open_to_us(view, cards, rest) { tune.notes.size } else { 0 },
    theirs: if is_open_to_rivals(view, rest) { tune.notes.size } else { 0 },
  }
}

pub spec fn from_phrase(view: View, cards: Int, phrase: Phrase, move: Move) -> Prospects {
  from_tune(
    view,
    cards,
    phrase.tune,
    phrase.sounded + if move == :play(phrase.tune) { 1 } else { 0 },
  )
}

// The prospects from all of these phrases, after a move that leaves the player this many cards.
pub spec fn from_table(view: View, cards: Int, phrases: [Phrase], move: Move) -> Prospects {
  Prospects {
    ours: phrases.sum(phrase => from_phrase(view, cards, phrase, move).ours),
    theirs: phrases.sum(phrase => from_phrase(view, cards, phrase, move).theirs),
  }
}

// A lead over the rivals credits neither pair with more than its prospects, apart from rounding.
// No prospects come to more than 24 tunes of six notes.
pub spec fn Prospects.cover(self, lead: F64, rounding: F64) -> Bool {
  0 <= @ours <= 144
    and 0 <= @theirs <= 144
    and lead <= F64(@ours) + rounding
    and -lead <= F64(@theirs) + rounding
}

// A rating is what the table is worth after a play, less what it would be worth after a pass. Both
// of those are covered by the prospects from all the face-up tunes.
pub spec fn cover_rating(view: View, tune: Tune, gain: F64) -> Bool {
  played = from_table(view, view.hand.size - 1, view.board.face_up(), :play(tune))
  passed = from_table(view, view.hand.size, view.board.face_up(), :pass)
  any worth: (F64, F64) {
    played.cover(worth.0, 1e-6) and passed.cover(worth.1, 1e-6) and gain == worth.0 - worth.1
  }
}
