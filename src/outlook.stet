// Judges each pair's chance of playing the rest of a tune, from one player's view.
import ./inference { Guess, missing_from }
import ./prospects { is_open_to_rivals, is_open_to_us }
import ./scale { Note, Seat }
import ./view { View }

pub type Chance = F64 where it > 0.0

// Whether the player's pair could finish a phrase.
pub type Outlook =
  | finishes                       // This card is its last note.
  | in_hand                        // The player holds all the rest.
  | counts_on(List<Note>, Chance)  // It needs these from the partner, who has this chance of them.
  | partner_lacks(Note)            // The partner has shown they lack a note that it needs.
  | partner_is_short               // Too few cards are left for the partner to hold what it needs.
  | player_lacks(Note)
  | goes_out_first(Seat)  // This one of the pair would end the round before its last note.

pub fn Outlook.chance(self) -> F64 {
  claim if self is :partner_lacks(_) { result == 0.0 }

  match self {
    :finishes | :in_hand => 1.0
    :counts_on(_, chance) => chance
    :partner_lacks(_) | :partner_is_short | :player_lacks(_) | :goes_out_first(_) => 0.0
  }
}

pub fn Outlook.is_dead_end(self) -> Bool {
  claim result == (@chance() == 0.0)

  match self {
    :finishes | :in_hand | :counts_on(_, _) => false
    :partner_lacks(_) | :partner_is_short | :player_lacks(_) | :goes_out_first(_) => true
  }
}

// What the player sees, and what they guess about the other three hands.
pub type Planner { pub readonly view: View, partner: Guess, rivals: List<(Seat, Guess)> }
  claim @rivals.size == 2
    and @rivals[0].0 == @view.seat().rival()
    and @rivals[1].0 == @view.seat().rival().partner()

pub fn Planner.new(view: View) -> Planner {
  claim identical(result.view, view)

  seat = view.seat()
  Planner {
    view,
    partner: Guess.new(view, seat.partner()),
    rivals: [seat.rival(), seat.partner().rival()].map(rival => (rival, Guess.new(view, rival))),
  }
}

fn share_of(seat: Seat, notes: [Note]) -> List<Note> { notes.filter(note => seat.owns(note)) }

// Says whether a player with this many cards would have played them all before the last of `notes`.
fn would_go_out_first(seat: Seat, cards: Int, notes: [Note]) -> Bool {
  claim if not result {
    every at in 0..notes.size { notes[..at].count(note => seat.owns(note)) < cards }
  }

  not notes.is_empty() and notes[..notes.size - 1].count(note => seat.owns(note)) >= cards
}

// Judges whether the pair could play all of `notes`, if the player were left with `hand`.
pub fn Planner.outlook(self, hand: [Note], notes: [Note]) -> Outlook {
  claim 0.0 <= result.chance() <= 1.0
  claim is_open_to_us(@view, hand.size, notes) or result.chance() == 0.0

  if notes.is_empty() { return :finishes }
  seat = @view.seat()
  partner = seat.partner()
  if notes.first_where(note => @view.board.has_shown_lack(partner, note)) is some(note) {
    return :partner_lacks(note)
  }

  if missing_from(hand, share_of(seat, notes)) is some(note) { return :player_lacks(note) }
  needed = share_of(partner, notes)
  chance = @partner.chance_of(needed)
  if chance == 0.0 { return :partner_is_short }
  if would_go_out_first(seat, hand.size, notes) { return :goes_out_first(seat) }
  if would_go_out_first(partner, @view.board.cards_left(partner), notes) {
    return :goes_out_first(partner)
  }

  if needed.is_empty() { :in_hand } else { :counts_on(needed, chance) }
}

// Returns the chance that the rivals could play all of `notes`.
pub fn Planner.rivals_chance(self, notes: [Note]) -> F64 {
  claim 0.0 <= result <= 1.0
  claim is_open_to_rivals(@view, notes) or result == 0.0

  var chance = 1.0
  for (rival, guess) in @rivals {
    if would_go_out_first(rival, @view.board.cards_left(rival), notes) { return 0.0 }
    chance *= guess.chance_of(share_of(rival, notes))
  }

  chance
}
