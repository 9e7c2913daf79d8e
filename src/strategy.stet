// Chooses a move from one player's view. The reasons are kept in the Decision, so that the review
// tells what was really weighed.
import ./inference { Guess, missing_from }
import ./phrase { Move, Phrase }
import ./scale { Note, Seat }
import ./view { View }

// Each note still to come may be lost to another phrase or to the end of the round.
const discount_per_note = 0.85

// A pair that could finish the other pair's phrase only sometimes gets the chance.
const takeover_share = 0.5

// Whether the player's pair could finish a phrase.
pub type Outlook =
  | finishes                    // This card is its last note.
  | in_hand                     // The player holds all the rest.
  | counts_on(List<Note>, F64)  // It needs these from the partner, who has this chance of them.
  | partner_lacks(Note)         // The partner has shown they lack a note that it needs.
  | partner_is_short            // Too few cards are left for the partner to hold what it needs.
  | player_lacks(Note)

pub fn Outlook.chance(self) -> F64 {
  match self {
    :finishes | :in_hand => 1.0
    :counts_on(_, chance) => chance
    :partner_lacks(_) | :partner_is_short | :player_lacks(_) => 0.0
  }
}

// One legal play, and what the player expects of it.
pub data Plan {
  phrase: Phrase,  // as it stands before the play
  outlook: Outlook,
  strands_partner: Bool,  // The very next note is one that the partner has shown they lack.
  gain: F64,              // the estimated points that it gains over the rivals, beside not playing
}

// The plans are ranked, and the first is the one to play. With no plans, the player passes.
pub data Decision { view: View, plans: List<Plan> }

pub fn Decision.move(self) -> Move {
  if @plans.first() is some(plan) { :play(plan.phrase.tune) } else { :pass }
}

// What the player sees, and what they guess about the other three hands.
type Planner { view: View, partner: Guess, rivals: List<(Seat, Guess)> }

fn Planner.new(view: View) -> Planner {
  seat = view.seat()
  Planner {
    view,
    partner: Guess.new(view, seat.partner()),
    rivals: [seat.rival(), seat.partner().rival()].map(rival => (rival, Guess.new(view, rival))),
  }
}

fn share_of(seat: Seat, notes: [Note]) -> List<Note> { notes.filter(note => seat.owns(note)) }

// Judges whether the pair could play all of `notes`, if the player were left with `hand`.
fn Planner.outlook(self, hand: [Note], notes: [Note]) -> Outlook {
  if notes.is_empty() { return :finishes }
  seat = @view.seat()
  needed = share_of(seat.partner(), notes)
  if needed.first_where(note => @view.board.has_shown_lack(seat.partner(), note)) is some(note) {
    return :partner_lacks(note)
  }

  if missing_from(hand, share_of(seat, notes)) is some(note) { return :player_lacks(note) }
  if needed.is_empty() { return :in_hand }
  chance = @partner.chance_of(needed)
  if chance == 0.0 { :partner_is_short } else { :counts_on(needed, chance) }
}

// Estimates the points that a phrase will bring the player's pair, less those for the rivals.
fn Planner.worth(self, hand: [Note], phrase: Phrase) -> F64 {
  seat = @view.seat()
  we_try_first = match phrase.status {
    :open | :faded => return 0.0
    :scored(pair) | :held(pair) => pair == seat.pair
    // Of the two who could pick it up, the partner comes before the rival who dropped it.
    :dropped(pair) => pair != seat.pair and phrase.is_offered_to(seat.partner())
  }

  notes = phrase.remaining()
  ours = @outlook(hand, notes).chance()
  var theirs = 1.0
  for (rival, guess) in @rivals { theirs *= guess.chance_of(share_of(rival, notes)) }
  lead = if we_try_first {
    ours - (1.0 - ours) * theirs * takeover_share
  } else {
    (1.0 - theirs) * ours * takeover_share - theirs
  }

  lead * F64(phrase.tune.points()) * discount_per_note.powi(notes.size)
}

fn Planner.worth_after(self, hand: [Note], move: Move) -> F64 {
  var total = 0.0
  for phrase in @view.board.face_up() { total += @worth(hand, phrase.after(@view.seat(), move)) }
  total
}

fn Planner.plan(self, phrase: Phrase) -> Plan {
  var hand = copy @view.hand
  _ = hand.remove(hand.find(phrase.next_note()) else panic("a legal play's note is in hand"))
  rest = phrase.remaining()[1..]
  partner = @view.seat().partner()
  Plan {
    phrase,
    outlook: @outlook(hand, rest),
    strands_partner: rest.first() is some(next) and @view.board.has_shown_lack(partner, next),
    gain: @worth_after(hand, :play(phrase.tune)) - @worth_after(@view.hand, :pass),
  }
}

pub fn decide(view: View) -> Decision {
  planner = Planner.new(view)
  plans = view.playable().map(phrase => planner.plan(phrase)).sorted_by(plan => -plan.gain)
  safe = plans.filter(plan => not plan.strands_partner)
  Decision { view, plans: safe + plans.filter(plan => plan.strands_partner) }
}
