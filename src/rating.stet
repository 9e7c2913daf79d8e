// Rates a play by the points that it should gain over the rivals, on all the face-up tunes.
part proofs/rating

import ./counting { could_hold }
import ./outlook { Planner }
import ./phrase { Move, Phrase }
import ./prospects { Prospects }
import ./scale { Note }
import ./view { View }

// Each note still to come may be lost to another phrase or to the end of the round.
const discount_per_note = 0.85

// A pair that could finish the other pair's phrase only sometimes gets the chance.
const takeover_share = 0.5

// Estimates the points that a phrase will bring the player's pair, less those for the rivals.
pub fn worth(planner: Planner, hand: [Note], phrase: Phrase) -> F64 {
  spec limit = prospects.from_tune(planner.view, hand.size, phrase.tune, phrase.sounded)
  claim limit.ours > 0 or result <= 0.0
  claim limit.theirs > 0 or result >= 0.0
  claim limit.cover(result, 1e-9)

  seat = planner.view.seat()
  we_try_first = match phrase.status {
    :open | :faded => return 0.0
    :scored(pair) | :held(pair) => pair == seat.pair
    // This is only an estimate. It takes the partner to come before the rival who dropped it,
    // though in the order of play only you and Inti do.
    :dropped(pair) => pair != seat.pair and phrase.is_offered_to(seat.partner())
  }

  notes = phrase.remaining()
  expected_lead(
    phrase,
    planner.outlook(hand, notes).chance(),
    planner.rivals_chance(notes),
    we_try_first,
  )
}

// Weighs a phrase's points by each pair's chance of playing the rest of it.
fn expected_lead(phrase: Phrase, ours: F64, theirs: F64, we_try_first: Bool) -> F64 {
  proved require 0.0 <= ours <= 1.0 and 0.0 <= theirs <= 1.0
  claim result <= F64(phrase.tune.notes.size) + 1e-9
    and -result <= F64(phrase.tune.notes.size) + 1e-9
  claim if ours == 0.0 { result <= 0.0 }
  claim if theirs == 0.0 { result >= 0.0 }

  lead = if we_try_first {
    ours - (1.0 - ours) * theirs * takeover_share
  } else {
    (1.0 - theirs) * ours * takeover_share - theirs
  }

  lead * F64(phrase.tune.points()) * discount_per_note.powi(phrase.tune.notes.size - phrase.sounded)
}

// Says whether the phrase calls the partner, for a note that they could hold.
fn partner_may_answer(planner: Planner, phrase: Phrase) -> Bool {
  partner = planner.view.seat().partner()
  phrase.calls(partner) and could_hold(planner.view.board, partner, phrase.next_note())
}

// The partner answers at most one call, of those that they may. The rest are valued as dropped.
fn worth_after(planner: Planner, hand: [Note], move: Move) -> F64 {
  claim prospects.from_table(planner.view, hand.size, planner.view.board.face_up(), move)
    .cover(result, 1e-6)

  seat = planner.view.seat()
  var total = 0.0, best_answer = 0.0
  phrases = planner.view.board.face_up()
  proof table_has_at_most_every_tune(planner.view)
  for at, before in phrases {
    spec limit = prospects.from_table(planner.view, hand.size, phrases[..at], move)

    invariant covers_tally(limit, total, best_answer, at)

    phrase = before.after(seat, move)
    unanswered = worth(planner, hand, phrase.after(seat.partner(), :pass))
    answered = if partner_may_answer(planner, phrase) {
      worth(planner, hand, phrase)
    } else {
      unanswered
    }

    spec added = prospects.from_phrase(planner.view, hand.size, before, move)
    spec next = prospects.from_table(planner.view, hand.size, phrases[..at + 1], move)
    prove next.ours == limit.ours + added.ours and next.theirs == limit.theirs + added.theirs
    proof tally_stays_covered(limit, total, best_answer, at, added, unanswered, answered)
    total += unanswered
    best_answer = max(best_answer, answered - unanswered)
  }

  total + best_answer
}

// Rates a play on this phrase, which leaves the player with `hand`.
pub fn rate(planner: Planner, hand: [Note], phrase: Phrase) -> F64 {
  claim if 0 < hand.size == planner.view.hand.size - 1 {
    prospects.cover_rating(planner.view, phrase.tune, result)
  }

  seat = planner.view.seat()
  move = Move.play(phrase.tune)

  // Going out ends the round, so only this card can still score. Any play would earn the bonus.
  if hand.is_empty() { return F64(phrase.after(seat, move).points_for(seat.pair)) }
  worth_after(planner, hand, move) - worth_after(planner, planner.view.hand, :pass)
}
