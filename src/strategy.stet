// Chooses a move from one player's view. The reasons are kept in the Decision, so that the review
// tells what was really weighed.
part proofs/strategy

import ./counting { could_hold, is_ruled_out }
import ./inference { Guess, missing_from }
import ./phrase { Move, Phrase }
import ./prospects { Prospects, is_open_to_rivals, is_open_to_us }
import ./scale { Note, Seat }
import ./view { View }

// Each note still to come may be lost to another phrase or to the end of the round.
const discount_per_note = 0.85

// A pair that could finish the other pair's phrase only sometimes gets the chance.
const takeover_share = 0.5

// Sums that are equal on paper can round differently, so ratings that are closer than this tie.
const tie_margin = 1e-9

pub type Chance = F64 where it > 0.0

// Whether the player's pair could finish a phrase.
pub type Outlook =
  | finishes                       // This card is its last note.
  | in_hand                        // The player holds all the rest.
  | counts_on(List<Note>, Chance)  // It needs these from the partner, who has this chance of them.
  | partner_lacks(Note)            // The partner has shown they lack a note that it needs.
  | partner_is_short               // Too few cards are left for the partner to hold what it needs.
  | player_lacks(Note)
  | goes_out_first(Seat)  // This one of the pair would end the round before its last note.

pub fn Outlook.is_dead_end(self) -> Bool {
  claim result == (@chance() == 0.0)

  match self {
    :finishes | :in_hand | :counts_on(_, _) => false
    :partner_lacks(_) | :partner_is_short | :player_lacks(_) | :goes_out_first(_) => true
  }
}

pub fn Outlook.chance(self) -> F64 {
  claim if self is :partner_lacks(_) { result == 0.0 }

  match self {
    :finishes | :in_hand => 1.0
    :counts_on(_, chance) => chance
    :partner_lacks(_) | :partner_is_short | :player_lacks(_) | :goes_out_first(_) => 0.0
  }
}

// One legal play, and what the player expects of it.
pub data Plan {
  phrase: Phrase,  // as it stands before the play
  outlook: Outlook,
  strands_partner: Bool,  // The very next note is one that the partner has shown they lack.
  gain: F64,              // the estimated points that it gains over the rivals, beside not playing
}

// The plans are ranked, and the first is the one to play. With no plans, the player passes.
pub data Decision { view: View, plans: List<Plan> }

pub fn Decision.move(self) -> Move {
  if @plans.first() is some(plan) { :play(plan.phrase.tune) } else { :pass }
}

// What the player sees, and what they guess about the other three hands.
type Planner { view: View, partner: Guess, rivals: List<(Seat, Guess)> }
  claim @rivals.size == 2
    and @rivals[0].0 == @view.seat().rival()
    and @rivals[1].0 == @view.seat().rival().partner()

fn Planner.new(view: View) -> Planner {
  claim identical(result.view, view)

  seat = view.seat()
  Planner {
    view,
    partner: Guess.new(view, seat.partner()),
    rivals: [seat.rival(), seat.partner().rival()].map(rival => (rival, Guess.new(view, rival))),
  }
}

fn share_of(seat: Seat, notes: [Note]) -> List<Note> { notes.filter(note => seat.owns(note)) }

// Says whether a player with this many cards would have played them all before the last of `notes`.
fn would_go_out_first(seat: Seat, cards: Int, notes: [Note]) -> Bool {
  claim if not result {
    every at in 0..notes.size { notes[..at].count(note => seat.owns(note)) < cards }
  }

  not notes.is_empty() and notes[..notes.size - 1].count(note => seat.owns(note)) >= cards
}

// Judges whether the pair could play all of `notes`, if the player were left with `hand`.
fn Planner.outlook(self, hand: [Note], notes: [Note]) -> Outlook {
  claim 0.0 <= result.chance() <= 1.0
  claim is_open_to_us(@view, hand.size, notes) or result.chance() == 0.0

  if notes.is_empty() { return :finishes }
  seat = @view.seat()
  partner = seat.partner()
  if notes.first_where(note => @view.board.has_shown_lack(partner, note)) is some(note) {
    return :partner_lacks(note)
  }

  if missing_from(hand, share_of(seat, notes)) is some(note) { return :player_lacks(note) }
  needed = share_of(partner, notes)
  chance = @partner.chance_of(needed)
  if chance == 0.0 { return :partner_is_short }
  if would_go_out_first(seat, hand.size, notes) { return :goes_out_first(seat) }
  if would_go_out_first(partner, @view.board.cards_left(partner), notes) {
    return :goes_out_first(partner)
  }

  if needed.is_empty() { :in_hand } else { :counts_on(needed, chance) }
}

// Returns the chance that the rivals could play all of `notes`.
fn Planner.rivals_chance(self, notes: [Note]) -> F64 {
  claim 0.0 <= result <= 1.0
  claim is_open_to_rivals(@view, notes) or result == 0.0

  var chance = 1.0
  for (rival, guess) in @rivals {
    if would_go_out_first(rival, @view.board.cards_left(rival), notes) { return 0.0 }
    chance *= guess.chance_of(share_of(rival, notes))
  }

  chance
}

// Estimates the points that a phrase will bring the player's pair, less those for the rivals.
fn Planner.worth(self, hand: [Note], phrase: Phrase) -> F64 {
  spec limit = prospects.from_tune(@view, hand.size, phrase.tune, phrase.sounded)
  claim limit.ours > 0 or result <= 0.0
  claim limit.theirs > 0 or result >= 0.0
  claim limit.cover(result, 1e-9)

  seat = @view.seat()
  we_try_first = match phrase.status {
    :open | :faded => return 0.0
    :scored(pair) | :held(pair) => pair == seat.pair
    // This is only an estimate. It takes the partner to come before the rival who dropped it,
    // though in the order of play only you and Inti do.
    :dropped(pair) => pair != seat.pair and phrase.is_offered_to(seat.partner())
  }

  notes = phrase.remaining()
  expected_lead(phrase, @outlook(hand, notes).chance(), @rivals_chance(notes), we_try_first)
}

// Weighs a phrase's points by each pair's chance of playing the rest of it.
fn expected_lead(phrase: Phrase, ours: F64, theirs: F64, we_try_first: Bool) -> F64 {
  proved require 0.0 <= ours <= 1.0 and 0.0 <= theirs <= 1.0
  claim result <= F64(phrase.tune.notes.size) + 1e-9
    and -result <= F64(phrase.tune.notes.size) + 1e-9
  claim if ours == 0.0 { result <= 0.0 }
  claim if theirs == 0.0 { result >= 0.0 }

  lead = if we_try_first {
    ours - (1.0 - ours) * theirs * takeover_share
  } else {
    (1.0 - theirs) * ours * takeover_share - theirs
  }

  lead * F64(phrase.tune.points()) * discount_per_note.powi(phrase.tune.notes.size - phrase.sounded)
}

// Says whether the phrase calls the partner, for a note that they could hold.
fn Planner.partner_may_answer(self, phrase: Phrase) -> Bool {
  partner = @view.seat().partner()
  phrase.calls(partner) and could_hold(@view.board, partner, phrase.next_note())
}

// The partner answers at most one call, of those that they may. The rest are valued as dropped.
fn Planner.worth_after(self, hand: [Note], move: Move) -> F64 {
  claim prospects.from_table(@view, hand.size, @view.board.face_up(), move).cover(result, 1e-6)

  seat = @view.seat()
  var total = 0.0, best_answer = 0.0
  phrases = @view.board.face_up()
  proof table_has_at_most_every_tune(@view)
  for at, before in phrases {
    spec limit = prospects.from_table(@view, hand.size, phrases[..at], move)

    invariant covers_tally(limit, total, best_answer, at)

    phrase = before.after(seat, move)
    unanswered = @worth(hand, phrase.after(seat.partner(), :pass))
    answered = if @partner_may_answer(phrase) { @worth(hand, phrase) } else { unanswered }
    spec added = prospects.from_phrase(@view, hand.size, before, move)
    spec next = prospects.from_table(@view, hand.size, phrases[..at + 1], move)
    prove next.ours == limit.ours + added.ours and next.theirs == limit.theirs + added.theirs
    proof tally_stays_covered(limit, total, best_answer, at, added, unanswered, answered)
    total += unanswered
    best_answer = max(best_answer, answered - unanswered)
  }

  total + best_answer
}

// Rates a play on this phrase, which leaves the player with `hand`.
fn Planner.gain(self, hand: [Note], phrase: Phrase) -> F64 {
  claim if 0 < hand.size == @view.hand.size - 1 {
    prospects.cover_rating(@view, phrase.tune, result)
  }

  seat = @view.seat()
  move = Move.play(phrase.tune)

  // Going out ends the round, so only this card can still score. Any play would earn the bonus.
  if hand.is_empty() { return F64(phrase.after(seat, move).points_for(seat.pair)) }
  @worth_after(hand, move) - @worth_after(@view.hand, :pass)
}

// Says whether the player's partner has shown that they lack the note at this place in the tune.
pub spec fn partner_showed_lack(view: View, phrase: Phrase, at: Int) -> Bool {
  phrase.tune.notes.get(at) is some(note) and view.board.has_shown_lack(view.seat().partner(), note)
}

// The plan counts on no note that the partner has shown they lack, and if its tune needs one later,
// it knows that the pair can't finish.
spec fn respects_shown_lacks(view: View, plan: Plan) -> Bool {
  (if plan.outlook is :counts_on(notes, _) {
    every note in notes { not view.board.has_shown_lack(view.seat().partner(), note) }
  })
    and every at in plan.phrase.sounded + 1..plan.phrase.tune.notes.size {
      if partner_showed_lack(view, plan.phrase, at) { plan.outlook is :partner_lacks(_) }
    }
}

// Says whether both of the player's pair would still hold a card, once they had played these notes.
spec fn are_both_still_in(view: View, notes: [Note]) -> Bool {
  partner = view.seat().partner()
  notes.count(note => view.seat().owns(note)) < view.hand.size
    and notes.count(note => partner.owns(note)) < view.board.cards_left(partner)
}

// If the plan gives its tune any chance, each later note comes before either of the pair goes out.
spec fn respects_going_out(view: View, plan: Plan) -> Bool {
  plan.outlook.chance() == 0.0 or every at in plan.phrase.sounded + 1..plan.phrase.tune.notes.size {
    are_both_still_in(view, plan.phrase.tune.notes[plan.phrase.sounded..at])
  }
}

spec fn are_all_dead_ends(plans: [Plan]) -> Bool {
  every plan in plans { plan.outlook.chance() == 0.0 }
}

// The points that one more note would score on this phrase.
spec fn points_at_stake(phrase: Phrase) -> Int {
  if phrase.sounded + 1 == phrase.tune.notes.size { phrase.tune.notes.size } else { 0 }
}

fn Planner.plan(self, phrase: Phrase) -> Plan {
  require phrase.is_offered_to(@view.seat())
  claim result.phrase == phrase
  claim respects_shown_lacks(@view, result)
  claim respects_going_out(@view, result)
  claim if @view.hand.size > 1 { prospects.cover_rating(@view, phrase.tune, result.gain) }
  claim result.strands_partner == partner_showed_lack(@view, phrase, phrase.sounded + 1)
  claim if @view.hand.size == 1 { result.gain == F64(points_at_stake(phrase)) }

  var hand = copy @view.hand
  _ = hand.remove(hand.find(phrase.next_note()) else panic("a legal play's note is in hand"))
  rest = phrase.remaining()[1..]
  partner = @view.seat().partner()

  // The notes before any later one are this card and a first part of the rest.
  prove every at in phrase.sounded + 1..phrase.tune.notes.size {
    phrase.tune.notes[phrase.sounded..at] == [phrase.next_note()] + rest[..at - phrase.sounded - 1]
  }

  Plan {
    phrase,
    outlook: @outlook(hand, rest),
    strands_partner: rest.first() is some(next) and @view.board.has_shown_lack(partner, next),
    gain: @gain(hand, phrase),
  }
}

spec fn are_close(a: F64, b: F64) -> Bool { identical(a, b) or (a - b < 1e-9 and b - a < 1e-9) }

spec fn is_same_but_for_rounding(plan: Plan, other: Plan) -> Bool {
  plan.phrase == other.phrase
    and identical(plan.outlook, other.outlook)
    and plan.strands_partner == other.strands_partner
    and are_close(plan.gain, other.gain)
}

// The plan's gain is one that the prospects cover, or ties with one.
spec fn is_rated_within_prospects(view: View, plan: Plan) -> Bool {
  any gain: F64 {
    prospects.cover_rating(view, plan.phrase.tune, gain) and are_close(plan.gain, gain)
  }
}

spec fn splits_no_tie(plans: [Plan]) -> Bool {
  every plan in plans {
    every other in plans { not 0.0 < plan.gain - other.gain < 1e-9 }
  }
}

pub fn is_tie(a: F64, b: F64) -> Bool { a - b < tie_margin and b - a < tie_margin }

// Gives each plan the gain of an earlier one that it ties with, so gains can be compared exactly.
fn with_ties_leveled(plans: [Plan]) -> List<Plan> {
  claim result.size == plans.size
  claim every at, plan in result { is_same_but_for_rounding(plan, plans[at]) }
  claim every plan in result {
    any other in plans { identical(plan.gain, other.gain) }
  }

  claim splits_no_tie(result)

  var leveled = List<Plan>()
  for done, plan in plans {
    invariant leveled.size == done and splits_no_tie(leveled)
    invariant every at in 0..done { is_same_but_for_rounding(leveled[at], plans[at]) }
    invariant every earlier in leveled {
      any other in plans { identical(earlier.gain, other.gain) }
    }

    tied: read Plan? = leveled.first_where(other => is_tie(plan.gain, other.gain))
    gain = tied?.gain else plan.gain
    leveled.push(Plan { ..plan, gain })
  }

  leveled
}

// Puts the plans in order of gain. One that strands the partner comes last while some plan isn't a
// dead end, and otherwise only loses a tie. Plans that are still equal keep the table's order.
fn ranked(plans: [Plan]) -> List<Plan> {
  proved require every plan in plans { not plan.gain.is_nan() }
  claim result.size == plans.size
  claim every plan in result {
    any other in plans { identical(plan, other) }
  }

  claim every plan in plans {
    any other in result { identical(plan, other) }
  }

  claim if result.first() is some(best) and best.strands_partner {
    every plan in plans {
      plan.strands_partner or (are_all_dead_ends(plans) and plan.gain != best.gain)
    }
  }

  // The first gains as much as any plan that doesn't strand the partner.
  claim if result.first() is some(best) {
    every plan in plans { plan.strands_partner or not plan.gain > best.gain }
  }

  claim if result.first() is some(best) and are_all_dead_ends(plans) {
    every plan in plans { not plan.gain > best.gain }
  }

  has_way_on = plans.any(plan => not plan.outlook.is_dead_end())
  plans.sorted_by(plan => (has_way_on and plan.strands_partner, -plan.gain, plan.strands_partner))
}

pub fn decide(view: View) -> Decision uses nothing {
  claim view.refusal(result.move()) is none
  claim result.plans.size == view.playable().size
  claim every plan in result.plans { view.playable().has(plan.phrase) }
  claim every plan in result.plans { respects_shown_lacks(view, plan) }
  claim every plan in result.plans { respects_going_out(view, plan) }

  // A rating weighs every tune, and counts on no shown lack or note after going out in any of them.
  claim if view.hand.size > 1 {
    every plan in result.plans { is_rated_within_prospects(view, plan) }
  }

  // No tune is ever valued as the pair's own while it calls the partner for a note that they lack.
  claim before Planner.worth(_, _, phrase) {
    not (phrase.calls(view.seat().partner()) and partner_showed_lack(view, phrase, phrase.sounded))
  }

  // Nor while it calls them for one that they can't have, however the unseen cards lie.
  claim before Planner.worth(_, _, phrase) {
    not (phrase.calls(view.seat().partner())
      and is_ruled_out(view.board, view.seat().partner(), phrase.next_note()))
  }

  // The rating picks the play, among those that don't call for a note that the partner lacks.
  claim if result.plans.first() is some(chosen) {
    every plan in result.plans {
      partner_showed_lack(view, plan.phrase, plan.phrase.sounded + 1) or not plan.gain > chosen.gain
    }
  }

  // A better rating is given up only while some play could still lead to a finished tune.
  claim if result.plans.first() is some(chosen) and are_all_dead_ends(result.plans) {
    every plan in result.plans { not plan.gain > chosen.gain }
  }

  // Rounding never splits a tie. Two ratings are equal, or at least a billionth of a point apart.
  claim splits_no_tie(result.plans)

  claim every phrase in view.playable() {
    any plan in result.plans { plan.phrase == phrase }
  }

  // The partner is called for a note that they lack only if every legal play is a dead end, and any
  // that's rated the same would call for one too.
  claim if result.plans.first() is some(chosen)
      and partner_showed_lack(view, chosen.phrase, chosen.phrase.sounded + 1) {
    are_all_dead_ends(result.plans) and every plan in result.plans {
      plan.gain != chosen.gain or partner_showed_lack(view, plan.phrase, plan.phrase.sounded + 1)
    }
  }

  // A last card is rated at what it scores, and no other play of it would score more.
  claim if view.hand.size == 1 {
    every plan in result.plans { plan.gain == F64(points_at_stake(plan.phrase)) }
  }

  claim if view.hand.size == 1 and result.plans.first() is some(chosen) {
    every phrase in view.playable() { points_at_stake(phrase) <= points_at_stake(chosen.phrase) }
  }

  planner = Planner.new(view)
  plans = view.playable().map(phrase => planner.plan(phrase))
  leveled = with_ties_leveled(plans)
  prove every at in 0..plans.size {
    if view.hand.size > 1 { is_rated_within_prospects(view, leveled[at]) }
  }

  prove every at in 0..plans.size {
    if view.hand.size == 1 { leveled[at].gain == plans[at].gain }
  } by {
    leveling_keeps_whole_points(leveled[at], plans[at], plans)
  }

  prove every plan in leveled {
    plan.strands_partner == partner_showed_lack(view, plan.phrase, plan.phrase.sounded + 1)
      and (not plan.strands_partner or plan.outlook.chance() == 0.0)
  }

  Decision { view, plans: ranked(leveled) }
}
