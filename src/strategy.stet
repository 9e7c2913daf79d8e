// Chooses a move from one player's view. The reasons are kept in the Decision, so that the review
// tells what was really weighed.
part proofs/strategy

import ./counting { is_ruled_out }
import ./outlook { Outlook, Planner }
import ./phrase { Move, Phrase }
import ./prospects
import ./rating { rate }
import ./scale { Note }
import ./view { View }

// Sums that are equal on paper can round differently, so ratings that are closer than this tie.
const tie_margin = 1e-9

// One legal play, and what the player expects of it.
pub data Plan {
  phrase: Phrase,  // as it stands before the play
  outlook: Outlook,
  strands_partner: Bool,  // The very next note is one that the partner has shown they lack.
  gain: F64,              // the estimated points that it gains over the rivals, beside not playing
}

// The plans are ranked, and the first is the one to play. With no plans, the player passes.
pub data Decision { view: View, plans: List<Plan> }

pub fn Decision.move(self) -> Move {
  if @plans.first() is some(plan) { :play(plan.phrase.tune) } else { :pass }
}

// Says whether the player's partner has shown that they lack the note at this place in the tune.
pub spec fn partner_showed_lack(view: View, phrase: Phrase, at: Int) -> Bool {
  phrase.tune.notes.get(at) is some(note) and view.board.has_shown_lack(view.seat().partner(), note)
}

// The plan counts on no note that the partner has shown they lack, and if its tune needs one later,
// it knows that the pair can't finish.
spec fn respects_shown_lacks(view: View, plan: Plan) -> Bool {
  (if plan.outlook is :counts_on(notes, _) {
    every note in notes { not view.board.has_shown_lack(view.seat().partner(), note) }
  })
    and every at in plan.phrase.sounded + 1..plan.phrase.tune.notes.size {
      if partner_showed_lack(view, plan.phrase, at) { plan.outlook is :partner_lacks(_) }
    }
}

// Says whether both of the player's pair would still hold a card, once they had played these notes.
spec fn are_both_still_in(view: View, notes: [Note]) -> Bool {
  partner = view.seat().partner()
  notes.count(note => view.seat().owns(note)) < view.hand.size
    and notes.count(note => partner.owns(note)) < view.board.cards_left(partner)
}

// If the plan gives its tune any chance, each later note comes before either of the pair goes out.
spec fn respects_going_out(view: View, plan: Plan) -> Bool {
  plan.outlook.chance() == 0.0 or every at in plan.phrase.sounded + 1..plan.phrase.tune.notes.size {
    are_both_still_in(view, plan.phrase.tune.notes[plan.phrase.sounded..at])
  }
}

spec fn are_all_dead_ends(plans: [Plan]) -> Bool {
  every plan in plans { plan.outlook.chance() == 0.0 }
}

// The points that one more note would score on this phrase.
spec fn points_at_stake(phrase: Phrase) -> Int {
  if phrase.sounded + 1 == phrase.tune.notes.size { phrase.tune.notes.size } else { 0 }
}

fn Plan.new(planner: Planner, phrase: Phrase) -> Plan {
  require phrase.is_offered_to(planner.view.seat())
  claim result.phrase == phrase
  claim respects_shown_lacks(planner.view, result)
  claim respects_going_out(planner.view, result)
  claim if planner.view.hand.size > 1 {
    prospects.cover_rating(planner.view, phrase.tune, result.gain)
  }

  claim result.strands_partner == partner_showed_lack(planner.view, phrase, phrase.sounded + 1)
  claim if planner.view.hand.size == 1 { result.gain == F64(points_at_stake(phrase)) }

  var hand = copy planner.view.hand
  _ = hand.remove(hand.find(phrase.next_note()) else panic("a legal play's note is in hand"))
  rest = phrase.remaining()[1..]
  partner = planner.view.seat().partner()

  // The notes before any later one are this card and a first part of the rest.
  prove every at in phrase.sounded + 1..phrase.tune.notes.size {
    phrase.tune.notes[phrase.sounded..at] == [phrase.next_note()] + rest[..at - phrase.sounded - 1]
  }

  Plan {
    phrase,
    outlook: planner.outlook(hand, rest),
    strands_partner: rest.first() is some(next)
      and planner.view.board.has_shown_lack(partner, next),
    gain: rate(planner, hand, phrase),
  }
}

spec fn are_close(a: F64, b: F64) -> Bool { identical(a, b) or (a - b < 1e-9 and b - a < 1e-9) }

spec fn is_same_but_for_rounding(plan: Plan, other: Plan) -> Bool {
  plan.phrase == other.phrase
    and identical(plan.outlook, other.outlook)
    and plan.strands_partner == other.strands_partner
    and are_close(plan.gain, other.gain)
}

// The plan's gain is one that the prospects cover, or ties with one.
spec fn is_rated_within_prospects(view: View, plan: Plan) -> Bool {
  any gain: F64 {
    prospects.cover_rating(view, plan.phrase.tune, gain) and are_close(plan.gain, gain)
  }
}

spec fn splits_no_tie(plans: [Plan]) -> Bool {
  every plan in plans {
    every other in plans { not 0.0 < plan.gain - other.gain < 1e-9 }
  }
}

pub fn is_tie(a: F64, b: F64) -> Bool { a - b < tie_margin and b - a < tie_margin }

// Gives each plan the gain of an earlier one that it ties with, so gains can be compared exactly.
fn with_ties_leveled(plans: [Plan]) -> List<Plan> {
  claim result.size == plans.size
  claim every at, plan in result { is_same_but_for_rounding(plan, plans[at]) }
  claim every plan in result {
    any other in plans { identical(plan.gain, other.gain) }
  }

  claim splits_no_tie(result)

  var leveled = List<Plan>()
  for done, plan in plans {
    invariant leveled.size == done and splits_no_tie(leveled)
    invariant every at in 0..done { is_same_but_for_rounding(leveled[at], plans[at]) }
    invariant every earlier in leveled {
      any other in plans { identical(earlier.gain, other.gain) }
    }

    tied: read Plan? = leveled.first_where(other => is_tie(plan.gain, other.gain))
    gain = tied?.gain else plan.gain
    leveled.push(Plan { ..plan, gain })
  }

  leveled
}

// Puts the plans in order of gain. One that strands the partner comes last while some plan isn't a
// dead end, and otherwise only loses a tie. Plans that are still equal keep the table's order.
fn ranked(plans: [Plan]) -> List<Plan> {
  proved require every plan in plans { not plan.gain.is_nan() }
  claim result.size == plans.size
  claim every plan in result {
    any other in plans { identical(plan, other) }
  }

  claim every plan in plans {
    any other in result { identical(plan, other) }
  }

  claim if result.first() is some(best) and best.strands_partner {
    every plan in plans {
      plan.strands_partner or (are_all_dead_ends(plans) and plan.gain != best.gain)
    }
  }

  // The first gains as much as any plan that doesn't strand the partner.
  claim if result.first() is some(best) {
    every plan in plans { plan.strands_partner or not plan.gain > best.gain }
  }

  claim if result.first() is some(best) and are_all_dead_ends(plans) {
    every plan in plans { not plan.gain > best.gain }
  }

  has_way_on = plans.any(plan => not plan.outlook.is_dead_end())
  plans.sorted_by(plan => (has_way_on and plan.strands_partner, -plan.gain, plan.strands_partner))
}

pub fn decide(view: View) -> Decision uses nothing {
  claim view.refusal(result.move()) is none
  claim result.plans.size == view.playable().size
  claim every plan in result.plans { view.playable().has(plan.phrase) }
  claim every plan in result.plans { respects_shown_lacks(view, plan) }
  claim every plan in result.plans { respects_going_out(view, plan) }

  // A rating weighs every tune, and counts on no shown lack or note after going out in any of them.
  claim if view.hand.size > 1 {
    every plan in result.plans { is_rated_within_prospects(view, plan) }
  }

  // No tune is ever valued as the pair's own while it calls the partner for a note that they lack.
  claim before rating.worth(_, _, phrase) {
    not (phrase.calls(view.seat().partner()) and partner_showed_lack(view, phrase, phrase.sounded))
  }

  // Nor while it calls them for one that they can't have, however the unseen cards lie.
  claim before rating.worth(_, _, phrase) {
    not (phrase.calls(view.seat().partner())
      and is_ruled_out(view.board, view.seat().partner(), phrase.next_note()))
  }

  // The rating picks the play, among those that don't call for a note that the partner lacks.
  claim if result.plans.first() is some(chosen) {
    every plan in result.plans {
      partner_showed_lack(view, plan.phrase, plan.phrase.sounded + 1) or not plan.gain > chosen.gain
    }
  }

  // A better rating is given up only while some play could still lead to a finished tune.
  claim if result.plans.first() is some(chosen) and are_all_dead_ends(result.plans) {
    every plan in result.plans { not plan.gain > chosen.gain }
  }

  // Rounding never splits a tie. Two ratings are equal, or at least a billionth of a point apart.
  claim splits_no_tie(result.plans)

  claim every phrase in view.playable() {
    any plan in result.plans { plan.phrase == phrase }
  }

  // The partner is called for a note that they lack only if every legal play is a dead end, and any
  // that's rated the same would call for one too.
  claim if result.plans.first() is some(chosen)
      and partner_showed_lack(view, chosen.phrase, chosen.phrase.sounded + 1) {
    are_all_dead_ends(result.plans) and every plan in result.plans {
      plan.gain != chosen.gain or partner_showed_lack(view, plan.phrase, plan.phrase.sounded + 1)
    }
  }

  // A last card is rated at what it scores, and no other play of it would score more.
  claim if view.hand.size == 1 {
    every plan in result.plans { plan.gain == F64(points_at_stake(plan.phrase)) }
  }

  claim if view.hand.size == 1 and result.plans.first() is some(chosen) {
    every phrase in view.playable() { points_at_stake(phrase) <= points_at_stake(chosen.phrase) }
  }

  planner = Planner.new(view)
  plans = view.playable().map(phrase => Plan.new(planner, phrase))
  leveled = with_ties_leveled(plans)
  prove every at in 0..plans.size {
    if view.hand.size > 1 { is_rated_within_prospects(view, leveled[at]) }
  }

  prove every at in 0..plans.size {
    if view.hand.size == 1 { leveled[at].gain == plans[at].gain }
  } by {
    leveling_keeps_whole_points(leveled[at], plans[at], plans)
  }

  prove every plan in leveled {
    plan.strands_partner == partner_showed_lack(view, plan.phrase, plan.phrase.sounded + 1)
      and (not plan.strands_partner or plan.outlook.chance() == 0.0)
  }

  Decision { view, plans: ranked(leveled) }
}
