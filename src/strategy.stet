// Chooses a move from one player's view. The reasons are kept in the Decision, so that the review
// tells what was really weighed.
part proofs/strategy

import ./counting { is_ruled_out }
import ./outlook { Planner }
import ./phrase { Move, Phrase }
import ./plan {
  Plan, calls_for_shown_lack, partner_showed_lack, points_at_stake, respects_going_out,
  respects_shown_lacks,
}
import ./prospects
import ./ranking {
  are_all_dead_ends, are_close, is_same_but_for_rounding, ranked, splits_no_tie, with_ties_leveled,
}
import ./rating
import ./view { View }

// The plans are ranked, and the first is the one to play. With no plans, the player passes.
pub data Decision { view: View, plans: List<Plan> }

pub fn Decision.move(self) -> Move {
  if @plans.first() is some(plan) { :play(plan.phrase.tune) } else { :pass }
}

pub fn decide(view: View) -> Decision uses nothing {
  // The plays: each legal one is weighed, and no other.
  claim view.refusal(result.move()) is none
  claim result.plans.size == view.playable().size
  claim every plan in result.plans { view.playable().has(plan.phrase) }
  claim every phrase in view.playable() {
    any plan in result.plans { plan.phrase == phrase }
  }

  // The outlooks: none counts on a shown lack, or on a note after going out.
  claim every plan in result.plans { respects_shown_lacks(view, plan) }
  claim every plan in result.plans { respects_going_out(view, plan) }

  // The ratings: nor do they, in any tune on the table. A last card is rated at what it scores.
  claim if view.hand.size > 1 {
    every plan in result.plans { is_rated_within_prospects(view, plan) }
  }

  claim if view.hand.size == 1 {
    every plan in result.plans { plan.gain == F64(points_at_stake(plan.phrase)) }
  }

  claim before rating.worth(_, _, phrase) { not calls_partner_in_vain(view, phrase) }
  claim splits_no_tie(result.plans)

  // The choice: it follows the ratings, and a last card scores the most that it can.
  claim if result.plans.first() is some(chosen) { is_best_choice(view, chosen, result.plans) }
  claim if view.hand.size == 1 and result.plans.first() is some(chosen) {
    every phrase in view.playable() { points_at_stake(phrase) <= points_at_stake(chosen.phrase) }
  }

  planner = Planner.new(view)
  plans = view.playable().map(phrase => Plan.new(planner, phrase))
  leveled = with_ties_leveled(plans)
  prove every at in 0..plans.size {
    if view.hand.size > 1 { is_rated_within_prospects(view, leveled[at]) }
  }

  prove every at in 0..plans.size {
    if view.hand.size == 1 { leveled[at].gain == plans[at].gain }
  } by {
    leveling_keeps_whole_points(leveled[at], plans[at], plans)
  }

  prove every plan in leveled {
    plan.strands_partner == calls_for_shown_lack(view, plan)
      and (not plan.strands_partner or plan.outlook.chance() == 0.0)
  }

  Decision { view, plans: ranked(leveled) }
}

// The plan's gain is one that the prospects cover, or ties with one.
spec fn is_rated_within_prospects(view: View, plan: Plan) -> Bool {
  any gain: F64 {
    prospects.cover_rating(view, plan.phrase.tune, gain) and are_close(plan.gain, gain)
  }
}

// The pair holds the phrase, and it calls the partner for a note that they can't have. On any board
// that a real round reaches, the second test covers the first. But a claim is about every board,
// and where no hands could fit it's only the first that rules anything out.
spec fn calls_partner_in_vain(view: View, phrase: Phrase) -> Bool {
  partner = view.seat().partner()
  phrase.calls(partner)
    and (partner_showed_lack(view, phrase, phrase.sounded)
      or is_ruled_out(view.board, partner, phrase.next_note()))
}

// While some play isn't a dead end, the choice is rated highest of those that don't call for a
// shown lack. If all are dead ends, it's rated highest of all, and such a call only loses a tie.
spec fn is_best_choice(view: View, chosen: Plan, plans: [Plan]) -> Bool {
  if are_all_dead_ends(plans) {
    every plan in plans {
      not plan.gain > chosen.gain
        and if plan.gain == chosen.gain and calls_for_shown_lack(view, chosen) {
          calls_for_shown_lack(view, plan)
        }
    }
  } else {
    not calls_for_shown_lack(view, chosen) and every plan in plans {
      calls_for_shown_lack(view, plan) or not plan.gain > chosen.gain
    }
  }
}
