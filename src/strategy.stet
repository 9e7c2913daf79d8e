// Chooses a move from one player's view. The reasons are kept in the Decision, so that the review
// tells what was really weighed.
part proofs/strategy

import ./counting { is_ruled_out }
import ./outlook { Planner }
import ./phrase { Move }
import ./plan {
  Plan, partner_showed_lack, points_at_stake, respects_going_out, respects_shown_lacks,
}
import ./prospects
import ./ranking {
  are_all_dead_ends, are_close, is_same_but_for_rounding, ranked, splits_no_tie, with_ties_leveled,
}
import ./rating
import ./view { View }

// The plans are ranked, and the first is the one to play. With no plans, the player passes.
pub data Decision { view: View, plans: List<Plan> }

pub fn Decision.move(self) -> Move {
  if @plans.first() is some(plan) { :play(plan.phrase.tune) } else { :pass }
}

// The plan's gain is one that the prospects cover, or ties with one.
spec fn is_rated_within_prospects(view: View, plan: Plan) -> Bool {
  any gain: F64 {
    prospects.cover_rating(view, plan.phrase.tune, gain) and are_close(plan.gain, gain)
  }
}

pub fn decide(view: View) -> Decision uses nothing {
  claim view.refusal(result.move()) is none
  claim result.plans.size == view.playable().size
  claim every plan in result.plans { view.playable().has(plan.phrase) }
  claim every plan in result.plans { respects_shown_lacks(view, plan) }
  claim every plan in result.plans { respects_going_out(view, plan) }

  // A rating weighs every tune, and counts on no shown lack or note after going out in any of them.
  claim if view.hand.size > 1 {
    every plan in result.plans { is_rated_within_prospects(view, plan) }
  }

  // No tune is ever valued as the pair's own while it calls the partner for a note that they lack.
  claim before rating.worth(_, _, phrase) {
    not (phrase.calls(view.seat().partner()) and partner_showed_lack(view, phrase, phrase.sounded))
  }

  // Nor while it calls them for one that they can't have, however the unseen cards lie.
  claim before rating.worth(_, _, phrase) {
    not (phrase.calls(view.seat().partner())
      and is_ruled_out(view.board, view.seat().partner(), phrase.next_note()))
  }

  // The rating picks the play, among those that don't call for a note that the partner lacks.
  claim if result.plans.first() is some(chosen) {
    every plan in result.plans {
      partner_showed_lack(view, plan.phrase, plan.phrase.sounded + 1) or not plan.gain > chosen.gain
    }
  }

  // A better rating is given up only while some play could still lead to a finished tune.
  claim if result.plans.first() is some(chosen) and are_all_dead_ends(result.plans) {
    every plan in result.plans { not plan.gain > chosen.gain }
  }

  // Rounding never splits a tie. Two ratings are equal, or at least a billionth of a point apart.
  claim splits_no_tie(result.plans)

  claim every phrase in view.playable() {
    any plan in result.plans { plan.phrase == phrase }
  }

  // The partner is called for a note that they lack only if every legal play is a dead end, and any
  // that's rated the same would call for one too.
  claim if result.plans.first() is some(chosen)
      and partner_showed_lack(view, chosen.phrase, chosen.phrase.sounded + 1) {
    are_all_dead_ends(result.plans) and every plan in result.plans {
      plan.gain != chosen.gain or partner_showed_lack(view, plan.phrase, plan.phrase.sounded + 1)
    }
  }

  // A last card is rated at what it scores, and no other play of it would score more.
  claim if view.hand.size == 1 {
    every plan in result.plans { plan.gain == F64(points_at_stake(plan.phrase)) }
  }

  claim if view.hand.size == 1 and result.plans.first() is some(chosen) {
    every phrase in view.playable() { points_at_stake(phrase) <= points_at_stake(chosen.phrase) }
  }

  planner = Planner.new(view)
  plans = view.playable().map(phrase => Plan.new(planner, phrase))
  leveled = with_ties_leveled(plans)
  prove every at in 0..plans.size {
    if view.hand.size > 1 { is_rated_within_prospects(view, leveled[at]) }
  }

  prove every at in 0..plans.size {
    if view.hand.size == 1 { leveled[at].gain == plans[at].gain }
  } by {
    leveling_keeps_whole_points(leveled[at], plans[at], plans)
  }

  prove every plan in leveled {
    plan.strands_partner == partner_showed_lack(view, plan.phrase, plan.phrase.sounded + 1)
      and (not plan.strands_partner or plan.outlook.chance() == 0.0)
  }

  Decision { view, plans: ranked(leveled) }
}
