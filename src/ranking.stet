// Puts the plans in order, and settles which of them tie.
import ./plan { Plan }

// Sums that are equal on paper can round differently, so ratings that are closer than this tie.
const tie_margin = 1e-9

pub fn is_tie(a: F64, b: F64) -> Bool { a - b < tie_margin and b - a < tie_margin }

pub spec fn are_close(a: F64, b: F64) -> Bool { identical(a, b) or (a - b < 1e-9 and b - a < 1e-9) }

pub spec fn is_same_but_for_rounding(plan: Plan, other: Plan) -> Bool {
  plan.phrase == other.phrase
    and identical(plan.outlook, other.outlook)
    and plan.strands_partner == other.strands_partner
    and are_close(plan.gain, other.gain)
}

// Rounding never splits a tie. Two ratings are equal, or at least a billionth of a point apart.
pub spec fn splits_no_tie(plans: [Plan]) -> Bool {
  every plan in plans {
    every other in plans { not 0.0 < plan.gain - other.gain < 1e-9 }
  }
}

// Gives each plan the gain of an earlier one that it ties with, so gains can be compared exactly.
pub fn with_ties_leveled(plans: [Plan]) -> List<Plan> {
  claim result.size == plans.size
  claim every at, plan in result { is_same_but_for_rounding(plan, plans[at]) }
  claim every plan in result {
    any other in plans { identical(plan.gain, other.gain) }
  }

  claim splits_no_tie(result)

  var leveled = List<Plan>()
  for done, plan in plans {
    invariant leveled.size == done and splits_no_tie(leveled)
    invariant every at in 0..done { is_same_but_for_rounding(leveled[at], plans[at]) }
    invariant every earlier in leveled {
      any other in plans { identical(earlier.gain, other.gain) }
    }

    tied: read Plan? = leveled.first_where(other => is_tie(plan.gain, other.gain))
    gain = tied?.gain else plan.gain
    leveled.push(Plan { ..plan, gain })
  }

  leveled
}

pub spec fn are_all_dead_ends(plans: [Plan]) -> Bool {
  every plan in plans { plan.outlook.chance() == 0.0 }
}

// Puts the plans in order of gain. One that strands the partner comes last while some plan isn't a
// dead end, and otherwise only loses a tie. Plans that are still equal keep the table's order.
pub fn ranked(plans: [Plan]) -> List<Plan> {
  proved require every plan in plans { not plan.gain.is_nan() }
  claim result.size == plans.size
  claim every plan in result {
    any other in plans { identical(plan, other) }
  }

  claim every plan in plans {
    any other in result { identical(plan, other) }
  }

  claim if result.first() is some(best) and best.strands_partner {
    every plan in plans {
      plan.strands_partner or (are_all_dead_ends(plans) and plan.gain != best.gain)
    }
  }

  // The first gains as much as any plan that doesn't strand the partner.
  claim if result.first() is some(best) {
    every plan in plans { plan.strands_partner or not plan.gain > best.gain }
  }

  claim if result.first() is some(best) and are_all_dead_ends(plans) {
    every plan in plans { not plan.gain > best.gain }
  }

  has_way_on = plans.any(plan => not plan.outlook.is_dead_end())
  plans.sorted_by(plan => (has_way_on and plan.strands_partner, -plan.gain, plan.strands_partner))
}
