// A lemma about ties.
part of strategy

// A last card's ratings are whole points, and no two different ones are close enough to tie.
proof fn leveling_keeps_whole_points(leveled: Plan, plan: Plan, plans: [Plan]) {
  require is_same_but_for_rounding(leveled, plan) and plan.gain == F64(points_at_stake(plan.phrase))
  require any other in plans { identical(leveled.gain, other.gain) }
  require every other in plans { other.gain == F64(points_at_stake(other.phrase)) }
  claim leveled.gain == plan.gain
}
