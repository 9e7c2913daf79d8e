// Finds why a decision ranked its first plan first. The review puts that into words.
import ./plan { calls_for_shown_lack }
import ./strategy { Decision, decide }
import ./tunes { Tune }
import ./view { View }

pub type Reason =
  | no_legal_play
  | only_play
  | worth_most       // Every other play was rated lower.
  | none_worth_more  // Another play tied with it, and none was rated higher.
  | avoided(Tune)    // This was rated higher, but calls for a shown lack.

pub fn reason_for(decision: Decision) -> Reason {
  claim (result == :no_legal_play) == decision.plans.is_empty()
  claim (result == :only_play) == (decision.plans.size == 1)

  // What it says of the ratings is true of every other play, wherever that's listed.
  claim if decision.plans is [chosen, _, ..] {
    (result == :worth_most) == every other in decision.plans[1..] { not other.gain >= chosen.gain }
  }

  claim (result == :none_worth_more)
    == (decision.plans is [chosen, _, ..]
      and (every other in decision.plans { not other.gain > chosen.gain })
      and any other in decision.plans[1..] { other.gain == chosen.gain })

  // If a play that was rated higher was turned down, it names one.
  claim if any other in decision.plans { other.gain > decision.plans[0].gain } {
    any other in decision.plans {
      other.gain > decision.plans[0].gain and result == :avoided(other.phrase.tune)
    }
  }

  best = decision.plans.first() else return :no_legal_play
  others = decision.plans[1..]
  if others.is_empty() { return :only_play }
  if others.first_where(plan => plan.gain > best.gain) is some(better) {
    return :avoided(better.phrase.tune)
  }

  if others.any(plan => plan.gain == best.gain) { :none_worth_more } else { :worth_most }
}

// The reasons are true of the table, and not just of the list of plans.
pub proof fn reasons_fit_the_table(view: View) {
  claim if decide(view) returns decision and reason_for(decision) returns given {
    (given == :no_legal_play) == view.allows(:pass)
      and (given == :only_play) == (view.playable().size == 1)
  }

  claim if decide(view) returns decision {
    every other in decision.plans {
      if other.gain > decision.plans[0].gain { calls_for_shown_lack(view, other) }
    }
  }
}
