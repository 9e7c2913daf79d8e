// Weighs one legal play: its outlook and its rating.
import ./outlook { Outlook, Planner }
import ./phrase { Phrase }
import ./prospects
import ./rating { rate }
import ./scale { Note }
import ./view { View }

// One legal play, and what the player expects of it.
pub data Plan {
  phrase: Phrase,  // as it stands before the play
  outlook: Outlook,
  strands_partner: Bool,  // The very next note is one that the partner has shown they lack.
  gain: F64,              // the estimated points that it gains over the rivals, beside not playing
}

pub fn Plan.new(planner: Planner, phrase: Phrase) -> Plan {
  require phrase.is_offered_to(planner.view.seat())
  claim result.phrase == phrase
  claim respects_shown_lacks(planner.view, result)
  claim respects_going_out(planner.view, result)
  claim if planner.view.hand.size > 1 {
    prospects.cover_rating(planner.view, phrase.tune, result.gain)
  }

  claim result.strands_partner == calls_for_shown_lack(planner.view, result)
  claim if planner.view.hand.size == 1 { result.gain == F64(points_at_stake(phrase)) }

  var hand = copy planner.view.hand
  _ = hand.remove(hand.find(phrase.next_note()) else panic("a legal play's note is in hand"))
  rest = phrase.remaining()[1..]
  partner = planner.view.seat().partner()

  // The notes before any later one are this card and a first part of the rest.
  prove every at in phrase.sounded + 1..phrase.tune.notes.size {
    phrase.tune.notes[phrase.sounded..at] == [phrase.next_note()] + rest[..at - phrase.sounded - 1]
  }

  Plan {
    phrase,
    outlook: planner.outlook(hand, rest),
    strands_partner: rest.first() is some(next)
      and planner.view.board.has_shown_lack(partner, next),
    gain: rate(planner, hand, phrase),
  }
}

// Says whether the player's partner has shown that they lack the note at this place in the tune.
pub spec fn partner_showed_lack(view: View, phrase: Phrase, at: Int) -> Bool {
  phrase.tune.notes.get(at) is some(note) and view.board.has_shown_lack(view.seat().partner(), note)
}

// Says whether the play would call the partner for a note that they have shown they lack.
pub spec fn calls_for_shown_lack(view: View, plan: Plan) -> Bool {
  partner_showed_lack(view, plan.phrase, plan.phrase.sounded + 1)
}

// The plan counts on no note that the partner has shown they lack, and if its tune needs one later,
// it knows that the pair can't finish.
pub spec fn respects_shown_lacks(view: View, plan: Plan) -> Bool {
  (if plan.outlook is :counts_on(notes, _) {
    every note in notes { not view.board.has_shown_lack(view.seat().partner(), note) }
  })
    and every at in plan.phrase.sounded + 1..plan.phrase.tune.notes.size {
      if partner_showed_lack(view, plan.phrase, at) { plan.outlook is :partner_lacks(_) }
    }
}

// Says whether both of the player's pair would still hold a card, once they had played these notes.
spec fn are_both_still_in(view: View, notes: [Note]) -> Bool {
  partner = view.seat().partner()
  notes.count(note => view.seat().owns(note)) < view.hand.size
    and notes.count(note => partner.owns(note)) < view.board.cards_left(partner)
}

// If the plan gives its tune any chance, each later note comes before either of the pair goes out.
pub spec fn respects_going_out(view: View, plan: Plan) -> Bool {
  plan.outlook.chance() == 0.0 or every at in plan.phrase.sounded + 1..plan.phrase.tune.notes.size {
    are_both_still_in(view, plan.phrase.tune.notes[plan.phrase.sounded..at])
  }
}

// The points that one more note would score on this phrase.
pub spec fn points_at_stake(phrase: Phrase) -> Int {
  if phrase.sounded + 1 == phrase.tune.notes.size { phrase.tune.notes.size } else { 0 }
}
