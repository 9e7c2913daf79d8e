// Explains decisions, from only what their players could see when they were made.
import ./board { Board, Lack }
import ./game { Record }
import ./inference { hinted_notes }
import ./outlook { Outlook }
import ./plan { Plan }
import ./ranking { is_tie }
import ./reason { Reason, reason_for }
import ./scale { Seat }
import ./strategy { Decision, decide }
import ./tunes { Tune }
import ./view { View }
import ./wording {
  cards, name_of, note_series, note_with_article, pair_name, play_description, possessive, titles,
  tune_columns,
}

// Rounding never turns a doubt into a certainty.
fn percent(chance: F64) -> Text {
  if 0.0 < chance < 0.01 { return "under 1%" }
  if 0.99 < chance < 1.0 { return "over 99%" }
  "{(chance * 100.0).to_fixed(0)}%"
}

fn signed(points: F64) -> Text {
  tenths = (points * 10.0).round()
  "{if tenths < 0.0 { "-" } else { "+" }}{(tenths.abs() / 10.0).to_fixed(1)}"
}

fn lack_line(lack: Lack) -> Text {
  evidence = match lack.shown_by {
    :move(:pass) => "passing"
    :move(:play(tune)) => "beginning {tune.title} when called"
    :saying_so => "saying so"
  }

  "{lack.seat.title} showed no {lack.note}, by {evidence}."
}

// Lists what the player has inferred about their partner's hand.
fn inferences(view: View) -> List<Text> {
  partner = view.seat().partner()
  var lines = view.board.lacks.filter(lack => lack.seat == partner).map(lack => lack_line(lack))
  hinted = hinted_notes(view.board, partner)
  if not hinted.is_empty() {
    lines.push("{partner.title} hinted at {note_series(hinted, "and")}, by choice of tune.")
  }

  lines
}

fn outlook_text(seat: Seat, outlook: Outlook) -> Text {
  partner = seat.partner()
  match outlook {
    :finishes => "finishes it"
    :in_hand => "the rest is in hand"
    :counts_on(notes, chance) =>
      "counts on {possessive(partner)} {note_series(notes, "and")} ({percent(chance)})"
    :partner_lacks(note) => "dead end: {name_of(partner)} showed no {note}"
    :partner_is_short => "dead end: {name_of(partner)} can't have all it needs"
    :player_lacks(note) => "dead end: {name_of(seat)} would be {note_with_article(note)} short"
    :goes_out_first(player) => "dead end: {name_of(player)} would go out first"
  }
}

fn plan_lines(view: View, plan: Plan) -> List<Text> {
  row = "{signed(plan.gain)} {tune_columns(plan.phrase)}"
  var lines: List<Text> = ["  {row}{outlook_text(view.seat(), plan.outlook)}"]
  unanswered = view.board.left_unanswered(:play(plan.phrase.tune))
  if not unanswered.is_empty() { lines.push("         and drops {titles(unanswered)}") }
  lines
}

fn reason_text(reason: Reason) -> Text {
  match reason {
    :no_legal_play => "there was no legal play"
    :only_play => "it was the only play"
    :worth_most => "it was worth the most"
    :none_worth_more => "no play was worth more"
    :avoided(tune) => "{tune.title} calls for a note you lack"
  }
}

fn fate(board: Board, tune: Tune) -> Text {
  phrase = board.phrase_of(tune) else panic("a tune that was played on stays on the board")
  match phrase.status {
    :scored(pair) => "{pair_name(pair)} scored {tune.title}"
    :faded => "{tune.title} faded"
    :open | :held(_) | :dropped(_) => "{tune.title} went unfinished"
  }
}

fn workings(decision: Decision) -> List<Text> {
  inferences(decision.view).map(line => "  {line}")
    + decision.plans.flat_map(plan => plan_lines(decision.view, plan))
}

fn decision_lines(decision: Decision, final_board: Board) -> List<Text> {
  why = reason_text(reason_for(decision))
  plan = decision.plans.first() else return ["  Passed, as {why}."]
  workings(decision) + [
    "  Inti {play_description(:inti, plan.phrase)}, as {why}.",
    "  In the end, {fate(final_board, plan.phrase.tune)}.",
  ]
}

const legend = "Each play is rated by the points it should gain over the rivals, on all tunes."

pub fn review_lines(number: Int, record: Record) -> List<Text> {
  var lines: List<Text> = ["--- Review of round {number} ---", legend]
  for index, decision in record.decisions {
    lines.extend(["", "Turn {index + 1}. Inti held {cards(decision.view.hand)}."])
    lines.append(decision_lines(decision, record.board))
  }

  lines + [""]
}

// One of your turns with two or more legal plays. The advice is the hint's, from what you saw then.
data Choice { turn: Int, advice: Decision, played: Plan }

fn Choice.advised(self) -> read Plan { @advice.plans[0] }

fn Choice.matched_or_tied(self) -> Bool { @played.gain == @advised().gain }

// This is negative for a play that was rated higher, but that the hint avoided for Inti's sake.
fn Choice.loss(self) -> F64 { @advised().gain - @played.gain }

// Finds the earliest of the greatest losses, if there's any loss at all.
fn find_costliest(losses: [F64]) -> Size? {
  claim if every loss in losses { loss < F64.infinity() } {
    (result is none) == every loss in losses { not loss > 0.0 }
  }

  claim if result is some(at) {
    losses[at] > 0.0 and every loss in losses { not loss - losses[at] >= 1e-9 }
  }

  // Each earlier loss is smaller than some other by more than rounding could make it.
  claim if result is some(at) {
    every earlier in losses[..at] {
      if earlier > 0.0 {
        any loss in losses { loss - earlier >= 1e-9 }
      }
    }
  }

  var greatest = 0.0
  for done, loss in losses {
    invariant greatest >= 0.0 and every seen in losses[..done] { not seen > greatest }
    invariant greatest == 0.0 or any seen in losses { identical(seen, greatest) }

    if loss > greatest { greatest = loss }
  }

  losses.find_where(loss => loss > 0.0 and is_tie(loss, greatest))
}

fn your_choices(record: Record) -> List<Choice> {
  var choices = List<Choice>()
  for index, view in record.your_views() {
    advice = decide(view)
    if advice.plans.size < 2 { continue }
    phrase = record.board.turns[view.board.turns.size].played_on
    played = advice.plans.first_where(plan => plan.phrase == phrase)
      else panic("the hint weighs every legal play")

    choices.push(Choice { turn: index + 1, played, advice })
  }

  choices
}

fn comparison(choice: Choice) -> Text {
  advised = choice.advised().phrase.tune
  if choice.played.phrase.tune == advised { return "as Inti would have" }
  if choice.matched_or_tied() { return "which tied with {advised.title}" }
  "but Inti would have played on {advised.title}"
}

fn choice_lines(choice: Choice, record: Record) -> List<Text> {
  view = choice.advice.view
  intis_hand = record.hand_after(view.board.turns.size, :inti)
  ["Turn {choice.turn}. You held {cards(view.hand)}, and Inti held {cards(intis_hand)}."]
    + workings(choice.advice)
    + [
      "  You {play_description(:you, choice.played.phrase)}, {comparison(choice)}.",
      "  In the end, {fate(record.board, choice.played.phrase.tune)}.",
    ]
}

pub fn your_review_lines(number: Int, record: Record) -> List<Text> {
  var lines: List<Text> = ["--- Review of your play in round {number} ---", legend]
  for rival in [Seat.killa, Seat.wayra] {
    lines.push("{rival.title} was dealt {cards(record.hand_after(0, rival))}.")
  }

  choices = your_choices(record)
  for choice in choices { lines.append([""] + choice_lines(choice, record)) }
  matched = choices.count(choice => choice.matched_or_tied())
  lines.extend(["", "Choices that matched or tied with Inti's: {matched} of {choices.size}."])
  if find_costliest(choices.map(choice => choice.loss())) is some(at) {
    turn = choices[at].turn
    lines.push("Turn {turn} cost the most. To try it again, type retry {number} {turn}.")
  }

  lines + [""]
}

// Advises the human player, by a decision that was made from their own view.
pub fn hint_lines(decision: Decision) -> List<Text> {
  plan = decision.plans.first() else return ["You have no legal play."]
  ["{legend}"] + workings(decision) + ["In your seat, Inti would play on {plan.phrase.tune.title}."]
}
