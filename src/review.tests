import ./testing/counting_model { is_held_in_some_deal }
import ./testing/positions { inti_decides }
import ./testing/random_play { play_round, random_denial, random_move }

// Inti's review needs only the board and the decisions.
fn record_of(board: Board, decisions: [Decision]) -> Record {
  Record { board, decisions, your_turns: [], hands_left: [[], [], [], []] }
}

expect [0.0, 0.001, 0.5, 0.999, 1.0].map(chance => percent(chance))
  == ["0%", "under 1%", "50%", "over 99%", "100%"]

expect [-0.04, -1.26, 2.0].map(points => signed(points)) == ["+0.0", "-1.3", "+2.0"]

expect find_costliest([]) is none
expect find_costliest([0.0, -0.8]) is none
expect find_costliest([0.0, 1.01, -3.0, 1.04, 0.5]) == 3
expect find_costliest([0.1, 0.3, 0.1 + 0.2]) == 1
expect find_costliest([1.0, 1.0 + 2e-9]) == 1

test "the review gives the evidence, every play that was weighed, and the choice" {
  book: List<Tune> = [:ember, :valley, :puma]
  decision = inti_decides([:pass, :play(:ember)], [2, 2, 2, 4, 4, 6, 6, 6, 8, 8], book)
  var board = copy decision.view.board
  board.apply(decision.move(), book)
  expect review_lines(2, record_of(board, [decision])) == [
    "--- Review of round 2 ---",
    legend,
    "",
    "Turn 1. Inti held 2 2 2 4 4 6 6 6 8 8.",
    "  You showed no 3, by passing.",
    "  +2.2 Puma      [6] 7  8           counts on your 7 (over 99%)",
    "  -2.3 Valley    [6] 3  2  1        dead end: you showed no 3",
    "  Inti began Puma with a 6, as it was worth the most.",
    "  In the end, Puma went unfinished.",
    "",
  ]
}

test "the review says when a better-rated play was turned down for your sake" {
  // Island already calls you, so a second call is rated low. But Bells would call you for a 7.
  book: List<Tune> = [:island, :ember, :valley, :bells]
  var board = Board.new(:you, book)
  board.apply(:play(:island), book, denied: 7)
  board.apply(:play(:ember), book)
  decision = decide(View { hand: [2, 2, 4, 6, 6, 8, 8, 8, 8, 8], board })
  expect decision.move() == :play(:valley)
  expect reason_text(reason_for(decision)) == "Bells calls for a note you lack"

  // Such a play is listed last even if it ties with the first, which then isn't worth the most.
  [valley, bells] = decision.plans else panic("Inti has two plays")
  plans: List<Plan> = [valley, Plan { ..bells, gain: -9.0 }, Plan { ..bells, gain: valley.gain }]
  expect reason_text(reason_for(Decision { ..decision, plans })) == "no play was worth more"
}

test "nothing is turned down for your sake if every play is a dead end" {
  // Inti can't finish Snowmelt or Valley. Snowmelt doesn't call you for a 3, but risks more points.
  book: List<Tune> = [:ember, :valley, :snowmelt]
  decision = inti_decides([:pass, :play(:ember)], [2, 2, 2, 2, 2, 2, 6, 6, 8, 8], book)
  expect decision.move() == :play(:valley)
  expect reason_text(reason_for(decision)) == "it was worth the most"
}

test "the review tells what your choice of tune showed, and what a play would drop" {
  book: List<Tune> = [:ember, :dawn, :puma]
  called = inti_decides([:play(:ember), :play(:dawn)], [4, 4, 4, 4, 6, 6, 6, 8, 8, 8], book)
  expect workings(called)[0] == "  You hinted at 1, by choice of tune."
  expect workings(called).last() == "         and drops Ember"
  expect lack_line(Lack { seat: :you, note: 1, shown_by: :move(:play(:orchid)) })
    == "You showed no 1, by beginning Orchid when called."
}

expect outlook_text(each(Seat.you, Seat.inti), :goes_out_first(:inti))
  == "dead end: Inti would go out first"

expect outlook_text(:inti, :in_hand) == "the rest is in hand"

// Works out from the turns so far which notes the player has hinted at, and could still hold.
fn expected_hints(board: Board, seat: Seat) -> List<Text> {
  begun = board.turns
    .filter(turn => turn.seat == seat and turn.played_on?.sounded == 0)
    .filter_map(turn => turn.played_on?.tune)

  to_come = board.phrases
    .filter(phrase => begun.has(phrase.tune))
    .filter(phrase => phrase.status == :held(seat.pair))
    .flat_map(phrase => phrase.remaining())

  notes = seat.half.notes
    .filter(note => to_come.has(note))
    .filter(note => is_held_in_some_deal(board, seat, note))

  if notes.is_empty() { return [] }
  ["  {seat.title} hinted at {note_series(notes, "and")}, by choice of tune."]
}

fn hints_in(lines: [Text]) -> List<Text> { lines.filter(line => line.contains("hinted")) }

// A hinted note is gone in only a few rounds, so this plays a few hundred.
test "the hint and the review name just the hinted notes that could be held at that turn" {
  set_time_limit(120s)
  for seed in 0..300 {
    var decisions = List<Decision>(), reviewed = List<Text>()
    ended = play_round(seed, Seat.all[seed % 4], (edit round, edit rng) => {
      view = round.view()

      // Neither of them gives any inferences for a pass.
      hints = if view.playable().is_empty() {
        List<Text>()
      } else {
        expected_hints(view.board, view.seat().partner())
      }

      if view.seat() == :you { expect hints_in(hint_lines(decide(view))) == hints }
      if view.seat() == :inti {
        decisions.push(decide(view))
        reviewed.append(hints)
      }

      round.play(random_move(view, edit rng))
    })

    expect hints_in(review_lines(1, record_of(ended.board, decisions))) == reviewed
  }
}

// Lists every reason that would be true of Inti's move, from the rules and the ratings.
fn true_reasons(decision: Decision) -> List<Text> {
  view = decision.view
  if view.refusal(:pass) is none { return ["there was no legal play"] }
  if view.playable().size == 1 { return ["it was the only play"] }
  chosen = decision.plans[0]
  others = decision.plans[1..]
  if others.all(other => other.gain < chosen.gain) { return ["it was worth the most"] }
  if others.all(other => other.gain <= chosen.gain) { return ["no play was worth more"] }
  others
    .filter(other => other.gain > chosen.gain)
    .filter(
      other => other.phrase.remaining().get(1) is some(next)
        and view.board.has_shown_lack(:you, next)
    )
    .map(other => "{other.phrase.tune.title} calls for a note you lack")
}

test "every reason that the review prints is true, and each kind of reason comes up" {
  set_time_limit(120s)
  var printed = Set<Text>()
  for seed in 0..300 {
    var decisions = List<Decision>()
    ended = play_round(seed, Seat.all[seed % 4], (edit round, edit rng) => {
      view = round.view()
      var move = random_move(view, edit rng)
      if view.seat() == :inti {
        decision = decide(view)
        move = decision.move()
        decisions.push(decision)
      }

      // Saying no whenever you may gives Inti more calls to avoid.
      round.play(move, if view.seat() == :you { random_denial(view, move, edit rng) } else { none })
    })

    lines = review_lines(1, record_of(ended.board, decisions))
    reasons = lines.filter_map(line => "{(try line.cut_text(", as ").1).trim_suffix(".")}")
    expect reasons.size == decisions.size
    for at, given in reasons { expect true_reasons(decisions[at]).has(given) }
    printed.extend(reasons)
  }

  kinds = ["no legal play", "only play", "worth the most", "worth more", "a note you lack"]
  expect kinds.filter(kind => not printed.any(given => given.ends_with(kind))) == []
}
