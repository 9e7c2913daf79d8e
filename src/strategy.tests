import random { Rng }
import ./board { Board }
import ./outlook { Outlook }
import ./round { Round }
import ./scale { Note, Seat }
import ./testing/positions { inti_decides }
import ./testing/random_play { random_move }
import ./tunes { Tune }

fn outlook_of(decision: Decision, tune: Tune) -> Outlook? {
  decision.plans.first_where(plan => plan.phrase.tune == tune)?.outlook
}

test "a tune that needs a note you passed on is not counted on" {
  // Your pass shows that you lack 3. Valley is 6 3 2 1, Snowmelt is 8 6 3 4 5, and Puma is 6 7 8.
  book: List<Tune> = [:ember, :valley, :snowmelt, :puma]
  decision = inti_decides([:pass, :play(:ember)], [2, 2, 2, 4, 4, 6, 6, 6, 8, 8], book)
  expect decision.move() == :play(:puma)
  expect outlook_of(decision, :puma) is some(:counts_on([7], _))
  expect outlook_of(decision, :snowmelt) == Outlook.partner_lacks(3)
  expect outlook_of(decision, :valley) == Outlook.partner_lacks(3)
  expect decision.plans.map(plan => plan.strands_partner) == [false, false, true]
}

test "with no other play, the partner sheds a card without counting on you" {
  decision = inti_decides([:pass, :play(:ember)], [2, 2, 2, 4, 4, 6, 6, 6, 8, 8], [:ember, :valley])
  expect decision.move() == :play(:valley)
  expect outlook_of(decision, :valley) == Outlook.partner_lacks(3)
}

test "the partner prefers a tune whose own notes it holds" {
  book: List<Tune> = [:ember, :puma, :valley]
  decision = inti_decides([:pass, :play(:ember)], [4, 4, 4, 4, 4, 6, 6, 6, 6, 6], book)
  expect outlook_of(decision, :puma) == Outlook.player_lacks(8)

  var board = Board.new(:inti, book)
  expect decide(View { hand: [2, 2, 2, 4, 4, 4, 4, 6, 6, 6], board }).move() == :play(:valley)
  expect decide(View { hand: [4, 4, 4, 4, 6, 6, 6, 8, 8, 8], board }).move() == :play(:puma)
}

test "a second call is worth less, since you can answer only one" {
  // Island calls you again after your 1, and Ember doesn't after your 3.
  book: List<Tune> = [:island, :ember, :puma]
  hand: List<Note> = [4, 4, 4, 4, 6, 6, 6, 8, 8, 8]
  second_call = inti_decides([:play(:island), :play(:ember)], hand, book).plans[0]
  only_call = inti_decides([:play(:ember), :play(:island)], hand, book).plans[0]
  expect second_call.phrase.tune == :puma and only_call.phrase.tune == :puma
  expect second_call.gain < 0.0 < only_call.gain
}

// Plays a round in which we decide and the rivals play at random, and returns our lead.
fn lead_over_random_rivals(leader: Seat, edit rng: Rng) -> Int {
  var round = Round.deal(leader, edit rng)
  while not round.board.is_over() {
    view = round.view()
    at_random = random_move(view, edit rng)
    round.play(if view.seat().pair == :us { decide(view).move() } else { at_random })
  }

  round.board.score(:us) - round.board.score(:them)
}

test "the strategy wins at least four games in five against random play" {
  var rng = random.new(1), wins = 0
  for _ in 0..25 {
    var lead = 0
    for leader in Seat.all { lead += lead_over_random_rivals(leader, edit rng) }
    if lead > 0 { wins += 1 }
  }

  expect wins >= 20
}
