import random { Rng }
import ./board { Board, going_out_bonus }
import ./round { Round }
import ./testing/counting_model { is_held_in_some_deal }
import ./testing/positions { inti_decides }
import ./testing/random_play { each_position, random_move }
import ./tunes { Tune }

fn outlook_of(decision: Decision, tune: Tune) -> Outlook? {
  decision.plans.first_where(plan => plan.phrase.tune == tune)?.outlook
}

test "a tune that needs a note you passed on is not counted on" {
  // Your pass shows that you lack 3. Valley is 6 3 2 1, Snowmelt is 8 6 3 4 5, and Puma is 6 7 8.
  book: List<Tune> = [:ember, :valley, :snowmelt, :puma]
  decision = inti_decides([:pass, :play(:ember)], [2, 2, 2, 4, 4, 6, 6, 6, 8, 8], book)
  expect decision.move() == :play(:puma)
  expect outlook_of(decision, :puma) is some(:counts_on([7], _))
  expect outlook_of(decision, :snowmelt) == Outlook.partner_lacks(3)
  expect outlook_of(decision, :valley) == Outlook.partner_lacks(3)
  expect decision.plans.map(plan => plan.strands_partner) == [false, false, true]
}

test "with no other play, the partner sheds a card without counting on you" {
  decision = inti_decides([:pass, :play(:ember)], [2, 2, 2, 4, 4, 6, 6, 6, 8, 8], [:ember, :valley])
  expect decision.move() == :play(:valley)
  expect outlook_of(decision, :valley) == Outlook.partner_lacks(3)
}

test "the partner prefers a tune whose own notes it holds" {
  book: List<Tune> = [:ember, :puma, :valley]
  decision = inti_decides([:pass, :play(:ember)], [4, 4, 4, 4, 4, 6, 6, 6, 6, 6], book)
  expect outlook_of(decision, :puma) == Outlook.player_lacks(8)

  var board = Board.new(:inti, book)
  expect decide(View { hand: [2, 2, 2, 4, 4, 4, 4, 6, 6, 6], board }).move() == :play(:valley)
  expect decide(View { hand: [4, 4, 4, 4, 6, 6, 6, 8, 8, 8], board }).move() == :play(:puma)
}

test "a second call is worth less, since you can answer only one" {
  // Island calls you again after your 1, and Ember doesn't after your 3.
  book: List<Tune> = [:island, :ember, :puma]
  hand: List<Note> = [4, 4, 4, 4, 6, 6, 6, 8, 8, 8]
  second_call = inti_decides([:play(:island), :play(:ember)], hand, book).plans[0]
  only_call = inti_decides([:play(:ember), :play(:island)], hand, book).plans[0]
  expect second_call.phrase.tune == :puma and only_call.phrase.tune == :puma
  expect second_call.gain < 0.0 < only_call.gain
}

// Plays a round in which we decide and the rivals play at random, and returns our lead.
fn lead_over_random_rivals(leader: Seat, edit rng: Rng) -> Int {
  var round = Round.deal(leader, edit rng)
  while not round.board.is_over() {
    view = round.view()
    at_random = random_move(view, edit rng)
    round.play(if view.seat().pair == :us { decide(view).move() } else { at_random })
  }

  round.board.score(:us) - round.board.score(:them)
}

test "the strategy wins at least four games in five against random play" {
  var rng = random.new(1), wins = 0
  for _ in 0..25 {
    var lead = 0
    for leader in Seat.all { lead += lead_over_random_rivals(leader, edit rng) }
    if lead > 0 { wins += 1 }
  }

  expect wins >= 20
}

// Makes a move that goes out, and returns what it adds to the player's score beside the bonus.
fn points_from_last_card(round: Round, move: Move) -> Int {
  pair = round.board.to_play.pair
  var ended = round
  ended.play(move)
  ended.board.score(pair) - round.board.score(pair) - going_out_bonus
}

test "a last card is rated and ranked by what it really scores" (seed: Int, leader: Seat) {
  each_position(seed, leader, round => {
    view = round.view()
    if view.hand.size > 1 { return }
    plans = decide(view).plans
    for plan in plans {
      expect plan.gain == F64(points_from_last_card(round, :play(plan.phrase.tune)))
    }

    // The sort is stable, so equal plays keep the table's order.
    expect plans.map(plan => plan.phrase) == view.playable().sorted_by(phrase => {
      (calls_for_shown_lack(view, phrase), -points_from_last_card(round, :play(phrase.tune)))
    })
  })
}

// Has this player's pair play the notes one by one, and returns whoever goes out with some to come.
fn out_too_soon(board: Board, player: Seat, notes: [Note]) -> Seat? {
  var cards = Seat.all.map(seat => board.cards_left(seat))
  for at, note in notes {
    seat = if player.owns(note) { player } else { player.partner() }
    cards[Int(seat)] -= 1
    if cards[Int(seat)] == 0 and at + 1 < notes.size { return seat }
  }

  none
}

test "no tune is worth anything to a pair that would go out first" (seed: Int, leader: Seat) {
  each_position(seed, leader, round => {
    view = round.view()
    planner = Planner.new(view)
    for phrase in view.board.face_up() {
      worth = planner.worth(view.hand, phrase)
      notes = phrase.remaining()
      if out_too_soon(view.board, view.seat(), notes) is not none { expect worth <= 0.0 }
      if out_too_soon(view.board, view.seat().rival(), notes) is not none { expect worth >= 0.0 }
    }
  })
}

// The chance that this player's pair holds the notes, whether or not they'd get to play them.
fn chance_of_holding(view: View, player: Seat, notes: [Note]) -> F64 {
  Guess.new(view, player).chance_of(share_of(player, notes))
    * Guess.new(view, player.partner()).chance_of(share_of(player.partner(), notes))
}

test "a pair that wouldn't go out first keeps its whole chance" (seed: Int, leader: Seat) {
  each_position(seed, leader, round => {
    view = round.view()
    if Seat.all.all(seat => view.board.cards_left(seat) >= 5) { return }
    planner = Planner.new(view)
    for phrase in view.board.face_up() {
      notes = phrase.remaining()
      outlook = planner.outlook(view.hand, notes)
      ours = chance_of_holding(view, view.seat(), notes)
      if out_too_soon(view.board, view.seat(), notes) is some(seat) {
        // Going out is given as the reason only if the pair could hold the notes.
        expect (outlook == :goes_out_first(seat)) == (ours > 0.0)
      } else {
        expect outlook.chance() == ours
      }

      rival = view.seat().rival()
      if out_too_soon(view.board, rival, notes) is none {
        expect planner.rivals_chance(notes) == chance_of_holding(view, rival, notes)
      }
    }
  })
}

test "no tune is long enough to put out a player who holds five cards, even after another play" {
  expect not would_go_out_first(each(Seat.all), 4, each(Tune.all).notes)
}

fn calls_for_shown_lack(view: View, phrase: Phrase) -> Bool {
  next = phrase.remaining().get(1) else return false
  view.board.has_shown_lack(view.seat().partner(), next)
}

// Rounding splits a tie in only about one round in 100, so this plays a few hundred.
test "plays are listed by rating, but a call for a shown lack is last unless all are dead ends" {
  set_time_limit(120s)
  for seed in 0..400 {
    each_position(seed, Seat.all[seed % 4], round => {
      view = round.view()
      plans = decide(view).plans
      has_way_on = plans.any(plan => plan.outlook is :finishes | :in_hand | :counts_on(_, _))
      for at in 1..plans.size {
        (above, below) = (plans[at - 1], plans[at])
        is_tied = above.gain - below.gain < 1e-12
        if calls_for_shown_lack(view, above.phrase) == calls_for_shown_lack(view, below.phrase) {
          if not is_tied { continue }
          expect above.gain == below.gain
          expect view.playable().filter(phrase => [above.phrase, below.phrase].has(phrase))
            == [above.phrase, below.phrase]
        } else if has_way_on or is_tied {
          expect calls_for_shown_lack(view, below.phrase)
          expect has_way_on or above.gain == below.gain
        }
      }
    })
  }
}

// Tries each reply that the partner could make to the move, and returns the table's best worth.
// They may answer one call or none, but not with a note that they can't have.
fn worth_with_best_reply(planner: Planner, hand: [Note], move: Move) -> F64 {
  board = planner.view.board
  partner = board.to_play.partner()
  phrases = board.face_up().map(phrase => phrase.after(board.to_play, move))
  calls = phrases
    .filter(phrase => phrase.status == :held(partner.pair))
    .filter(phrase => is_held_in_some_deal(board, partner, phrase.next_note()))

  var best = -F64.infinity()
  for reply in calls.map(phrase => Move.play(phrase.tune)) + [Move.pass] {
    worth = phrases.sum(phrase => {
      is_answered = reply == :play(phrase.tune)
      planner.worth(hand, if is_answered { phrase } else { phrase.after(partner, :pass) })
    })

    best = max(best, worth)
  }

  best
}

fn expect_ratings_allow_for_best_reply(seed: Int, leader: Seat) {
  each_position(seed, leader, round => {
    view = round.view()
    if view.hand.size == 1 { return }
    planner = Planner.new(view)
    passed = worth_with_best_reply(planner, view.hand, :pass)
    for plan in decide(view).plans {
      var hand = copy view.hand
      _ = hand.remove(hand.find(plan.phrase.next_note()) else panic("not in hand"))
      played = worth_with_best_reply(planner, hand, :play(plan.phrase.tune))
      expect (plan.gain - (played - passed)).abs() < tie_margin
    }
  })
}

test "a rating expects the best reply that the partner could make" (seed: Int, leader: Seat) {
  expect_ratings_allow_for_best_reply(seed, leader)
}

// Counting rules out a call in only a few rounds, so this plays a few hundred.
test "a rating expects no reply that counting the cards rules out" {
  set_time_limit(120s)
  for seed in 0..300 {
    expect_ratings_allow_for_best_reply(seed, Seat.all[seed % 4])
  }
}
