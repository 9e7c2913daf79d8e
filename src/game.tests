import ./testing/random_play { random_move }

// Plays your seat by this stream of random choices, and calls `inspect` after each step.
fn play_through(seed: Int, choices: Int, inspect: fn(Game)) -> Game {
  var game = Game.new(seed), rng = random.stream(seed, choices)
  loop {
    match game.stage() {
      :your_turn => game.play_yours(random_move(game.your_view(), edit rng))
      :computer_turn => game.play_computer()
      :between_rounds => game.deal_next_round()
      :finished => return game
    }

    inspect(game)
  }
}

test "each player leads once, and the totals count each finished phrase once" {
  var expected = [0, 0]
  game = play_through(each(0..10), 1, now => {
    board = now.board()
    if board.turns.last() is some(turn) {
      pair = Int(turn.seat.pair)
      if turn.played_on is some(phrase) and phrase.sounded + 1 == phrase.tune.notes.size {
        expected[pair] += phrase.tune.notes.size
      }

      if board.cards_left(turn.seat) == 0 { expected[pair] += 3 }
    }

    expect [now.total(:us), now.total(:them)] == expected
  })

  expect game.records.map(record => record.board.turns[0].seat) == Seat.all
}

test "a record has one decision for each of Inti's turns, and it's the move that was made" {
  for record in play_through(each(0..10), 1, _ => {}).records {
    turns = record.board.turns.filter(turn => turn.seat == :inti)
    expect turns.map(turn => turn.played_on)
      == record.decisions.map(decision => decision.plans.first()?.phrase)
  }
}

test "a record has the round before each of your turns, and every player's hand at theirs" {
  seed = each(0..10)
  var rounds: List<List<Round>> = [[Game.new(seed).round], [], [], []]
  game = play_through(seed, 1, now => {
    if not now.board().is_over() { rounds[now.round_number() - 1].push(now.round) }
  })

  for index, record in game.records {
    expect record.your_turns == rounds[index].filter(round => round.board.to_play == :you)
    for turns_taken, round in rounds[index] {
      expect record.hand_after(turns_taken, round.board.to_play) == round.view().hand
    }
  }
}

test "a refused move isn't recorded as a turn" {
  var game = Game.new(7)
  expect game.play_yours(:pass) fails :must_play(_)
  expect game.your_turns.is_empty()
}

test "a seed fixes all four deals, whatever is played" {
  var rng = random.new(5), dealt = 0
  deals = Seat.all.map(leader => Round.deal(leader, edit rng))
  expect Game.new(5).round == deals[0]
  _ = play_through(5, each(1..=3), game => {
    if game.board().turns.is_empty() {
      dealt += 1
      expect game.round == deals[dealt]
    }
  })

  expect dealt == 3
}

// Makes the moves that you made on this board, from wherever the game stands.
fn repeat_moves(edit game: Game, real: Board) {
  while not game.board().is_over() {
    if game.stage() == :computer_turn {
      game.play_computer()
    } else {
      played_on = real.turns[game.board().turns.size].played_on
      game.play_yours(played_on.map(phrase => Move.play(phrase.tune)) else Move.pass)
    }
  }
}

test "repeating your moves from any turn of any round ends it just as it really ended" {
  set_time_limit(120s)
  game = play_through(each(0..5), 1, _ => {})
  for index, record in game.records {
    for turn in 1..=record.board.turns.count(taken => taken.seat == :you) {
      var practice = game.rewound(index + 1, turn)
      expect practice.stage() == :your_turn and practice.round_number() == index + 1
      expect practice.board().turns.count(taken => taken.seat == :you) == turn - 1
      repeat_moves(edit practice, record.board)
      expect practice.board() == record.board
      expect practice.round.reveal_hands() == record.hands_left
    }
  }
}
