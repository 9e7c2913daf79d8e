import random
import ./board { Ending }
import ./phrase { Status }

// A plain version of the rules in README.md, which calls none of the game's own.
// Players are numbered in the order of play, so a pair is a player's number modulo 2.
data Melody { tune: Tune, at: Int = 0, holder: Int? = none }

data Model {
  hands: List<List<Int>>,
  stock: List<Tune>,
  player: Int,
  table: List<Melody> = [],
  lacks: Set<(Int, Int)> = Set(),
  played: List<Int> = [],
  scores: [Int; 2] = [0, 0],
}

fn Melody.wanted(self) -> Int { @tune.notes[@at] }

fn Model.is_open_to_player(self, melody: Melody) -> Bool {
  (melody.wanted() % 2 == 1) == (@player < 2) and melody.holder != 1 - @player % 2
}

fn Model.legal_moves(self) -> List<Move> {
  var choices = @table.filter(m => @is_open_to_player(m) and @hands[@player].has(m.wanted()))
  if choices.any(m => m.holder is not none) { choices.retain(m => m.at > 0) }
  if choices.is_empty() { [:pass] } else { choices.map(m => Move.play(m.tune)) }
}

fn Model.is_dead(self, note: Int) -> Bool {
  first = if note % 2 == 1 { 0 } else { 2 }
  @played.count(other => other == note) == 6
    or (@lacks.has((first, note)) and @lacks.has((first + 1, note)))
}

fn Model.refill(edit self) {
  @table = @table.filter(m => not @is_dead(m.wanted()))
  for tune in replace(edit @stock, []) {
    if @table.count(m => m.tune.notes[0] % 2 == tune.notes[0] % 2) == 3 {
      @stock.push(tune)
    } else if not @is_dead(tune.notes[0]) {
      @table.push(Melody { tune })
    }
  }
}

// Lists the notes that you could truly say no to, along with this legal move.
fn Model.deniable(self, move: Move) -> List<Note> {
  var next = self
  next.play(move, none)
  odd_notes: List<Note> = [1, 3, 5, 7]
  odd_notes.filter(note => not next.hands[0].has(note))
}

fn Model.play(edit self, move: Move, denied: Note?) {
  pair = @player % 2
  is_beginning = @table.any(m => move == :play(m.tune) and m.at == 0)
  for index in 0..@table.size {
    melody = @table[index]
    note = melody.wanted()
    if move == :play(melody.tune) {
      _ = @hands[@player].remove(@hands[@player].find(note) else panic("not in hand"))
      @played.push(note)
      @table[index] = Melody { tune: melody.tune, at: melody.at + 1, holder: pair }
      if melody.at + 1 == melody.tune.notes.size { @scores[pair] += melody.at + 1 }
    } else if @is_open_to_player(melody) {
      if move == :pass or (is_beginning and melody.holder == pair) { @lacks.add((@player, note)) }
      @table[index].holder = none
    }
  }

  @table.retain(m => m.at < m.tune.notes.size)
  if @hands[@player].is_empty() {
    @scores[pair] += 3
  } else {
    if denied is some(note) { @lacks.add((@player, note)) }
    @refill()
  }

  @player = (@player + 1) % 4
}

fn holder_of(status: Status) -> Int? {
  if status is :held(pair) { Int(pair) } else { none }
}

fn expect_same(round: Round, model: Model) {
  board = round.board
  expect Int(board.to_play) == model.player
  expect model.table
    == board.face_up().map(p => Melody { tune: p.tune, at: p.sounded, holder: holder_of(p.status) })
  expect [board.score(:us), board.score(:them)] == model.scores
  expect board.is_over() == (model.table.is_empty() or model.hands.any(hand => hand.is_empty()))
  expect (board.turns.last()?.ending is not none) == board.is_over()
  expect (board.turns.last()?.ending == Ending.goes_out) == model.hands.any(hand => hand.is_empty())
  for index, seat in Seat.all {
    hand = round.hands[index]
    expect hand.map(note => Int(note)) == model.hands[index]
    expect board.cards_left(seat) == hand.size
    for note in 1..=8 {
      expect board.has_shown_lack(seat, note) == model.lacks.has((index, note))
      if hand.has(note) {
        expect seat.half.notes.has(note) and not model.lacks.has((index, note))
      }
    }
  }
}

fn expect_round_agrees_with_model(seed: Int, leader: Seat, you_say_no: Bool) {
  var rng = random.new(seed)
  var round = Round.deal(leader, edit rng)
  var model = Model {
    hands: round.hands.map(hand => hand.map(note => Int(note))),
    stock: round.book,
    player: Int(leader),
  }

  model.refill()
  expect_same(round, model)
  every_move = Tune.all.map(tune => Move.play(tune)) + [Move.pass]
  while not round.board.is_over() {
    legal = model.legal_moves()
    view = round.view()
    expect Set.of(every_move.filter(move => view.refusal(move) is none)) == Set.of(legal)

    move = legal[rng.below(legal.size)]
    var denied: Note? = none
    if you_say_no and model.player == 0 {
      deniable = model.deniable(move)
      for note in 1..=8 {
        expect (view.turn_refusal(move, note) is none) == deniable.has(note)
      }

      if rng.below(3) > 0 { denied = rng.choice(deniable) }
    }

    round.play(move, denied)
    model.play(move, denied)
    expect_same(round, model)
    expect round.board.turns.size < 100
  }
}

test "a round of random moves agrees with a plain model, and ends" (seed: Int, leader: Seat) {
  expect_round_agrees_with_model(seed, leader, you_say_no: false)
}

test "a round in which you say no agrees with the model too" (seed: Int, leader: Seat) {
  expect_round_agrees_with_model(seed, leader, you_say_no: true)
}

test "a deal gives ten cards each, from six of each note, and shuffles the whole book" (seed: Int) {
  var rng = random.new(seed)
  round = Round.deal(:you, edit rng)
  expect round.hands.all(hand => hand.size == 10 and hand.is_sorted())
  for note in 1..=8 {
    expect round.hands.sum(hand => hand.count(card => card == note)) <= 6
  }

  expect round.book.sorted_by(tune => Int(tune)) == Tune.all
}

test "a refused move changes nothing" {
  var rng = random.new(1)
  var round = Round.deal(:you, edit rng)
  before = round
  expect round.play(:play(round.book[23])) fails :not_face_up(_)
  expect round == before
}
