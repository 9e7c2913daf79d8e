// A whole game: a round for each player to lead, with the computer playing three of the seats.
part proofs/game

import random { Rng }
import ./board { Board }
import ./phrase { Move }
import ./round { Round }
import ./scale { Note, Pair, Seat }
import ./strategy { Decision, decide }
import ./view { View }

pub const rounds_per_game = 4

// A round that is over.
pub data Record {
  board: Board,
  decisions: List<Decision>,    // Inti's
  your_turns: List<Round>,      // the round as it stood just before each
  hands_left: [List<Note>; 4],  // indexed by seat
}

// Returns what you could see at each of your turns.
pub fn Record.your_views(self) -> List<View> { @your_turns.map(round => round.view()) }

// Returns what a player held when the table had taken this many turns.
pub fn Record.hand_after(self, turns_taken: Size, seat: Seat) -> List<Note> {
  played_since: List<Note> = @board.turns[turns_taken..]
    .filter(turn => turn.seat == seat)
    .filter_map(turn => turn.played_on?.next_note())

  (@hands_left[Int(seat)] + played_since).sorted()
}

pub type Game {
  rng: Rng,
  round: Round,
  decisions: List<Decision> = [],  // Inti's in this round, which are hidden until it's over
  your_turns: List<Round> = [],    // this round as it stood before each of your turns
  pub readonly records: List<Record> = [],
}
  // Nothing is added to the records, which the review shows, while a round is being played.
  claim every method { @round.board.is_over() or identical(@records, old @records) }
  // A record, which a review or practice may show all of, is of a round that's over and never
  // changes.
  claim every record in @records { record.board.is_over() }
  claim every method { (old @records).is_prefix_of(@records) }
  claim not @round.board.is_over() or @your_turns.is_empty()
  // Practice starts from a saved turn, so it never starts out over.
  claim every turn in @your_turns { not turn.board.is_over() }
  claim every record in @records {
    every turn in record.your_turns { not turn.board.is_over() }
  }
  // Only a move changes the totals.
  claim every method except [play_yours, play_computer, play] {
    every pair: Pair { @points(pair) == (old self).points(pair) }
  }

pub type Stage = your_turn | computer_turn | between_rounds | finished

pub fn Game.new(seed: Int) -> Game {
  claim result.records.is_empty() and result.saved_turns().is_empty()
  claim every pair: Pair { result.points(pair) == 0 }

  var rng = random.new(seed)
  round = Round.deal(:you, edit rng)
  Game { rng, round }
}

pub fn Game.board(self) -> read Board { @round.board }

pub spec fn Game.hand_of(self, seat: Seat) -> [Note] { @round.hand_of(seat) }

// The games agree on all that you may know: the board, your hand, the round and the totals.
pub spec fn Game.looks_like(self, other: Game) -> Bool {
  identical(@round.board, other.round.board)
    and @hand_of(:you) == other.hand_of(:you)
    and @records.size == other.records.size
    and every pair: Pair { @points(pair) == other.points(pair) }
}

pub fn Game.stage(self) -> Stage {
  if not @round.board.is_over() {
    if @round.board.to_play == :you { :your_turn } else { :computer_turn }
  } else if @records.size < rounds_per_game {
    :between_rounds
  } else {
    :finished
  }
}

pub fn Game.round_number(self) -> Int {
  @records.size + if @round.board.is_over() { 0 } else { 1 }
}

// The total, as a proof adds it up.
pub spec fn Game.points(self, pair: Pair) -> Int {
  in_play = if @round.board.is_over() { 0 } else { @round.board.points(pair) }
  @records.sum(record => record.board.points(pair)) + in_play
}

// The totals have gained what this move won, and nothing else.
spec fn is_counted_once(before: Game, after: Game, move: Move) -> Bool {
  every pair: Pair {
    after.points(pair) == before.points(pair) + before.round.view().points_won(move, pair)
  }
}

// The round as it stood before each of your turns so far. They move to its record when it's over.
spec fn Game.saved_turns(self) -> [Round] {
  if @round.board.is_over() and @records.last() is some(record) {
    record.your_turns
  } else {
    @your_turns
  }
}

pub fn Game.total(self, pair: Pair) -> Int {
  claim result == @points(pair)

  in_play = if @round.board.is_over() { 0 } else { @round.board.score(pair) }
  @records.sum(record => record.board.score(pair)) + in_play
}

pub fn Game.your_view(self) -> View {
  require @stage() == :your_turn
  claim @round.is_seen_by(:you, result)

  @round.view()
}

// Fails with a Refusal if the move isn't legal, or you may not say no to that note.
pub fn Game.play_yours(edit self, move: Move, denied: Note? = none) {
  require @stage() == :your_turn
  claim succeeds == (old @round).view().allows_turn(move, denied)
  claim if fails reason { (old @round).view().turn_refusal(move, denied) == reason }
  claim if succeeds { @round.board.last_move() == move }
  claim if succeeds and denied is some(note) and not @hand_of(:you).is_empty() {
    @round.board.has_shown_lack(:you, note)
  }

  claim if succeeds { @saved_turns() == (old self).saved_turns() + [old @round] }
  claim if succeeds { is_counted_once(old self, self, move) } else { identical(self, old self) }

  @play(move, denied)
}

pub fn Game.play_computer(edit self) {
  require @stage() == :computer_turn

  // The computer never decides from your view, or from any but that of the player whose turn it is.
  claim before decide(view) {
    view.seat() != :you and (old @round).is_seen_by(view.seat(), view)
  }

  // Only you ever say no.
  claim before Round.play(_, _, denied) { denied is none }

  claim @round.board.last_move() == decide((old @round).view()).move()
  claim @saved_turns() == (old self).saved_turns()
  claim is_counted_once(old self, self, decide((old @round).view()).move())

  decision = decide(@round.view())
  move = decision.move()
  if @round.board.to_play == :inti { @decisions.push(decision) }
  @play(move, none) catch _ { panic("the computer chooses only legal moves") }
}

fn Game.play(edit self, move: Move, denied: Note?) {
  claim if succeeds { identical(@round, round_after(old @round, move, denied)) }
  claim if fails reason { (old @round).view().turn_refusal(move, denied) == reason }
  claim if succeeds { is_counted_once(old self, self, move) } else { identical(self, old self) }

  your_turn: Round? = if @round.board.to_play == :you { @round } else { none }

  // allow(slow-guard): checking that the round is still on costs nothing beside a turn.
  @round.play(move, denied)
  if your_turn is some(before) { @your_turns.push(before) }
  if @round.board.is_over() {
    @records.push(Record {
      board: @round.board,
      decisions: replace(edit @decisions, []),
      your_turns: replace(edit @your_turns, []),
      hands_left: @round.reveal_hands(),
    })
  }
}

pub fn Game.deal_next_round(edit self) {
  require @stage() == :between_rounds
  claim @round.board.to_play == Seat.all[@records.size] and not @round.board.is_over()
  claim @saved_turns().is_empty()

  @round = Round.deal(Seat.all[@records.size], edit @rng)
}

// Returns a separate game to practice in, which stands just before your turn in an earlier round.
// It's only for playing out that round, since its later deals wouldn't be the real ones.
pub fn Game.rewound(self, round_number: Int, turn: Int) -> Game {
  require 1 <= round_number <= @records.size
  require 1 <= turn <= @records[round_number - 1].your_turns.size
  claim identical(result.round, @records[round_number - 1].your_turns[turn - 1])
  claim not result.board().is_over()

  Game {
    rng: @rng,
    round: @records[round_number - 1].your_turns[turn - 1],
    records: copy @records[..round_number - 1],
  }
}
