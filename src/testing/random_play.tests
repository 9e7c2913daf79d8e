// Plays at random, for tests of what holds in any round.
import random { Rng }
import ../phrase { Move }
import ../round { Round }
import ../scale { Note, Seat }
import ../view { View }

// Returns a legal move.
pub fn random_move(view: View, edit rng: Rng) -> Move {
  rng.choice(view.playable()).map(phrase => Move.play(phrase.tune)) else Move.pass
}

// Returns a note that the player may say no to along with this move, if there is one.
pub fn random_denial(view: View, move: Move, edit rng: Rng) -> Note? {
  rng.choice(view.seat().half.notes.filter(note => view.turn_refusal(move, note) is none))
}

// Deals a round, and has `take_turn` make each move. Returns the round as it ended.
pub fn play_round(seed: Int, leader: Seat, take_turn: fn(edit Round, edit Rng)) -> Round {
  var rng = random.new(seed)
  var round = Round.deal(leader, edit rng)
  while not round.board.is_over() { take_turn(edit round, edit rng) }
  round
}

// Calls `inspect` before each turn of a round of random moves.
pub fn each_position(seed: Int, leader: Seat, inspect: fn(Round)) {
  _ = play_round(seed, leader, (edit round, edit rng) => {
    inspect(round)
    round.play(random_move(round.view(), edit rng))
  })
}
