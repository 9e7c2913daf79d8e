// Proofs that compare two games. The game never calls these.
part of game

// If a computer player holds the same hand in two games that look alike, they make the same move,
// whatever the other hands, the face-down tunes and the deals to come.
pub fn computer_ignores_other_hands(take a: Game, take b: Game) -> ProofOnly<Bool> fails nothing {
  require a.stage() == :computer_turn and b.stage() == :computer_turn
  proved require identical(a.round.board, b.round.board)
  proved require a.hand_of(a.round.board.to_play) == b.hand_of(b.round.board.to_play)
  claim result

  a.play_computer()
  b.play_computer()
  proof_only(a.round.board.last_move() == b.round.board.last_move())
}

// If the round stands the same in two games, the same move of yours leaves it the same in both, and
// so does a computer's turn. So practice goes as the real round did, while you repeat your moves.
pub fn same_move_has_same_outcome(
  take a: Game,
  take b: Game,
  yours: Move,
  denied: Note?,
) -> ProofOnly<Bool> fails nothing {
  proved require identical(a.round, b.round) and not a.round.board.is_over()
  claim result

  if a.stage() == :your_turn {
    a.play_yours(yours, denied) catch _ {}
    b.play_yours(yours, denied) catch _ {}
  } else {
    a.play_computer()
    b.play_computer()
  }

  proof_only(identical(a.round, b.round))
}

// Names what a legal move makes of a round, since a claim can't make a call that edits one.
fn round_after(take round: Round, move: Move, denied: Note?) -> Round {
  round.play(move, denied) catch _ {}
  round
}
