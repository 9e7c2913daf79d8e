// Proofs that compare two games. The game never calls these.
part of game

// If a computer player holds the same hand in two games that look alike, they make the same move,
// whatever the other hands, the face-down tunes and the deals to come.
pub fn computer_ignores_other_hands(take a: Game, take b: Game) -> ProofOnly<Bool> fails nothing {
  require a.stage() == :computer_turn and b.stage() == :computer_turn
  proved require identical(a.round.board, b.round.board)
  proved require a.hand_of(a.round.board.to_play) == b.hand_of(b.round.board.to_play)
  claim result

  a.play_computer()
  b.play_computer()
  proof_only(a.round.board.last_move() == b.round.board.last_move())
}
