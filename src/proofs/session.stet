// Proofs that what's printed gives away no other hand, and no face-down tune. They compare two
// games that may differ in all of those. The game never calls them.
part of session

pub fn opening_hides_other_hands(first_seed: Int, second_seed: Int) -> ProofOnly<Bool>
    fails nothing {
  claim result

  (a, b) = (Session.new(first_seed), Session.new(second_seed))
  proof positions_agree(a.game, b.game)

  // The first line names the seed.
  proof_only(not a.game.looks_like(b.game) or a.output[1..] == b.output[1..])
}

// Other hands can change a reply only through the moves that are made from them, which everyone
// sees. So if the games look alike before and after a line, it gets the same reply in both.
pub fn reply_hides_other_hands(take a: Session, take b: Session, line: Str) -> ProofOnly<Bool>
    fails nothing {
  proved require a.game.looks_like(b.game) and a.output == b.output and a.has_ended == b.has_ended

  // A review is meant to show other hands, but only from the records of rounds that are over.
  proved require if parse(line) is :review(_, _) { identical(a.game.records, b.game.records) }
  claim result

  proof actions_agree(a.game, b.game, line)
  spec action = action_for(a.game, line)
  a.respond(line)
  b.respond(line)
  proof replies_agree(a.game, b.game, action)
  proof_only(not a.game.looks_like(b.game) or (a.output == b.output and a.has_ended == b.has_ended))
}

proof fn positions_agree(a: Game, b: Game) {
  claim if a.looks_like(b) and prompt(a) returns x and prompt(b) returns y { x == y }
  claim if a.looks_like(b) and position_lines(a) returns x and position_lines(b) returns y {
    x == y
  }
}

proof fn replies_agree(a: Game, b: Game, action: Action) {
  claim if a.looks_like(b) and reply(a, action) returns x and reply(b, action) returns y { x == y }

  positions_agree(a, b)
}

proof fn actions_agree(a: Game, b: Game, line: Str) {
  require a.looks_like(b)
  require if parse(line) is :review(_, _) { identical(a.records, b.records) }
  claim if action_for(a, line) returns x and action_for(b, line) returns y { x == y }

  positions_agree(a, b)
}
