// Proofs that what's printed gives away no other hand, and no face-down tune. They compare two
// games that may differ in all of those. The game never calls them.
part of session

pub fn opening_hides_other_hands(first_seed: Int, second_seed: Int) -> ProofOnly<Bool>
    fails nothing {
  claim result

  (a, b) = (Session.new(first_seed), Session.new(second_seed))

  // The first line names the seed.
  proof_only(not a.game.looks_like(b.game) or a.output[1..] == b.output[1..])
}

// The real games look alike, and so does any practice, which is told beside the real round's
// record.
spec fn look_alike(a: Game, a_practice: Game?, b: Game, b_practice: Game?) -> Bool {
  a.looks_like(b) and match (a_practice, b_practice) {
    (some(x), some(y)) => x.looks_like(y) and identical(a.records, b.records)
    (none, none) => true
    else => false
  }
}

// These commands are meant to show other hands, but only from the records of rounds that are over.
spec fn opens_records(command: Command) -> Bool { command is :review(_, _) | :retry(_, _) }

// Other hands can change a reply only through the moves that are made from them, which everyone
// sees. So if the games look alike before and after a line, it gets the same reply in both.
pub fn reply_hides_other_hands(take a: Session, take b: Session, line: Str) -> ProofOnly<Bool>
    fails nothing {
  proved require look_alike(a.game, a.practice, b.game, b.practice)
  proved require a.output == b.output and a.has_ended == b.has_ended
  proved require if opens_records(parse(line)) { identical(a.game.records, b.game.records) }
  claim result

  proof actions_agree(a, b, line)
  action = action_for(a.game, a.practice, line)
  a_practice = practice_after(a.game, a.practice, action)
  b_practice = practice_after(b.game, b.practice, action)
  a.respond(line)
  b.respond(line)
  proof replies_agree(a.game, a_practice, b.game, b_practice, action)
  proof_only(
    not look_alike(a.game, a_practice, b.game, b_practice)
      or (a.output == b.output and a.has_ended == b.has_ended)
  )
}

proof fn replies_agree(a: Game, a_practice: Game?, b: Game, b_practice: Game?, action: Action) {
  require if action is :tell(:review(_, _)) { identical(a.records, b.records) }
  claim if look_alike(a, a_practice, b, b_practice)
      and reply(a, a_practice, action) returns x
      and reply(b, b_practice, action) returns y {
    x == y
  }
}

proof fn actions_agree(a: Session, b: Session, line: Str) {
  require look_alike(a.game, a.practice, b.game, b.practice)
  require if opens_records(parse(line)) { identical(a.game.records, b.game.records) }
  claim if action_for(a.game, a.practice, line) returns x
      and action_for(b.game, b.practice, line) returns y {
    x == y
  }
}

// Once a line has ended practice, the next does just what it would have done if there had been
// none.
pub fn ended_practice_leaves_no_trace(
  take a: Session,
  take b: Session,
  last_of_practice: Str,
  line: Str,
) -> ProofOnly<Bool> fails nothing {
  proved require identical(a.game, b.game) and a.has_ended == b.has_ended
  proved require a.practice is not none and b.practice is none
  claim result

  a.respond(last_of_practice)
  if a.practice is some(practice) and not practice.board().is_over() { return proof_only(true) }
  _ = a.take_output()
  _ = b.take_output()
  a.respond(line)
  b.respond(line)
  proof_only(identical(a, b))
}

// Names what an action makes of the real game, since a claim can't make a call that edits one.
fn game_after(take game: Game, action: Action) -> Game {
  if action is :play(move, denied) { play(edit game, move, denied) }
  if action is :deal { deal(edit game) }
  game
}

// Names what an action makes of the practice, before one that it has ended is dropped.
fn practice_after(game: Game, practice: Game?, action: Action) -> Game? {
  if action is :retry(round, turn) { return game.rewound(round, turn) }
  if action is :back { return none }
  game_after(try practice, action)
}
