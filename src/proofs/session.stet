// Proofs that what's printed gives away no other hand, and no face-down tune. They compare two
// games that may differ in all of those. The game never calls them.
part of session

pub fn opening_hides_other_hands(first_seed: Int, second_seed: Int) -> ProofOnly<Bool>
    fails nothing {
  claim result

  (a, b) = (Session.new(first_seed), Session.new(second_seed))
  proof positions_agree(a.game, b.game)

  // The first line names the seed.
  proof_only(not a.game.looks_like(b.game) or a.output[1..] == b.output[1..])
}

// The real games look alike, and so does any practice, which is told beside the real round's
// record.
spec fn look_alike(a: Session, b: Session) -> Bool {
  a.game.looks_like(b.game) and match (a.practice, b.practice) {
    (some(x), some(y)) => x.looks_like(y) and identical(a.game.records, b.game.records)
    (none, none) => true
    else => false
  }
}

// These commands are meant to show other hands, but only from the records of rounds that are over.
spec fn opens_records(command: Command) -> Bool { command is :review(_, _) | :retry(_, _) }

// Other hands can change a reply only through the moves that are made from them, which everyone
// sees. So if the games look alike before and after a line, it gets the same reply in both.
pub fn reply_hides_other_hands(take a: Session, take b: Session, line: Str) -> ProofOnly<Bool>
    fails nothing {
  proved require look_alike(a, b) and a.output == b.output and a.has_ended == b.has_ended
  proved require if opens_records(parse(line)) { identical(a.game.records, b.game.records) }
  claim result

  proof actions_agree(a, b, line)
  spec action = action_for(a.game, a.practice, line)
  a.respond(line)
  b.respond(line)
  proof replies_agree(a, b, action)
  proof_only(not look_alike(a, b) or (a.output == b.output and a.has_ended == b.has_ended))
}

proof fn positions_agree(a: Game, b: Game) {
  claim if a.looks_like(b) and prompt(a) returns x and prompt(b) returns y { x == y }
  claim if a.looks_like(b) and game_lines(a) returns x and game_lines(b) returns y { x == y }
}

proof fn replies_agree(a: Session, b: Session, action: Action) {
  claim if look_alike(a, b)
      and reply(a.game, a.practice, action) returns x
      and reply(b.game, b.practice, action) returns y {
    x == y
  }

  positions_agree(a.game, b.game)
}

proof fn actions_agree(a: Session, b: Session, line: Str) {
  require look_alike(a, b)
  require if opens_records(parse(line)) { identical(a.game.records, b.game.records) }
  claim if action_for(a.game, a.practice, line) returns x
      and action_for(b.game, b.practice, line) returns y {
    x == y
  }

  positions_agree(a.game, b.game)
}

// Once practice has ended, a line does just what it would have done if there had been none.
pub fn ended_practice_leaves_no_trace(
  take a: Session,
  take b: Session,
  line: Str,
) -> ProofOnly<Bool> fails nothing {
  proved require identical(a.game, b.game) and a.output == b.output and a.has_ended == b.has_ended
  proved require not is_practicing(a.practice) and b.practice is none
  claim result

  proof actions_ignore_ended_practice(a.game, a.practice, line)
  spec action = action_for(a.game, none, line)
  a.respond(line)
  b.respond(line)
  prove identical(a.practice, b.practice)
    or (action is :say(_) | :leave and not is_practicing(a.practice) and b.practice is none)

  // If the ended practice is still there, the reply doesn't tell of it.
  proof replies_ignore_ended_practice(a.game, a.practice, action)
  proof_only(identical(a.game, b.game) and a.output == b.output and a.has_ended == b.has_ended)
}

proof fn actions_ignore_ended_practice(game: Game, practice: Game?, line: Str) {
  require not is_practicing(practice)
  claim if action_for(game, practice, line) returns x and action_for(game, none, line) returns y {
    x == y
  }
}

proof fn replies_ignore_ended_practice(game: Game, practice: Game?, action: Action) {
  claim if action is :say(_) | :leave
      and not is_practicing(practice)
      and reply(game, practice, action) returns x
      and reply(game, none, action) returns y {
    x == y
  }
}

// Names what an action makes of the real game, since a claim can't make a call that edits one.
fn game_after(take game: Game, action: Action) -> Game {
  if action is :play(move, denied) { play(edit game, move, denied) }
  if action is :deal { deal(edit game) }
  game
}
