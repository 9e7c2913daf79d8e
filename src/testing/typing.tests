// Types lines into a session, and reads its replies.
import random { Rng }
import ./random_play { random_denial, random_move }
import ../game { Game }
import ../phrase { Move }
import ../session { Session, real_game }

pub const next_round_prompt = "Type review, review me or retry, or press Enter for the next round."

// Types a line, and returns only what it printed.
pub fn reply_to(edit session: Session, line: Str) -> List<Text> {
  _ = session.take_output()
  session.respond(line)
  session.take_output()
}

// Types each line of `input` in a new game.
pub fn session_after(seed: Int, input: Str) -> Session {
  var session = Session.new(seed)
  for line in input.lines() { session.respond(line) }
  session
}

// Types each line of `input` in a new game, and returns the reply to the last.
pub fn last_reply(seed: Int, input: Str) -> List<Text> {
  var session = Session.new(seed), reply = List<Text>()
  for line in input.lines() { reply = reply_to(edit session, line) }
  reply
}

// Returns what you would type to make this move.
pub fn word_for(move: Move) -> Str {
  if move is :play(tune) { tune.name } else { "pass" }
}

// Returns a legal move, with a true no if one is wanted and there is one.
pub fn random_line(game: Game, you_say_no: Bool, edit rng: Rng) -> Text {
  view = game.your_view()
  move = random_move(view, edit rng)
  word = word_for(move)
  if not you_say_no { return word }
  "{word} no {random_denial(view, move, edit rng) else return word}"
}

// Plays your first legal move each turn, until the round is over.
pub fn finish_round(edit session: Session) {
  while real_game(session).stage() == :your_turn {
    session.respond(real_game(session).your_view().playable().first()?.tune.name else "pass")
  }
}

// Returns what a review says under this heading, up to the next blank line.
pub fn turn_in(review: [Text], heading: Str) -> List<Text> {
  rest = review[(review.find(heading) else panic("no such turn")) + 1..]
  copy rest[..rest.find("") else panic("a blank line ends each turn")]
}
