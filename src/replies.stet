// Words the reply to each action.
import ./actions { Action, Objection, Topic, in_play }
import ./display
import ./game { Game, rounds_per_game }
import ./review
import ./strategy { decide }

const help: Str = embed "help.txt"

pub fn opening(seed: Int, game: Game) -> List<Text> {
  title: List<Text> = ["Half a Scale Each (seed {seed})", ""]
  title + help_lines() + news(game, none)
}

// Tells what came of an action, from the game and the practice as they stand afterwards. If the
// action has just ended the practice, this is the last that's told of it.
pub fn reply(game: Game, practice: Game?, action: Action) -> List<Text> {
  match action {
    :play(_, _) => [""] + news(game, practice)
    :deal => ["", deal_line(game)] + news(game, practice)
    :retry(round, turn) => [
      "",
      "Back to your turn {turn} of round {round}. This is practice, and doesn't count.",
    ] + position_lines(game, practice)
    :back => position_lines(game, practice)
    :leave => ["Thanks for playing."]
    :tell(topic) => topic_lines(game, practice, topic)
  }
}

fn topic_lines(game: Game, practice: Game?, topic: Topic) -> List<Text> {
  played = in_play(game, practice)
  lines: List<Text> = match topic {
    :prompt => []
    :table => return position_lines(game, practice)
    :hint => review.hint_lines(decide(played.your_view()))
    :help => help_lines()
    :review(:inti, round) => review.review_lines(round, game.records[round - 1])
    :review(:you, round) => review.your_review_lines(round, game.records[round - 1])
    :objection(objection) => [objection_message(objection)]
  }

  lines + [prompt(played)]
}

fn help_lines() -> List<Text> { help.lines().map(line => "{line}") }

fn objection_message(objection: Objection) -> Text {
  match objection {
    :unknown_command => "Type a tune's letter, or help for the rules and commands."
    :against_rules(refusal) => display.refusal_message(refusal)
    :round_is_over => "The round is over."
    :round_is_not_over => "Finish this round first."
    :not_in_practice => "You aren't in practice."
    :no_such_round => "The rounds are 1 to {rounds_per_game}."
    :too_soon_to_review(round) =>
      "The review shows Inti's cards, so it waits until round {round} is over."
    :not_played_yet(round) => "Round {round} hasn't been played."
    :no_such_turn(round, turns) => "Your turns in round {round} were 1 to {turns}."
  }
}

fn deal_line(game: Game) -> Text {
  leader = game.board().turns.first()?.seat else game.board().to_play
  "Round {game.round_number()} is dealt, and {leader.title} leads."
}

// Tells of your latest turn and those after it, or of all if you haven't had one.
fn news(game: Game, practice: Game?) -> List<Text> {
  turns = in_play(game, practice).board().turns
  your_latest = turns.find_last_where(turn => turn.seat == :you) else 0
  display.turn_lines(turns[your_latest..]) + position_lines(game, practice)
}

// Shows where things stand, and asks for the next line.
fn position_lines(game: Game, practice: Game?) -> List<Text> {
  if practice is some(practiced) {
    practice_lines(practiced, game)
  } else {
    game_lines(game) + [prompt(game)]
  }
}

fn practice_lines(practice: Game, real: Game) -> List<Text> {
  number = practice.round_number()
  points = display.scores(pair => practice.board().score(pair))
  if practice.stage() == :your_turn {
    heading: List<Text> = ["", "--- Practice of round {number}. Points: {points} ---"]
    return heading + display.table_lines(practice.your_view()) + [prompt(practice)]
  }

  real_points = display.scores(pair => real.records[number - 1].board.score(pair))
  [
    "",
    "=== Practice is over: {points} ===",
    "The real round {number}: {real_points}.",
    prompt(real),
  ]
}

fn game_lines(game: Game) -> List<Text> {
  number = game.round_number()
  totals = display.scores(pair => game.total(pair))
  if game.stage() == :your_turn {
    heading: List<Text> = ["", "--- Round {number} of {rounds_per_game}. Score: {totals} ---"]
    return heading + display.table_lines(game.your_view())
  }

  points = display.scores(pair => game.board().score(pair))
  var lines: List<Text> = ["", "=== Round {number} is over: {points} ===", "Score: {totals}."]
  if game.stage() == :finished { lines.push(verdict(game.total(:us) - game.total(:them))) }
  lines
}

fn verdict(lead: Int) -> Text {
  if lead == 0 { return "The game is a draw." }
  winners = if lead > 0 { "You and Inti" } else { "Killa and Wayra" }
  "{winners} win by {lead.abs().with_noun("point", "points")}!"
}

fn prompt(game: Game) -> Text {
  match game.stage() {
    :your_turn => display.prompt(game.your_view())
    :between_rounds => "Type review, review me or retry, or press Enter for the next round."
    :finished => "Type review, review me or retry, or press Enter to leave."
    :computer_turn => panic("the computer has played before each prompt")
  }
}
