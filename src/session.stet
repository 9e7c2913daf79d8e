// The conversation with the player: one line in, and some lines out.
part proofs/session

import ./command { Command, Denial, Subject, parse }
import ./display
import ./game { Game, rounds_per_game }
import ./phrase { Move }
import ./review
import ./scale { Note }
import ./strategy { decide }
import ./view { Refusal }

const help: Str = embed "help.txt"

pub type Session {
  game: Game,
  practice: Game? = none,
  output: List<Text> = [],
  pub readonly has_ended: Bool = false,
}
  // There's no practice during a real round, so it never takes a move that was meant for one.
  claim @practice is none or @game.board().is_over()
  // Practice is dropped by the line that ends it, so any that's here is under way.
  claim if @practice is some(practice) { not practice.board().is_over() }

// Returns the game that your moves, the hint and the prompt are for.
fn in_play(game: Game, practice: Game?) -> read Game {
  if practice is some(practiced) { practiced } else { game }
}

pub fn Session.new(seed: Int) -> Session {
  var game = Game.new(seed)
  run_computer_turns(edit game)
  Session { output: opening(seed, game), game }
}

// Returns the lines that haven't been printed yet.
pub fn Session.take_output(edit self) -> List<Text> { replace(edit @output, []) }

// This acts first and speaks afterwards, so that a reply depends only on the game before and after.
pub fn Session.respond(edit self, line: Str) {
  spec asked = action_for(old @game, old @practice, line)
  spec practiced = practice_after(old @game, old @practice, asked)
  claim @output == old @output + reply(@game, practiced, asked)
  claim @has_ended == (old @has_ended or asked is :leave)

  // Practice goes on from just where the reply left it, unless that was its end.
  claim if practiced is some(game) and not game.board().is_over() {
    identical(@practice, practiced)
  } else {
    @practice is none
  }

  // Nothing that starts practice, or is typed in it, changes the real game. Only quit leaves it.
  claim if old @practice is not none or parse(line) is :retry(_, _) | :back {
    identical(@game, old @game) and @has_ended == (old @has_ended or parse(line) is :quit)
  }

  // At any other time, the line is for the real game.
  claim if old @practice is none { identical(@game, game_after(old @game, asked)) }

  action = action_for(@game, @practice, line)
  match action {
    :tell(_) => {}
    :play(move, denied) => if edit @practice is some(practice) {
      play(edit practice, move, denied)
    } else {
      play(edit @game, move, denied)
    }
    :deal => deal(edit @game)
    :retry(round, turn) => @practice = @game.rewound(round, turn)
    :back => @practice = none
    :leave => @has_ended = true
  }

  @output.append(reply(@game, @practice, action))
  if @practice is some(practice) and practice.board().is_over() { @practice = none }
}

fn play(edit game: Game, move: Move, denied: Note?) {
  // allow(slow-guard): checking the stage again costs nothing beside a turn.
  game.play_yours(move, denied) catch _ { panic("only a legal move becomes an action") }
  run_computer_turns(edit game)
}

fn deal(edit game: Game) {
  // allow(slow-guard): or beside a deal.
  game.deal_next_round()
  run_computer_turns(edit game)
}

fn run_computer_turns(edit game: Game) {
  while game.stage() == :computer_turn { game.play_computer() }
}

// What a line asks for, at this stage of the game.
type Action =
  | play(Move, denied: Note?)
  | deal
  | retry(round: Int, turn: Int)
  | back
  | leave
  | tell(Topic)  // This one changes nothing.

type Topic = prompt | table | hint | help | review(Subject, round: Int) | objection(Objection)

// Why a line is turned down.
type Objection =
  | unknown_command
  | against_rules(Refusal)
  | round_is_over
  | round_is_not_over
  | not_in_practice
  | no_such_round
  | too_soon_to_review(round: Int)
  | not_played_yet(round: Int)
  | no_such_turn(round: Int, turns: Int)

fn refuse(objection: Objection) -> Action { :tell(:objection(objection)) }

fn action_for(game: Game, practice: Game?, line: Str) -> Action {
  spec played = in_play(game, practice)
  claim if result is :play(move, denied) {
    played.stage() == :your_turn and played.your_view().allows_turn(move, denied)
  }

  claim if result is :deal { played.stage() == :between_rounds }

  // A legal move that you type is never refused.
  claim if parse(line) is :move(move, denial) and played.stage() == :your_turn {
    (result == :play(move, denial.as_note()))
      == (denial != :other_number and played.your_view().allows_turn(move, denial.as_note()))
  }

  match parse(line) {
    :proceed => next_action(in_play(game, practice))
    :move(move, denial) => attempt(in_play(game, practice), move, denial)
    :review(subject, round) => review_action(game, subject, round)
    :retry(round, turn) => retry_action(game, round, turn)
    :back => if practice is not none { :back } else { refuse(:not_in_practice) }
    :hint => hint_action(in_play(game, practice))
    :table => :tell(:table)
    :help => :tell(:help)
    :quit => :leave
    :unknown => refuse(:unknown_command)
  }
}

fn hint_action(game: Game) -> Action {
  if game.stage() == :your_turn { :tell(:hint) } else { refuse(:round_is_over) }
}

// With no round named, this shows the latest one that is over.
fn review_action(game: Game, subject: Subject, round: Int?) -> Action {
  number = round else max(game.records.size, 1)
  if not 1 <= number <= rounds_per_game { return refuse(:no_such_round) }
  if number > game.records.size { return refuse(:too_soon_to_review(number)) }
  :tell(:review(subject, number))
}

// With no round named, this retries the latest.
fn retry_action(game: Game, round: Int?, turn: Int) -> Action {
  if not game.board().is_over() { return refuse(:round_is_not_over) }
  number = round else game.records.size
  if not 1 <= number <= rounds_per_game { return refuse(:no_such_round) }
  record = game.records.get(number - 1) else return refuse(:not_played_yet(number))
  turns = record.your_turns.size
  if not 1 <= turn <= turns { return refuse(:no_such_turn(number, turns)) }
  :retry(number, turn)
}

// An empty line does the next thing, if there's no choice to make.
fn next_action(game: Game) -> Action {
  match game.stage() {
    :your_turn => match game.your_view().playable() {
      [] => :play(:pass, none)
      [only] => :play(:play(only.tune), none)
      else => :tell(:prompt)
    }
    :between_rounds => :deal
    :finished => :leave
    :computer_turn => panic("the computer has played before each prompt")
  }
}

// A move's own refusal comes before that of its no.
fn attempt(game: Game, move: Move, denial: Denial) -> Action {
  if game.stage() != :your_turn { return refuse(:round_is_over) }
  if game.your_view().turn_refusal(move, denial.as_note()) is some(refusal) {
    return refuse(:against_rules(refusal))
  }

  if denial == :other_number { return refuse(:against_rules(:not_your_note)) }
  :play(move, denial.as_note())
}

fn opening(seed: Int, game: Game) -> List<Text> {
  title: List<Text> = ["Half a Scale Each (seed {seed})", ""]
  title + help_lines() + news(game, none)
}

// Tells what came of an action, from the game and the practice as they stand afterwards. If the
// action has just ended the practice, this is the last that's told of it.
fn reply(game: Game, practice: Game?, action: Action) -> List<Text> {
  match action {
    :play(_, _) => [""] + news(game, practice)
    :deal => ["", deal_line(game)] + news(game, practice)
    :retry(round, turn) => [
      "",
      "Back to your turn {turn} of round {round}. This is practice, and doesn't count.",
    ] + position_lines(game, practice)
    :back => position_lines(game, practice)
    :leave => ["Thanks for playing."]
    :tell(topic) => topic_lines(game, practice, topic)
  }
}

fn topic_lines(game: Game, practice: Game?, topic: Topic) -> List<Text> {
  played = in_play(game, practice)
  lines: List<Text> = match topic {
    :prompt => []
    :table => return position_lines(game, practice)
    :hint => review.hint_lines(decide(played.your_view()))
    :help => help_lines()
    :review(:inti, round) => review.review_lines(round, game.records[round - 1])
    :review(:you, round) => review.your_review_lines(round, game.records[round - 1])
    :objection(objection) => [objection_message(objection)]
  }

  lines + [prompt(played)]
}

fn help_lines() -> List<Text> { help.lines().map(line => "{line}") }

fn objection_message(objection: Objection) -> Text {
  match objection {
    :unknown_command => "Type a tune's letter, or help for the rules and commands."
    :against_rules(refusal) => display.refusal_message(refusal)
    :round_is_over => "The round is over."
    :round_is_not_over => "Finish this round first."
    :not_in_practice => "You aren't in practice."
    :no_such_round => "The rounds are 1 to {rounds_per_game}."
    :too_soon_to_review(round) =>
      "The review shows Inti's cards, so it waits until round {round} is over."
    :not_played_yet(round) => "Round {round} hasn't been played."
    :no_such_turn(round, turns) => "Your turns in round {round} were 1 to {turns}."
  }
}

fn deal_line(game: Game) -> Text {
  leader = game.board().turns.first()?.seat else game.board().to_play
  "Round {game.round_number()} is dealt, and {leader.title} leads."
}

// Tells of your latest turn and those after it, or of all if you haven't had one.
fn news(game: Game, practice: Game?) -> List<Text> {
  board = in_play(game, practice).board()
  told = board.turns.find_last_where(turn => turn.seat == :you) else 0
  display.untold_turn_lines(board, told) + position_lines(game, practice)
}

// Shows where things stand, and asks for the next line.
fn position_lines(game: Game, practice: Game?) -> List<Text> {
  if practice is some(practiced) {
    practice_lines(practiced, game)
  } else {
    game_lines(game) + [prompt(game)]
  }
}

fn practice_lines(practice: Game, real: Game) -> List<Text> {
  number = practice.round_number()
  points = display.scores(pair => practice.board().score(pair))
  if practice.stage() == :your_turn {
    heading: List<Text> = ["", "--- Practice of round {number}. Points: {points} ---"]
    return heading + display.table_lines(practice.your_view()) + [prompt(practice)]
  }

  real_points = display.scores(pair => real.records[number - 1].board.score(pair))
  [
    "",
    "=== Practice is over: {points} ===",
    "The real round {number}: {real_points}.",
    prompt(real),
  ]
}

fn game_lines(game: Game) -> List<Text> {
  number = game.round_number()
  totals = display.scores(pair => game.total(pair))
  if game.stage() == :your_turn {
    heading: List<Text> = ["", "--- Round {number} of {rounds_per_game}. Score: {totals} ---"]
    return heading + display.table_lines(game.your_view())
  }

  points = display.scores(pair => game.board().score(pair))
  var lines: List<Text> = ["", "=== Round {number} is over: {points} ===", "Score: {totals}."]
  if game.stage() == :finished { lines.push(verdict(game.total(:us) - game.total(:them))) }
  lines
}

fn verdict(lead: Int) -> Text {
  if lead == 0 { return "The game is a draw." }
  winners = if lead > 0 { "You and Inti" } else { "Killa and Wayra" }
  "{winners} win by {lead.abs().with_noun("point", "points")}!"
}

fn prompt(game: Game) -> Text {
  match game.stage() {
    :your_turn => display.prompt(game.your_view())
    :between_rounds => "Type review, review me or retry, or press Enter for the next round."
    :finished => "Type review, review me or retry, or press Enter to leave."
    :computer_turn => panic("the computer has played before each prompt")
  }
}
