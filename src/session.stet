// The conversation with the player: one line in, and some lines out.
part proofs/session

import ./display
import ./game { Game, Record, rounds_per_game }
import ./phrase { Move }
import ./review
import ./strategy { decide }
import ./tunes { Tune }

const help: Str = embed "help.txt"

// Whose play a review goes over.
type Subject = inti | you

type Command =
  | proceed
  | move(Move)
  | review(Subject, round: Int?)
  | hint
  | table
  | help
  | quit
  | unknown

fn parse(line: Str) -> Command {
  words = line.lower_ascii()
  match words.words().list() {
    [] => :proceed
    ["pass"] => :move(:pass)
    ["review"] => :review(:inti, none)
    ["review", "me"] => :review(:you, none)
    ["review", "me", round] => :review(:you, round.to_int() else return :unknown)
    ["review", round] => :review(:inti, round.to_int() else return :unknown)
    ["hint"] => :hint
    ["table"] => :table
    ["help" | "h" | "?"] => :help
    ["quit" | "q"] => :quit
    [word] => {
      tune = Tune.all.first_where(tune => word == tune.letter() or word == tune.name)
      if tune is some(named) { :move(:play(named)) } else { :unknown }
    }
    else => :unknown
  }
}

pub type Session { game: Game, output: List<Text> = [], pub readonly has_ended: Bool = false }

pub fn Session.new(seed: Int) -> Session {
  var game = Game.new(seed)
  run_computer_turns(edit game)
  title: List<Text> = ["Half a Scale Each (seed {seed})", ""]
  Session { output: title + help_lines() + news(game) + [prompt(game)], game }
}

// Returns the lines that haven't been printed yet.
pub fn Session.take_output(edit self) -> List<Text> { replace(edit @output, []) }

// This acts first and speaks afterwards, so that a reply depends only on the game before and after.
pub fn Session.respond(edit self, line: Str) {
  claim @output == old @output + reply(@game, action_for(old @game, line))
  claim @has_ended == (old @has_ended or action_for(old @game, line) is :leave)

  action = action_for(@game, line)
  match action {
    :say(_) => {}
    // allow(slow-guard): checking the stage again costs nothing beside a turn.
    :play(move) => @game.play_yours(move) catch _ { panic("only a legal move becomes an action") }
    // allow(slow-guard): or beside a deal.
    :deal => @game.deal_next_round()
    :leave => @has_ended = true
  }

  run_computer_turns(edit @game)
  @output.append(reply(@game, action))
}

fn run_computer_turns(edit game: Game) {
  while game.stage() == :computer_turn { game.play_computer() }
}

// What a line asks for, at this stage of the game.
type Action = say(List<Text>) | play(Move) | deal | leave

fn action_for(game: Game, line: Str) -> Action {
  claim if result is :play(move) { game.stage() == :your_turn and game.your_view().allows(move) }
  claim if result is :deal { game.stage() == :between_rounds }

  // A legal move that you type is never refused.
  claim if parse(line) is :move(move) and game.stage() == :your_turn {
    (result == :play(move)) == game.your_view().allows(move)
  }

  match parse(line) {
    :proceed => next_action(game)
    :move(move) => attempt(game, move)
    :review(subject, round) => :say(review_lines(game.records, subject, round))
    :hint => :say(hint_lines(game))
    :table => :say(position_lines(game))
    :help => :say(help_lines())
    :quit => :leave
    :unknown => :say(["Type a tune's letter, or help for the rules and commands."])
  }
}

fn help_lines() -> List<Text> { help.lines().map(line => "{line}") }

fn hint_lines(game: Game) -> List<Text> {
  if game.stage() != :your_turn { return ["The round is over."] }
  review.hint_lines(decide(game.your_view()))
}

// With no round named, this shows the latest one that is over.
fn review_lines(records: [Record], subject: Subject, round: Int?) -> List<Text> {
  number = round else max(records.size, 1)
  if not 1 <= number <= rounds_per_game { return ["The rounds are 1 to {rounds_per_game}."] }
  record = records.get(number - 1)
    else return ["The review shows Inti's cards, so it waits until round {number} is over."]

  match subject {
    :inti => review.review_lines(number, record)
    :you => review.your_review_lines(number, record)
  }
}

// An empty line does the next thing, if there's no choice to make.
fn next_action(game: Game) -> Action {
  match game.stage() {
    :your_turn => match game.your_view().playable() {
      [] => :play(:pass)
      [only] => :play(:play(only.tune))
      else => :say([])
    }
    :between_rounds => :deal
    :finished => :leave
    :computer_turn => panic("the computer has played before each prompt")
  }
}

fn attempt(game: Game, move: Move) -> Action {
  if game.stage() != :your_turn { return :say(["The round is over."]) }
  refusal = game.your_view().refusal(move) else return :play(move)
  :say([display.refusal_message(refusal)])
}

// Tells what came of an action, from the game as it stands afterwards.
fn reply(game: Game, action: Action) -> List<Text> {
  lines: List<Text> = match action {
    :say(said) => said
    :play(_) => [""] + news(game)
    :deal => ["", deal_line(game)] + news(game)
    :leave => return ["Thanks for playing."]
  }

  lines + [prompt(game)]
}

fn deal_line(game: Game) -> Text {
  leader = game.board().turns.first()?.seat else game.board().to_play
  "Round {game.round_number()} is dealt, and {leader.title} leads."
}

// Tells of your latest turn and those after it, or of all if you haven't had one.
fn news(game: Game) -> List<Text> {
  told = game.board().turns.find_last_where(turn => turn.seat == :you) else 0
  display.untold_turn_lines(game.board(), told) + position_lines(game)
}

fn position_lines(game: Game) -> List<Text> {
  number = game.round_number()
  totals = display.scores(pair => game.total(pair))
  if game.stage() == :your_turn {
    heading: List<Text> = ["", "--- Round {number} of {rounds_per_game}. Score: {totals} ---"]
    return heading + display.table_lines(game.your_view())
  }

  points = display.scores(pair => game.board().score(pair))
  var lines: List<Text> = ["", "=== Round {number} is over: {points} ===", "Score: {totals}."]
  if game.stage() == :finished { lines.push(verdict(game.total(:us) - game.total(:them))) }
  lines
}

fn verdict(lead: Int) -> Text {
  if lead == 0 { return "The game is a draw." }
  winners = if lead > 0 { "You and Inti" } else { "Killa and Wayra" }
  "{winners} win by {lead.abs().with_noun("point", "points")}!"
}

fn prompt(game: Game) -> Text {
  match game.stage() {
    :your_turn => display.prompt(game.your_view())
    :between_rounds => "Type review to see why Inti played so, or press Enter for the next round."
    :finished => "Type review to see why Inti played so, or press Enter to leave."
    :computer_turn => panic("the computer has played before each prompt")
  }
}
