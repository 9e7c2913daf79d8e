// Works out what a typed line asks for, at this stage of the game. It changes and words nothing.
import ./command { Denial, Subject, parse }
import ./game { Game, rounds_per_game }
import ./phrase { Move }
import ./scale { Note }
import ./view { Refusal }

pub type Action =
  | play(Move, denied: Note?)
  | deal
  | retry(round: Int, turn: Int)
  | back
  | leave
  | tell(Topic)  // This one changes nothing.

pub type Topic = prompt | table | hint | help | review(Subject, round: Int) | objection(Objection)

// Why a line is turned down.
pub type Objection =
  | unknown_command
  | against_rules(Refusal)
  | round_is_over
  | round_is_not_over
  | not_in_practice
  | no_such_round
  | too_soon_to_review(round: Int)
  | not_played_yet(round: Int)
  | no_such_turn(round: Int, turns: Int)

// Returns the game that your moves, the hint and the prompt are for.
pub fn in_play(game: Game, practice: Game?) -> read Game {
  if practice is some(practiced) { practiced } else { game }
}

fn refuse(objection: Objection) -> Action { :tell(:objection(objection)) }

pub fn action_for(game: Game, practice: Game?, line: Str) -> Action {
  spec played = in_play(game, practice)
  claim if result is :play(move, denied) {
    played.stage() == :your_turn and played.your_view().allows_turn(move, denied)
  }

  claim if result is :deal { played.stage() == :between_rounds }

  // A legal move that you type is never refused.
  claim if parse(line) is :move(move, denial) and played.stage() == :your_turn {
    (result == :play(move, denial.as_note()))
      == (denial != :other_number and played.your_view().allows_turn(move, denial.as_note()))
  }

  match parse(line) {
    :proceed => next_action(in_play(game, practice))
    :move(move, denial) => attempt(in_play(game, practice), move, denial)
    :review(subject, round) => review_action(game, subject, round)
    :retry(round, turn) => retry_action(game, round, turn)
    :back => if practice is not none { :back } else { refuse(:not_in_practice) }
    :hint => hint_action(in_play(game, practice))
    :table => :tell(:table)
    :help => :tell(:help)
    :quit => :leave
    :unknown => refuse(:unknown_command)
  }
}

fn hint_action(game: Game) -> Action {
  if game.stage() == :your_turn { :tell(:hint) } else { refuse(:round_is_over) }
}

// With no round named, this shows the latest one that is over.
fn review_action(game: Game, subject: Subject, round: Int?) -> Action {
  number = round else max(game.records.size, 1)
  if not 1 <= number <= rounds_per_game { return refuse(:no_such_round) }
  if number > game.records.size { return refuse(:too_soon_to_review(number)) }
  :tell(:review(subject, number))
}

// With no round named, this retries the latest.
fn retry_action(game: Game, round: Int?, turn: Int) -> Action {
  if not game.board().is_over() { return refuse(:round_is_not_over) }
  number = round else game.records.size
  if not 1 <= number <= rounds_per_game { return refuse(:no_such_round) }
  record = game.records.get(number - 1) else return refuse(:not_played_yet(number))
  turns = record.your_turns.size
  if not 1 <= turn <= turns { return refuse(:no_such_turn(number, turns)) }
  :retry(number, turn)
}

// An empty line does the next thing, if there's no choice to make.
fn next_action(game: Game) -> Action {
  match game.stage() {
    :your_turn => match game.your_view().playable() {
      [] => :play(:pass, none)
      [only] => :play(:play(only.tune), none)
      else => :tell(:prompt)
    }
    :between_rounds => :deal
    :finished => :leave
    :computer_turn => panic("the computer has played before each prompt")
  }
}

// A move's own refusal comes before that of its no.
fn attempt(game: Game, move: Move, denial: Denial) -> Action {
  if game.stage() != :your_turn { return refuse(:round_is_over) }
  if game.your_view().turn_refusal(move, denial.as_note()) is some(refusal) {
    return refuse(:against_rules(refusal))
  }

  if denial == :other_number { return refuse(:against_rules(:not_your_note)) }
  :play(move, denial.as_note())
}
