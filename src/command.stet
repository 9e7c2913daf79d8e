// Reads a line that the player typed, without looking at the game.
import ./phrase { Move }
import ./scale { Note }
import ./tunes { Tune }

// Whose play a review goes over.
pub type Subject = inti | you

// What you said no to, along with a move.
pub type Denial = nothing | note(Note) | other_number

pub fn Denial.as_note(self) -> Note? {
  if self is :note(note) { note } else { none }
}

pub type Command =
  | proceed
  | move(Move, Denial)
  | review(Subject, round: Int?)
  | retry(round: Int?, turn: Int)
  | back
  | hint
  | table
  | help
  | quit
  | unknown

pub fn parse(line: Str) -> Command {
  words = line.lower_ascii()
  match words.words().list() {
    [] => :proceed
    ["review"] => :review(:inti, none)
    ["review", "me"] => :review(:you, none)
    ["review", "me", round] => :review(:you, round.to_int() else return :unknown)
    ["review", round] => :review(:inti, round.to_int() else return :unknown)
    ["retry"] => :retry(none, 1)
    ["retry", round] => :retry(round.to_int() else return :unknown, 1)
    ["retry", round, turn] =>
      :retry(round.to_int() else return :unknown, turn.to_int() else return :unknown)
    ["back"] => :back
    ["hint"] => :hint
    ["table"] => :table
    ["help" | "h" | "?"] => :help
    ["quit" | "q"] => :quit
    [word] => :move(parse_move(word) else return :unknown, :nothing)
    [word, "no", number] =>
      :move(parse_move(word) else return :unknown, parse_denial(number) else return :unknown)
    else => :unknown
  }
}

fn parse_move(word: Str) -> Move? {
  if word == "pass" { return :pass }
  :play(try Tune.all.first_where(tune => word == tune.letter() or word == tune.name))
}

fn parse_denial(word: Str) -> Denial? {
  if not is_whole_number(word) { return none }
  if word.to_int() is some(number) and Note.of(number) is some(note) {
    :note(note)
  } else {
    :other_number
  }
}

// It may be too large for an Int.
fn is_whole_number(word: Str) -> Bool {
  digits = word.strip_prefix("-") else word.trim_prefix("+")
  not digits.is_empty() and digits.bytes.all(byte => byte.is_digit())
}
