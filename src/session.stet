// The conversation with the player: one line in, and some lines out. It carries out the action that
// a line asks for, on the real game or on practice.
part proofs/session

import ./actions { Action, action_for }
import ./command { Command, parse }
import ./game { Game }
import ./phrase { Move }
import ./replies { opening, reply }
import ./scale { Note }

pub type Session {
  game: Game,
  practice: Game? = none,
  output: List<Text> = [],
  pub readonly has_ended: Bool = false,
}
  // There's no practice during a real round, so it never takes a move that was meant for one.
  claim @practice is none or @game.board().is_over()
  // Practice is dropped by the line that ends it, so any that's here is under way.
  claim if @practice is some(practice) { not practice.board().is_over() }

pub fn Session.new(seed: Int) -> Session {
  var game = Game.new(seed)
  run_computer_turns(edit game)
  Session { output: opening(seed, game), game }
}

// Returns the lines that haven't been printed yet.
pub fn Session.take_output(edit self) -> List<Text> { replace(edit @output, []) }

// This acts first and speaks afterwards, so that a reply depends only on the game before and after.
pub fn Session.respond(edit self, line: Str) {
  spec asked = action_for(old @game, old @practice, line)
  spec practiced = practice_after(old @game, old @practice, asked)
  claim @output == old @output + reply(@game, practiced, asked)
  claim @has_ended == (old @has_ended or asked is :leave)

  // Practice goes on from just where the reply left it, unless that was its end.
  claim if practiced is some(game) and not game.board().is_over() {
    identical(@practice, practiced)
  } else {
    @practice is none
  }

  // Nothing that starts practice, or is typed in it, changes the real game. Only quit leaves it.
  claim if old @practice is not none or parse(line) is :retry(_, _) | :back {
    identical(@game, old @game) and @has_ended == (old @has_ended or parse(line) is :quit)
  }

  // At any other time, the line is for the real game.
  claim if old @practice is none { identical(@game, game_after(old @game, asked)) }

  action = action_for(@game, @practice, line)
  match action {
    :tell(_) => {}
    :play(move, denied) => if edit @practice is some(practice) {
      play(edit practice, move, denied)
    } else {
      play(edit @game, move, denied)
    }
    :deal => deal(edit @game)
    :retry(round, turn) => @practice = @game.rewound(round, turn)
    :back => @practice = none
    :leave => @has_ended = true
  }

  @output.append(reply(@game, @practice, action))
  if @practice is some(practice) and practice.board().is_over() { @practice = none }
}

fn play(edit game: Game, move: Move, denied: Note?) {
  // allow(slow-guard): checking the stage again costs nothing beside a turn.
  game.play_yours(move, denied) catch _ { panic("only a legal move becomes an action") }
  run_computer_turns(edit game)
}

fn deal(edit game: Game) {
  // allow(slow-guard): or beside a deal.
  game.deal_next_round()
  run_computer_turns(edit game)
}

fn run_computer_turns(edit game: Game) {
  while game.stage() == :computer_turn { game.play_computer() }
}
