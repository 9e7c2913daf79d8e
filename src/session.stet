// The conversation with the player: one line in, and some lines out.
import ./display
import ./game { Game, rounds_per_game }
import ./phrase { Move }
import ./review
import ./strategy { decide }
import ./tunes { Tune }

const help: Str = embed "help.txt"

type Command = proceed | move(Move) | review(round: Int?) | hint | table | help | quit | unknown

fn parse(line: Str) -> Command {
  words = line.lower_ascii()
  match words.words().list() {
    [] => :proceed
    ["pass"] => :move(:pass)
    ["review"] => :review(none)
    ["review", number] => if number.to_int() is some(round) { :review(round) } else { :unknown }
    ["hint"] => :hint
    ["table"] => :table
    ["help" | "h" | "?"] => :help
    ["quit" | "q"] => :quit
    [word] => {
      tune = Tune.all.first_where(tune => word == tune.letter() or word == tune.name)
      if tune is some(named) { :move(:play(named)) } else { :unknown }
    }
    else => :unknown
  }
}

pub type Session { game: Game, output: List<Text> = [], pub readonly has_ended: Bool = false }

pub fn Session.new(seed: Int) -> Session {
  var session = Session { game: Game.new(seed) }
  session.say(["Half a Scale Each (seed {seed})", ""])
  session.show_help()
  session.run_computer_turns(told: 0)
  session.show_prompt()
  session
}

// Returns the lines that haven't been printed yet.
pub fn Session.take_output(edit self) -> List<Text> { replace(edit @output, []) }

pub fn Session.respond(edit self, line: Str) {
  match parse(line) {
    :proceed => @proceed()
    :move(move) => @play(move)
    :review(round) => @show_review(round)
    :hint => @show_hint()
    :table => @show_position()
    :help => @show_help()
    :quit => @has_ended = true
    :unknown => @say(["Type a tune's letter, or help for the rules and commands."])
  }

  if @has_ended { @say(["Thanks for playing."]) } else { @show_prompt() }
}

fn Session.say(edit self, lines: [Text]) { @output.extend(lines) }

fn Session.show_help(edit self) {
  for line in help.lines() { @output.push(line) }
}

fn Session.show_hint(edit self) {
  if @game.stage() != :your_turn { return @say(["The round is over."]) }
  @say(review.hint_lines(decide(@game.your_view())))
}

// With no round named, this shows the latest one that is over.
fn Session.show_review(edit self, round: Int?) {
  number = round else max(@game.records.size, 1)
  if not 1 <= number <= rounds_per_game { return @say(["The rounds are 1 to {rounds_per_game}."]) }
  record = @game.records.get(number - 1)
    else return @say(["The review shows Inti's cards, so it waits until round {number} is over."])

  @say(review.review_lines(number, record))
}

// An empty line does the next thing, if there's no choice to make.
fn Session.proceed(edit self) {
  match @game.stage() {
    :your_turn => match @game.your_view().playable() {
      [] => @play(:pass)
      [only] => @play(:play(only.tune))
      else => {}
    }
    :between_rounds => {
      @game.deal_next_round()
      @say(["", "Round {@game.round_number()} is dealt, and {@game.board().to_play.title} leads."])
      @run_computer_turns(told: 0)
    }
    :finished => @has_ended = true
    :computer_turn => panic("the computer has played before each prompt")
  }
}

fn Session.play(edit self, move: Move) {
  if @game.stage() != :your_turn { return @say(["The round is over."]) }
  told = @game.board().turns.size
  @game.play_yours(move) catch refusal { return @say([display.refusal_message(refusal)]) }
  @say([""])
  @run_computer_turns(told)
}

// The turns are told afterwards, so that all that's said comes from the board that you then see.
fn Session.run_computer_turns(edit self, told: Size) {
  while @game.stage() == :computer_turn { @game.play_computer() }
  @say(display.untold_turn_lines(@game.board(), told))
  @show_position()
}

fn Session.show_position(edit self) {
  number = @game.round_number()
  totals = display.scores(pair => @game.total(pair))
  if @game.stage() == :your_turn {
    @say(["", "--- Round {number} of {rounds_per_game}. Score: {totals} ---"])
    return @say(display.table_lines(@game.your_view()))
  }

  points = display.scores(pair => @game.board().score(pair))
  @say(["", "=== Round {number} is over: {points} ===", "Score: {totals}."])
  if @game.stage() == :finished { @say([verdict(@game.total(:us) - @game.total(:them))]) }
}

fn verdict(lead: Int) -> Text {
  if lead == 0 { return "The game is a draw." }
  winners = if lead > 0 { "You and Inti" } else { "Killa and Wayra" }
  "{winners} win by {lead.abs().with_noun("point", "points")}!"
}

fn Session.show_prompt(edit self) {
  @say([
    match @game.stage() {
      :your_turn => display.prompt(@game.your_view())
      :between_rounds => "Type review to see why Inti played so, or press Enter for the next round."
      :finished => "Type review to see why Inti played so, or press Enter to leave."
      :computer_turn => panic("the computer has played before each prompt")
    },
  ])
}
