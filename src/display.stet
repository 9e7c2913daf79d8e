// Describes the table and the turns. It's given only what the human player may see.
import ./board { Board, Turn, going_out_bonus }
import ./phrase { Phrase }
import ./scale { Pair, Seat }
import ./view { Refusal, View }
import ./wording {
  cards, note_series, note_with_article, pair_name, play_description, series, titles, tune_columns,
}

fn standing(phrase: Phrase) -> Str {
  match phrase.status {
    :held(:us) => if phrase.calls(:you) { "ours, and it calls you" } else { "ours" }
    :held(:them) => "theirs"
    :dropped(:us) => "we dropped it"
    :dropped(:them) => "they dropped it"
    :open | :scored(_) | :faded => ""
  }
}

fn phrase_row(view: View, phrase: Phrase) -> Text {
  tune = phrase.tune
  key = if view.refusal(:play(tune)) is none { "{tune.letter()})" } else { "" }
  "  {key.pad_end(3)}{tune_columns(phrase)}{tune.points()} pts  {standing(phrase)}".trim_end()
}

fn player_row(board: Board, seat: Seat) -> Text {
  role = if seat == :you { "" } else if seat.pair == :us { "partner" } else { "rival" }
  count = board.cards_left(seat).with_noun("card", "cards")
  lacks = seat.half.notes.filter(note => board.has_shown_lack(seat, note))
  shown = if lacks.is_empty() { "" } else { "shown to lack {cards(lacks)}" }
  "     {seat.title.pad_end(7)}{role.pad_end(9)}{seat.half.name.pad_end(6)}{count.pad_end(10)}{shown}".trim_end()
}

pub fn table_lines(view: View) -> List<Text> {
  var lines = view.board.face_up().map(phrase => phrase_row(view, phrase))
  lines.push("")
  for seat in Seat.all { lines.push(player_row(view.board, seat)) }
  lines + ["", "Your hand: {cards(view.hand)}"]
}

pub fn prompt(view: View) -> Text {
  match view.playable() {
    [] => "You can't play. Press Enter to pass."
    [only] => "Your only play is {only.tune.title}. Press Enter to play it."
    choices => "Which tune: {series(choices.map(phrase => "{phrase.tune.letter()}"), "or")}?"
  }
}

fn move_lines(turn: Turn) -> List<Text> {
  phrase = turn.played_on else return ["{turn.seat.title} passed."]
  played = "{turn.seat.title} {play_description(turn.seat, phrase)}."
  if phrase.remaining().size > 1 { return [played] }
  [played, "  Finished! That's {phrase.tune.points()} points to {pair_name(turn.seat.pair)}."]
}

// Tells what a turn did to the table.
fn consequence_lines(turn: Turn) -> List<Text> {
  var lines = List<Text>()
  dropped = turn.stumbled_on.filter(phrase => not turn.faded.any(gone => gone.tune == phrase.tune))
  if not dropped.is_empty() {
    lines.push("  A stumble! Anyone may pick up {titles(dropped)}.")
  }

  if not turn.lacks.is_empty() {
    verb = if turn.seat == :you { "you have" } else { "{turn.seat.title} has" }
    lines.push("  That shows {verb} no {note_series(turn.lacks, "or")}.")
  }

  if turn.denied is some(note) { lines.push("  You said that you have no {note}.") }
  for phrase in turn.faded {
    lines.push(
      "  {phrase.tune.title} faded, as nobody has {note_with_article(phrase.next_note())}."
    )
  }

  if not turn.turned_up.is_empty() {
    lines.push("  Turned up: {series(turn.turned_up.map(tune => "{tune.title}"), "and")}.")
  }

  lines
}

fn ending_lines(turn: Turn) -> List<Text> {
  ending = turn.ending else return []
  match ending {
    :goes_out => [
      "{turn.seat.title} went out: {going_out_bonus} points to {pair_name(turn.seat.pair)}!",
    ]
    :no_tunes_left => ["No tunes are left."]
  }
}

pub fn turn_lines(turns: [Turn]) -> List<Text> {
  turns.flat_map(turn => move_lines(turn) + consequence_lines(turn) + ending_lines(turn))
}

pub fn scores(points: fn(Pair) -> Int) -> Text {
  Pair.all.map(pair => "{pair_name(pair)} {points(pair)}").join(", ")
}

pub fn refusal_message(refusal: Refusal) -> Text {
  match refusal {
    :not_face_up(tune) => "{tune.title} isn't on the table."
    :other_half(tune, note) =>
      "{tune.title} needs {note_with_article(note)}, which isn't in your half."
    :held_by_rivals(tune) => "The rivals hold {tune.title} until they stumble."
    :missing_note(tune, note) => "{tune.title} needs {note_with_article(note)}, and you have none."
    :must_answer(tune) => "You can't begin a tune while you can answer {tune.title}."
    :must_play(tune) => "You can't pass while you can play on {tune.title}."
    :not_your_note => "Your notes are {note_series(Seat.you.half.notes, "and")}."
    :still_held(note) => "You would still have {note_with_article(note)}."
  }
}
