// Small pieces of English that the table and the review share.
import ./phrase { Phrase }
import ./scale { Note, Pair, Seat }

pub table pair_name(pair: Pair) -> Str {
  :us   => "you and Inti"
  :them => "Killa and Wayra"
}

// Returns the player's name as it's written inside a sentence.
pub fn name_of(seat: Seat) -> Str {
  if seat == :you { "you" } else { seat.title }
}

pub fn possessive(seat: Seat) -> Text {
  if seat == :you { "your" } else { "{seat.title}'s" }
}

// Joins words as in "a, b and c".
pub fn series(words: [Text], conjunction: Str) -> Text {
  last = words.last() else return ""
  if words.size == 1 { return last }
  "{words[..words.size - 1].join(", ")} {conjunction} {last}"
}

pub fn note_series(notes: [Note], conjunction: Str) -> Text {
  series(notes.map(note => "{note}"), conjunction)
}

pub fn cards(notes: [Note]) -> Text { notes.map(note => "{note}").join(" ") }

// Gives "a 3" or "an 8".
pub fn note_with_article(note: Note) -> Text {
  if note == 8 { "an 8" } else { "a {note}" }
}

pub fn titles(phrases: [Phrase]) -> Text {
  series(phrases.map(phrase => "{phrase.tune.title}"), "and")
}

// Shows a tune with its next note in brackets, as in " 3 [2] 1 ".
fn melody(phrase: Phrase) -> Text {
  var text = ""
  for index, note in phrase.tune.notes {
    text.add(if index == phrase.sounded { "[{note}]" } else { " {note} " })
  }

  text
}

// Lays out a tune's title and notes in columns, for a row of the table or of a rated play.
pub fn tune_columns(phrase: Phrase) -> Text {
  "{phrase.tune.title.pad_end(10)}{melody(phrase).pad_end(19)}"
}

// Says what a play on this phrase did, as in "began Ember with a 3".
pub fn play_description(seat: Seat, phrase: Phrase) -> Text {
  verb = match phrase.status {
    :open => "began"
    :held(_) => "answered"
    :dropped(pair) => if pair == seat.pair { "recovered" } else { "took over" }
    :scored(_) | :faded => panic("only a face-up phrase can be played on")
  }

  "{verb} {phrase.tune.title} with {note_with_article(phrase.next_note())}"
}
