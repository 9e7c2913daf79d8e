// The scale, its two halves, and the four players who share it.

pub type Note = Int where 1 <= it <= 8

pub table Half | notes: [Note] {
  odd          | [1, 3, 5, 7]
  even         | [2, 4, 6, 8]
}

pub fn half_of(note: Note) -> Half {
  if note % 2 == 1 { :odd } else { :even }
}

// The pairs are named from the human player's side.
pub type Pair = us | them

// The seats are listed in the order of play.
pub table Seat | title: Str | pair: Pair | half: Half {
  you          | "You"      | :us        | :odd
  killa        | "Killa"    | :them      | :odd
  inti         | "Inti"     | :us        | :even
  wayra        | "Wayra"    | :them      | :even
}

pub table Seat.next(self) -> Seat {
  :you   => :killa
  :killa => :inti
  :inti  => :wayra
  :wayra => :you
}

pub fn Seat.partner(self) -> Seat {
  claim result.pair == @pair and result.half != @half

  @next().next()
}

// Returns the player of the other pair who holds the same half of the scale.
pub fn Seat.rival(self) -> Seat {
  claim result.pair != @pair and result.half == @half

  match self {
    :you => :killa
    :killa => :you
    :inti => :wayra
    :wayra => :inti
  }
}

pub fn Seat.owns(self, note: Note) -> Bool { half_of(note) == @half }
