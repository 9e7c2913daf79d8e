// Plays a tune's first notes, one for each seat listed.
fn played_by(tune: Tune, seats: [Seat]) -> Phrase {
  var phrase = Phrase.new(tune)
  for seat in seats { phrase = phrase.after(seat, :play(tune)) }
  phrase
}

test "an open phrase is offered to both holders of its first note's half" {
  expect Seat.all.filter(seat => Phrase.new(:ember).is_offered_to(seat)) == [:you, :killa]
}

test "a held phrase is offered only to the pair that holds it" {
  phrase = played_by(:ember, [:you])
  expect phrase.remaining() == [2, 1]
  expect Seat.all.filter(seat => phrase.is_offered_to(seat)) == [:inti]
}

test "the last note scores a point for every note, and closes the phrase" {
  expect played_by(:ember, [:you, :inti]).points_for(:us) == 0
  phrase = played_by(:ember, [:you, :inti, :you])
  expect (phrase.points_for(:us), phrase.points_for(:them)) == (3, 0)
  expect not phrase.is_offered_to(each(Seat.all))
}

test "only the player who is called can stumble" {
  phrase = played_by(:ember, [:you])
  move = each(Move.pass, Move.play(:puma))
  expect phrase.after(:inti, move).status == :dropped(:us)
  expect phrase.after(each(Seat.you, Seat.killa, Seat.wayra), move) == phrase
}

test "after a stumble, the other pair can take over the phrase and all its points" {
  dropped = played_by(:ember, [:you, :inti]).after(:you, :pass)
  expect Seat.all.filter(seat => dropped.is_offered_to(seat)) == [:you, :killa]
  taken = dropped.after(:killa, :play(:ember))
  expect (taken.points_for(:us), taken.points_for(:them)) == (0, 3)
}
