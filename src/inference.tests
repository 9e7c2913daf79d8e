import ./phrase { Move }
import ./testing/positions { board_after, view_after }
import ./testing/random_play { each_position }
import ./tunes { Tune }

expect [combinations(6, 0), combinations(6, 2), combinations(24, 10), combinations(2, 3)]
  == [1, 15, 1_961_256, 0]

test "at the deal, the odds are those of drawing ten cards from the unseen ones" {
  view = view_after([], [1, 1, 1, 1, 1, 1, 3, 3, 3, 5], [:ember])

  // Inti misses all six 2s in C(18, 10) of C(24, 10) deals.
  expect Guess.new(view, :inti).chance_of([2]) == F64(1_961_256 - 43_758) / 1_961_256.0

  // Killa misses the other three 3s in C(11, 10) of C(14, 10) deals.
  expect Guess.new(view, :killa).chance_of([3]) == 990.0 / 1001.0
  expect Guess.new(view, :killa).chance_of([1]) == 0.0
  expect Guess.new(view, :you).chance_of([3, 5, 3]) == 1.0
  expect Guess.new(view, :you).chance_of([5, 5]) == 0.0
}

test "a note that one player lacks is likelier to be in their rival's hand" {
  view = view_after([:pass, :play(:ember)], [2, 2, 2, 4, 4, 4, 6, 6, 8, 8], [:ember, :puma])
  expect Guess.new(view, :you).chance_of([3]) == 0.0

  // Five 3s are left, and only four odd cards weren't dealt.
  expect Guess.new(view, :killa).chance_of([3]) == 1.0
}

test "beginning a tune hints at its later notes, until they're played" {
  book: List<Tune> = [:ember, :dawn]
  hand: List<Note> = [2, 2, 2, 4, 4, 4, 6, 6, 8, 8]
  view = view_after([:play(:ember), :play(:dawn)], hand, book)
  expect hinted_notes(view.board, :you) == [1]

  // One 1 and one 3 have been played, so only the hint tells them apart.
  expect Guess.new(view, :you).chance_of([1]) > Guess.new(view, :you).chance_of([3])

  moves: List<Move> = [:play(:ember), :play(:dawn), :play(:ember), :play(:dawn), :play(:ember)]
  expect hinted_notes(board_after(moves, book), :you) == []
}

test "a hint ends when the phrase is dropped" {
  view = view_after([:play(:ember), :play(:dawn), :pass], [], [:ember, :dawn])
  expect hinted_notes(view.board, :you) == []
  expect hinted_notes(view.board, :killa) == [3]
}

test "no guess rules out a real hand, or allows a note that was shown missing" (seed: Int) {
  var views = List<View>()
  each_position(seed, :you, round => views.push(round.view()))
  for at in 1..views.size {
    // The next player's view shows the hand that this one has just been guessing at.
    (view, next) = (views[at - 1], views[at])
    guess = Guess.new(view, next.seat())
    expect guess.chance_of(next.hand) > 0.0
    for lack in view.board.lacks {
      if lack.seat == next.seat() { expect guess.chance_of([lack.note]) == 0.0 }
    }
  }
}
