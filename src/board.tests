import ./testing/positions { board_after, short_book }

fn shown_lacks(board: Board, seat: Seat) -> List<Note> {
  seat.half.notes.filter(note => board.has_shown_lack(seat, note))
}

fn face_up_of(board: Board) -> List<Tune> { board.face_up().map(phrase => phrase.tune) }

expect face_up_of(board_after([])) == [:ember, :dawn, :orchid, :alpaca, :puma, :bells]

test "three tunes open in each half, however the book is ordered" {
  odd_first: List<Tune> = [:ember, :dawn, :orchid, :llama, :kantu, :alpaca, :puma, :bells, :valley]
  expect face_up_of(Board.new(:you, odd_first)) == [:ember, :dawn, :orchid, :alpaca, :puma, :bells]
}

test "a pass shows a lack of every note on offer" {
  expect shown_lacks(board_after([:pass]), :you) == [1, 3, 5]
}

test "a pass shows nothing about a phrase that the other pair holds" {
  board = board_after([:play(:ember), :play(:orchid), :play(:ember), :play(:orchid), :pass])
  expect board.phrase_of(:orchid)?.next_note() == 5
  expect shown_lacks(board, :you) == [1]
}

test "beginning a tune when called shows a lack of the called note, and is a stumble" {
  board = board_after([:play(:ember), :play(:dawn), :play(:puma)])
  expect board.lacks == [Lack { seat: :inti, note: 2, shown_by: :move(:play(:puma)) }]
  expect board.turns[2].stumbled_on.map(phrase => phrase.tune) == [:ember]
}

test "taking over a phrase when called is a stumble, but shows no lack" {
  board = board_after([:play(:ember), :play(:orchid), :play(:puma), :play(:ember)])
  expect board.phrase_of(:orchid)?.status == Status.dropped(:them)
  expect shown_lacks(board, :wayra) == []
}

test "a finished phrase scores, and the next tune takes its place" {
  board = board_after([:play(:ember), :play(:dawn), :play(:ember), :play(:dawn), :play(:ember)])
  expect (board.score(:us), board.score(:them)) == (3, 0)
  expect face_up_of(board) == [:dawn, :orchid, :alpaca, :puma, :bells, :llama]
  expect (board.copies_played(1), board.cards_left(:you), board.cards_left(:inti)) == (2, 8, 9)
}

test "phrases that nobody can play fade, and such tunes aren't turned up" {
  board = board_after([:pass, :pass])
  expect board.turns[1].faded.map(phrase => phrase.tune) == [:ember, :dawn, :orchid]
  expect board.turns[1].turned_up == [:kantu]
}

test "the round is over when the tunes run out" {
  expect not board_after(List.filled(7, Move.pass)).is_over()
  board = board_after(List.filled(8, Move.pass))
  expect board.is_over() and board.gone_out() is none
  expect (board.score(:us), board.score(:them)) == (0, 0)
}

test "a denied note is a lack, listed after those that the move shows" {
  var board = board_after([])
  board.apply(:pass, short_book, denied: 7)
  expect board.lacks.map(lack => lack.note) == [1, 3, 5, 7]
  expect board.lacks[3] == Lack { seat: :you, note: 7, shown_by: :saying_so }
  expect board.turns[0].lacks == [1, 3, 5] and board.turns[0].denied == 7
}

test "denying a note adds nothing if this move or an earlier one showed its lack" {
  var board = board_after([])
  board.apply(:pass, short_book, denied: 3)
  expect board == board_after([:pass])

  earlier: List<Move> = [:pass, :play(:ember), :play(:puma), :play(:ember)]
  board = board_after(earlier)
  board.apply(:play(:puma), short_book, denied: 3)
  expect board == board_after(earlier + [Move.play(:puma)])
}

test "a denial fades and skips tunes in the same turn" {
  // Killa shows no 1, so Dawn fades once you deny it too, and Llama is skipped.
  var board = board_after([:play(:orchid), :pass, :play(:orchid), :play(:puma)])
  board.apply(:play(:orchid), short_book, denied: 1)
  expect board.turns[4].faded.map(phrase => phrase.tune) == [:dawn]
  expect board.turns[4].turned_up == [:kantu]
}
