import ./phrase { Move }
import ./testing/positions { board_after, short_book }

fn latest_turn_lines(board: Board) -> List<Text> { turn_lines(board.turns.last_items(1)) }

test "the table marks each next note, and the tunes that can be played" {
  board = board_after([:play(:ember), :play(:orchid), :play(:ember), :play(:puma)])
  view = View { hand: [1, 1, 3, 3, 3, 5, 7, 7, 7], board }
  expect table_lines(view) == [
    "  e) Ember      3  2 [1]          3 pts  ours, and it calls you",
    "     Dawn      [1] 2  3  4        4 pts",
    "     Orchid     5 [6] 5  7  8     5 pts  they dropped it",
    "     Alpaca    [2] 1  4  3        4 pts",
    "     Puma       6 [7] 8           3 pts  theirs",
    "     Bells     [8] 7  8           3 pts",
    "",
    "     You             odd   9 cards",
    "     Killa  rival    odd   9 cards",
    "     Inti   partner  even  9 cards",
    "     Wayra  rival    even  9 cards   shown to lack 6",
    "",
    "Your hand: 1 1 3 3 3 5 7 7 7",
  ]
}

test "the prompt fits the number of choices" {
  board = board_after([])
  expect prompt(View { hand: [7], board }) == "You can't play. Press Enter to pass."
  expect prompt(View { hand: [1], board }) == "Your only play is Dawn. Press Enter to play it."
  expect prompt(View { hand: [1, 3, 5], board }) == "Which tune: e, d or o?"
}

test "a stumble and a takeover are told" {
  moves: List<Move> = [:play(:ember), :play(:orchid), :play(:ember), :play(:orchid), :pass]
  expect latest_turn_lines(board_after(moves))
    == ["You passed.", "  A stumble! Anyone may pick up Ember.", "  That shows you have no 1."]
  expect latest_turn_lines(board_after(moves + [Move.play(:ember)])) == [
    "Killa took over Ember with a 1.",
    "  Finished! That's 3 points to Killa and Wayra.",
    "  A stumble! Anyone may pick up Orchid.",
    "  Turned up: Llama.",
  ]
}

test "faded tunes are told, and so is the end of the book" {
  expect latest_turn_lines(board_after([:pass, :pass])) == [
    "Killa passed.",
    "  That shows Killa has no 1, 3 or 5.",
    "  Ember faded, as nobody has a 3.",
    "  Dawn faded, as nobody has a 1.",
    "  Orchid faded, as nobody has a 5.",
    "  Turned up: Kantu.",
  ]
  expect latest_turn_lines(board_after(List.filled(8, Move.pass))).last() == "No tunes are left."
}

test "turns are told the same together as one at a time" {
  stumbles: List<Move> = [:play(:ember), :play(:orchid), :play(:ember), :play(:orchid), :pass]
  moves = each(stumbles, List.filled(8, Move.pass))
  first = each(0..=moves.size)
  one_at_a_time =
    List.filled_by(moves.size, last => latest_turn_lines(board_after(moves[..last + 1])))
  expect turn_lines(board_after(moves).turns[first..])
    == one_at_a_time[first..].flat_map(lines => lines)
}

test "a denial is told after what the move shows, and before what fades" {
  var board = board_after([:play(:ember), :pass, :play(:alpaca), :play(:bells)])
  board.apply(:pass, short_book, denied: 3)
  expect latest_turn_lines(board) == [
    "You passed.",
    "  That shows you have no 1 or 5.",
    "  You said that you have no 3.",
    "  Dawn faded, as nobody has a 1.",
    "  Orchid faded, as nobody has a 5.",
    "  Alpaca faded, as nobody has a 1.",
    "  Turned up: Kantu and Moonrise.",
  ]
}
