import ./testing/positions { view_after }

test "a play needs a face-up tune whose next note is in hand" {
  view = view_after([], [1, 3])
  expect view.playable().map(phrase => phrase.tune) == [:ember, :dawn]
  expect view.refusal(:play(:zigzag)) == Refusal.not_face_up(:zigzag)
  expect view.refusal(:play(:alpaca)) == Refusal.other_half(:alpaca, 2)
  expect view.refusal(:play(:orchid)) == Refusal.missing_note(:orchid, 5)
}

test "a player may pass only if they can't play" {
  expect view_after([], [5]).refusal(:pass) == Refusal.must_play(:orchid)
  expect view_after([], [7]).refusal(:pass) is none
}

test "a player who can answer may not begin a tune, or play on the rivals' phrase" {
  view = view_after([:play(:ember), :play(:dawn)], [2, 6])
  expect view.playable().map(phrase => phrase.tune) == [:ember]
  expect view.refusal(:play(:puma)) == Refusal.must_answer(:ember)
  expect view.refusal(:play(:dawn)) == Refusal.held_by_rivals(:dawn)
}

test "a player who can answer may take over a dropped phrase instead" {
  view = view_after([:play(:ember), :play(:orchid), :play(:puma)], [2, 6, 8])
  expect view.playable().map(phrase => phrase.tune) == [:ember, :orchid]
}

test "a player may say no only to a note of their half that the move leaves them without" {
  view = view_after([], [1, 3, 3])
  expect view.turn_refusal(:play(:dawn), each(1, 5, 7)) is none
  expect view.turn_refusal(:play(:ember), 1) == Refusal.still_held(1)
  expect view.turn_refusal(:play(:ember), 3) == Refusal.still_held(3)
  expect view.turn_refusal(:play(:ember), 2) == Refusal.not_your_note
  expect view_after([], [7]).turn_refusal(:pass, 7) == Refusal.still_held(7)
}

test "a move's own refusal comes before that of its denial" {
  expect view_after([], [5]).turn_refusal(:pass, each(1..=8)) == Refusal.must_play(:orchid)
}
