// Lemmas about what a move does to the totals over a board's phrases.
part of board

// If only the phrase at `at` counts for more than it did, it makes all the difference to a total.
proof fn one_phrase_changes(
  before: [Phrase],
  after: [Phrase],
  at: Int?,
  amount: fn(Phrase) -> Int,
) {
  require before.size <= after.size
  require if at is some(i) { 0 <= i < before.size }
  require every i in 0..before.size { at == i or amount(after[i]) == amount(before[i]) }
  require every i in before.size..after.size { amount(after[i]) == 0 }
  claim after.sum(amount) - before.sum(amount)
    == if at is some(i) { amount(after[i]) - amount(before[i]) } else { 0 }
}

proof fn step_sounds_one_note(before: Board, after: [Phrase], move: Move, note: Note) {
  require is_step(before.phrases, after, before.to_play, move)
  claim times_sounded(after, note) - times_sounded(before.phrases, note)
    == if is_sounded(before, before.to_play, move, note) { 1 } else { 0 }

  at = before.phrases.find_where(phrase => move == :play(phrase.tune))
  one_phrase_changes(
    before.phrases,
    after,
    at,
    phrase => phrase.tune.notes[..phrase.sounded].count(other => other == note),
  )
}

pub proof fn step_scores_once(before: Board, after: [Phrase], move: Move, pair: Pair) {
  require is_step(before.phrases, after, before.to_play, move)
  claim phrase_points(after, pair) - phrase_points(before.phrases, pair)
    == if pair == before.to_play.pair { points_for_finishing(before.phrases, move) } else { 0 }

  at = before.phrases.find_where(phrase => move == :play(phrase.tune))
  one_phrase_changes(before.phrases, after, at, phrase => if phrase.status == :scored(pair) {
    phrase.tune.notes.size
  } else {
    0
  })
}
