// The arithmetic of adding up a rating, with room for rounding.
part of rating

// After `count` phrases, the total is covered with the partner's best answer and without it.
spec fn covers_tally(limit: Prospects, total: F64, best_answer: F64, count: Int) -> Bool {
  0 <= count <= 24
    and limit.ours <= 6 * count
    and limit.theirs <= 6 * count
    and 0.0 <= best_answer <= 13.0
    and limit.cover(total, F64(count) * 1e-8)
    and total + best_answer <= F64(limit.ours) + F64(count) * 1e-8
}

proof fn tally_stays_covered(
  limit: Prospects,
  total: F64,
  best_answer: F64,
  count: Int,
  added: Prospects,
  unanswered: F64,
  answered: F64,
) {
  require covers_tally(limit, total, best_answer, count) and count < 24
  require added.ours <= 6 and added.theirs <= 6
  require added.cover(unanswered, 1e-9) and added.cover(answered, 1e-9)

  spec next = Prospects { ours: limit.ours + added.ours, theirs: limit.theirs + added.theirs }
  claim covers_tally(next, total + unanswered, max(best_answer, answered - unanswered), count + 1)
}

proof fn table_has_at_most_every_tune(view: View) {
  claim view.board.face_up().size <= 24

  pigeonhole_in_range(view.board.phrases, phrase => Int(phrase.tune), 0, 24)
}
