// Why every round ends. Only claims use this.
//
// A turn sheds a card, shows a new lack, or is an idle pass, and cards and lacks both run out. Idle
// passes can't go on either. Somebody has yet to show that they lack the first face-up phrase's
// next note, or it would have faded, and each idle pass brings the offer of it closer to them.
import ./board { Board }
import ./phrase { Phrase }
import ./scale { Seat }

spec fn turns_between(from: Seat, to: Seat) -> Int {
  if Int(to) >= Int(from) { Int(to) - Int(from) } else { Int(to) - Int(from) + 4 }
}

// Counts the turns before a phrase is offered to a player who hasn't shown they lack its next note.
spec fn turns_until_offered(board: Board, phrase: Phrase) -> Int {
  claim 0 <= result <= 6

  note = phrase.tune.notes.get(phrase.sounded) else return 0
  ours: Seat = if Seat.you.owns(note) { :you } else { :inti }
  seat = if board.has_shown_lack(ours, note) { ours.rival() } else { ours }
  if phrase.status != :held(seat.rival().pair) { return turns_between(board.to_play, seat) }
  turns_between(board.to_play, seat.rival()) + turns_between(seat.rival(), seat)
}

spec fn idle_passes_left(board: Board) -> Int {
  claim 0 <= result <= 6

  at = board.phrases.find_where(phrase => phrase.is_face_up()) else return 0
  turns_until_offered(board, board.phrases[at])
}

spec fn cards_in_play(board: Board) -> Int {
  board.cards_left(:you)
    + board.cards_left(:killa)
    + board.cards_left(:inti)
    + board.cards_left(:wayra)
}

// There are 32 lacks to show, for four players and eight notes.
pub spec fn turns_left_at_most(board: Board) -> Int {
  7 * (cards_in_play(board) + 32 - board.lacks.size) + idle_passes_left(board)
}

proof fn lacks_run_out(board: Board) {
  claim board.lacks.size <= 32

  pigeonhole_in_range(board.lacks, lack => 8 * Int(lack.seat) + lack.note - 1, 0, 32)
}

// The second board comes from the first by a pass that shows nothing new.
pub spec fn is_idle_pass(before: Board, after: Board) -> Bool {
  identical(after.lacks, before.lacks)
    and after.to_play == before.to_play.next()
    and before.phrases.size <= after.phrases.size
    and every i, phrase in before.phrases {
      after.phrases[i] == phrase.after(before.to_play, :pass)
        and if phrase.is_offered_to(before.to_play) {
          before.has_shown_lack(before.to_play, phrase.next_note())
        }
    }
}

proof fn idle_passes_run_out(before: Board, after: Board) {
  require before.has_no_stuck_phrase() and any phrase in before.phrases { phrase.is_face_up() }
  claim if is_idle_pass(before, after) { idle_passes_left(after) < idle_passes_left(before) }

  if is_idle_pass(before, after)
      and before.phrases.find_where(phrase => phrase.is_face_up()) is some(at) {
    prove turns_until_offered(after, after.phrases[at])
      < turns_until_offered(before, before.phrases[at])
  }
}

pub proof fn turns_run_out(before: Board, after: Board) {
  require before.has_no_stuck_phrase() and not before.is_over()
  require 0 <= cards_in_play(after) <= cards_in_play(before)
    and after.lacks.size >= before.lacks.size
  require cards_in_play(after) < cards_in_play(before)
    or after.lacks.size > before.lacks.size
    or is_idle_pass(before, after)
  claim 0 <= turns_left_at_most(after) < turns_left_at_most(before)

  lacks_run_out(after)
  idle_passes_run_out(before, after)
}
