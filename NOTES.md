# Notes

## Open questions about the spec
None.

## Rules that must always hold
1. I only ever hold notes from my own half of the scale.
2. A phrase moves on one note at a time, in order, and only by a card that its player held.
3. A phrase scores once, for the pair that plays its last note.
4. If a pair stumbles, the other pair can take over the phrase and all its points.
5. My partner never sees my hand, and I see no other hand until the real round is over.
6. My partner never counts on a note that I have shown I lack, and I really do lack every such note.
7. I always have a legal move, and every round ends.
8. No plan counts on a note that could only be played after one of the pair has gone out.
9. With a last card, Inti, the rivals and the hint take the most points that it can score.
10. No rating, for any player, gains anything from the partner answering a call for a note that they
    can't have. A player can't have a note if the cards played, the hands' sizes and the lacks shown
    leave no way for them to hold it.
11. The hint and the reviews never say that a player hinted at a note that they couldn't have at
    that turn.
12. Practice never changes the real game: its totals, its winner, its later deals and its reviews
    are as if I had never practiced.
13. If I repeat my real moves in practice, each with any `no` that I added, from any turn, the round
    goes exactly as it did.
14. Neither `review me` nor `retry` shows me another hand or a face-down tune of a round that isn't
    over.
15. Saying no never costs me a card or a turn.
16. Only I say no, and only by typing it. A game in which I never do is untouched by it, apart from
    the help.
17. A review says that a tune faded only if the game said so when it happened.

## Other rules that a player would notice
- Play goes you, Killa, Inti, Wayra, and the rounds are led in that order. Equal totals are a draw.
- A player who is called by two phrases can answer only one, and stumbles on the other.
- A pair may pick up a phrase that it dropped itself, if the rivals haven't.
- A tune whose first note is known to be gone is skipped, and never turned up.
- Nothing fades or is turned up after a player's last card. Both reviews say that a tune which was
  still face up "went unfinished".
- A tune may be typed by its whole name, and `pass` may be typed. Case doesn't matter.
- A note that I say no to, as in `i no 5`, counts from that move on as one that I've shown I lack:
  in the table, for all three computer players, in the hint, and for tunes that fade or are skipped.
  It adds nothing with my last card, or if I had shown that lack, earlier or by the same move. A
  note whose six cards have all been played isn't thereby shown, so I may still say no to it.
- "You said that you have no 5." comes after "That shows" and before any fade. Inti's review has
  "You showed no 5, by saying so." after any lack that the move itself showed. The hint and `review
  me` rate the play alone.
- A line with a `no` is refused as its move would be, then for a whole number of any size other than
  1, 3, 5 or 7, even with my last card, then for a note that I would still hold. Any other form of
  `no` is an unknown command.
- The rivals reason as Inti does, each from their own view. A hint uses only yours.
- Choosing a tune suggests that a player holds its later notes, but that is never taken as sure. The
  "hinted at" line names those that they could still hold at that turn, and is left out if none is.
- A pair has no chance of a tune if, playing the rest of it between them, one of the two would play
  their last card before its last note. Every rating allows for that, for either pair. Such a play
  reads "dead end: you would go out first", or names Inti, unless another dead end applies.
- A tune that calls the partner for a note that they can't have is rated as if the pair had dropped
  it, and doesn't use up the one call that the partner can answer. That goes for every face-up tune,
  after the play and after the pass that it's compared with. A tune that needs the note only later
  can't be finished either, but isn't rated as dropped for that.
- A note that's ruled out only by counting the cards isn't shown, so it changes nothing in the
  table, in what fades, or in which play comes last.
- A tune that calls the player themselves is rated as held, even if they lack the note.
- Nobody has to finish a tune just because another player has one card left.
- An exact half may be rounded either way, and a rating of ten or more may widen its row.
- A last card is rated at the points of the tune that it finishes, or +0.0, without the 3 for going
  out.
- Plays are listed by rating, and equal ones in the table's order. Ratings that are less than a
  billionth of a point apart are equal, with any number of cards in hand. A play that calls for a
  note that the partner has shown they lack comes last, unless every legal play is a dead end, of
  whatever kind. Then it only comes after the other plays of its own rating.
- A round can be reviewed only once it's over, since the review shows Inti's hand. `review me` picks
  its round and refuses as `review` does. Both tell of real rounds, also during and after practice.
- My turns are numbered from 1, with passes and forced plays. `review me` shows those with two or
  more legal plays, with the inferences and ratings that `hint` gave or would have given then.
- My play matched if the hint chose it, and tied if it was rated equal to the hint's choice. One
  that was rated higher, but that the hint avoided for Inti's sake, is neither, and cost nothing.
- The turn that cost the most is the one rated furthest below the hint's choice. Losses that are
  less than a billionth of a point apart are equal, and the earliest is named. With no loss, none
  is.
- `retry` is refused during a real round, then for a round that isn't 1 to 4, then for one that
  hasn't been played, then for a turn that I didn't have. A refusal changes nothing, even in
  practice.
- `retry` in practice starts afresh from the real round, by default the latest one and its turn 1.
  When practice ends, or after `back`, I'm at the prompt that I left.
- Anything else after `retry` or `review me` makes an unknown command. As after `review`, so does a
  number that doesn't fit in 64 bits.
- A seed fixes all four deals, whatever is played. Nothing is saved.
- `quit` and the end of the input exit with 0, input that can't be read with 1, and a bad option
  with 2.
