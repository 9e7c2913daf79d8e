# Notes

## Open questions about the spec
None.

## Rules that must always hold
1. I only ever hold notes from my own half of the scale.
2. A phrase moves on one note at a time, in order, and only by a card that its player held. It
   scores once, for the pair that plays its last note.
3. If a pair stumbles, the other pair can take over the phrase and all its points.
4. I always have a legal move, and every round ends.
5. My partner never sees my hand. Nothing, not even a review or practice, shows me another hand or a
   face-down tune of a real round that isn't over.
6. Nobody relies on a note that a player can't have, as README.md defines that. My partner never
   counts on one that I have shown I lack, and I really do lack every such note. No rating, for any
   player, gains anything from the partner answering a call for a note that they can't have. The
   hint and the reviews never say that a player hinted at one that they couldn't have at that turn.
7. No plan counts on a note that could only be played after one of the pair has gone out.
8. With a last card, Inti, the rivals and the hint take the most points that it can score.
9. Only I say no, and only by typing it. It never costs me a card or a turn.
10. A review says that a tune faded only if the game said so when it happened.
11. Practice never changes the real game: its totals, its winner, its later deals and its reviews
    are as if I had never practiced.
12. If I repeat my real moves in practice, each with any `no` that I added, from any turn, the round
    goes exactly as it did.

## Other rules that a player would notice
**The table**
- A pair may pick up a phrase that it dropped itself, if the rivals haven't.
- A tune whose first note is known to be gone is skipped, and never turned up.
- The report of a last card tells of no stumble or lack.
- A seed fixes all four deals, whatever is played. Nothing is saved.

**Saying no**
- A `no` adds nothing if I had shown that lack, earlier or by the same move. A note whose six cards
  have all been played isn't thereby shown, so I may still say no to it.
- It counts from its own move on, so it can make a tune fade or be skipped in that same turn.
- "You said that you have no 5." comes after "That shows" and before any fade. Inti's review has
  "You showed no 5, by saying so." after any lack that the move itself showed. The hint and `review
  me` rate the play alone.
- A line with a `no` is refused as its move would be, then for a whole number of any size other than
  1, 3, 5 or 7, even with my last card, then for a note that I would still hold.

**Ratings**
- If the partner can't have a note, every face-up tune that calls them for it is rated as dropped,
  both after the play and after the pass, and doesn't use up the one call that they can answer. A
  tune that needs the note only later is a dead end, but isn't rated as dropped for that. Only a
  shown lack appears in the table, fades a tune or puts a play last.
- A tune that calls the player themselves is rated as held, even if they lack the note.
- A play whose tune would put one of the pair out too soon reads "dead end: you would go out first",
  or names Inti, unless another dead end applies.
- A last card's rating leaves out the 3 points for going out.
- Plays are listed by rating, and equal ones in the table's order. A play that calls for a note that
  the partner has shown they lack comes last, unless every legal play is a dead end, of whatever
  kind. Then it only comes after the other plays of its own rating.
- Ratings, or losses in `review me`, that are less than a billionth of a point apart are equal.
- An exact half may be rounded either way, and a rating of ten or more may widen its row.
- The "hinted at" line is left out if it would name no note.

**Reviews and practice**
- `review me` picks its round and refuses as `review` does. Both tell of real rounds, also during
  and after practice.
- My play matched if the hint chose it, and tied if it was rated equal to the hint's choice. One
  that was rated higher, but that the hint avoided for Inti's sake, is neither, and cost nothing.
  The turn that cost the most is the one rated furthest below the hint's choice.
- `retry` is refused during a real round, then for a round that isn't 1 to 4, then for one that
  hasn't been played, then for a turn that I didn't have. A refusal changes nothing, even in
  practice.
- `retry` in practice starts afresh from the real round. When practice ends, or after `back`, I'm at
  the prompt that I left.

**Input and exit codes**
- `h` and `?` mean `help`, and `q` means `quit`.
- Any form of `no`, `retry` or `review` that README.md doesn't list is an unknown command. So is a
  round or a turn that doesn't fit in 64 bits.
- `quit` and the end of the input exit with 0, input that can't be read with 1, and a bad option
  with 2.
