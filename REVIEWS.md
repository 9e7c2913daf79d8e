# Reviews

## 2027-01-09, after "Let me say no to a note"

One small bug, in the words of the hint and the review. I found no wrong move, score or panic.

### What I tried
- 20,000 whole games through the built program, by random plays or the hint's, with and without
  `no`. A separate model, written for this review, replayed each round. It checked legal moves,
  stumbles, shown lacks, fades, tunes turned up, scores, the winner, the hands in both reviews, that
  `review me` repeats the hint, and 1.2 million percentages. It didn't recompute the ratings.
- Each of those rounds again in practice, from a random turn. The moves and hints were the same, and
  so were both reviews afterwards.
- Odd lines (`n no +7`, `007`, `-7`, `++7`, `7.`, tabs, CRLF, a NUL, no final newline), a 100 MB
  number, bad options, 3,000 retries with reviews, and the program piped into itself.

### Bug 1 (small): "hinted at" names a note that the table rules out
Input:

    printf '%s\n' t t t t x x c l pass hint | tmp/main --seed 19629

Right answer: no "hinted at" line. NOTES.md says that it names the notes that the player "could
still hold at that turn, and is left out if none is". Four 6s have been played. Wayra has two cards,
and is shown to lack 2, 4 and 8, so those are the other two 6s. Inti can't hold one.

What it did: it names the 6, and on the next line says that Inti can't have it.

      Inti showed no 2, by passing.
      Inti hinted at 6, by choice of tune.
      -2.6 Condor     2  5  6  8 [7] 6  dead end: Inti can't have all it needs

Inti's review does it too. With `--seed 839` and `k k p r y l y r f u review`, a word to a line,
turn 9 says "You hinted at 7", though Killa's three cards are by then known to be the last three 7s.
It came up in 627 of 80,000 rounds, with or without `no`. The percentages are right, and rule 11 in
NOTES.md, which is narrower, still holds.

### For the owner to decide
1. **Should Inti take sure points when a rival is about to go out?** README.md says that a rating
   needn't foresee that, and it can cost you a tune. In this game, at turn 9 of round 2, Killa has
   one card left. Inti could finish Moonrise for 4 points, but rates that -0.3, and picks up Zigzag,
   which needs three more notes after it. Killa goes out before Inti's next turn. It's rare: in 10
   of the 80,000 rounds, Inti passed up a finish while somebody had one card, and the round ended
   before its next turn with the chosen tune unfinished.

       printf '%s\n' t t t 't no 3' 'p no 3' r 'r no 7' 'w no 5' w 'l no 1' '' a a \
         'v no 3' 'v no 1' m c z 'm no 7' pass review | tmp/main --seed 15364

2. **Should a tune fade on the card that ends the round?** It does, but the move's report leaves
   that out, so the review tells of a fade that you never saw. With `--seed 28` and
   `f f f k k n r n a pass review`, it says "In the end, Yaravi faded." and the same of Alpaca,
   though only River and Bells were reported to fade. That's true by the rules and changes no score,
   but "went unfinished" would match what you saw.

### What's called proved
In a scratch copy, I made the session drop the `no` from every pass, and from every move in
practice, and made the review call Inti's only play "worth the most". The claims on
`Session.respond` and `reason`, and the proofs about replies and ended practice, still passed. The
program has none of those slips, but README.md now says that those parts are only tested.
