# Reviews

## 2027-01-09, after "Let me say no to a note"

One small bug, in the words of the hint and the review. I found no wrong move, score or panic.

### What I tried
- 20,000 whole games through the built program, by random plays or the hint's, with and without
  `no`. A separate model, written for this review, replayed each round. It checked legal moves,
  stumbles, shown lacks, fades, tunes turned up, scores, the winner, the hands in both reviews, that
  `review me` repeats the hint, and 1.2 million percentages. It didn't recompute the ratings.
- Each of those rounds again in practice, from a random turn. The moves and hints were the same, and
  so were both reviews afterwards.
- Odd lines (`n no +7`, `007`, `-7`, `++7`, `7.`, tabs, CRLF, a NUL, no final newline), a 100 MB
  number, bad options, 3,000 retries with reviews, and the program piped into itself.

### Bug 1 (small): "hinted at" names a note that the table rules out
Input:

    printf '%s\n' t t t t x x c l pass hint | tmp/main --seed 19629

Right answer: no "hinted at" line. NOTES.md says that it names the notes that the player "could
still hold at that turn, and is left out if none is". Four 6s have been played. Wayra has two cards,
and is shown to lack 2, 4 and 8, so those are the other two 6s. Inti can't hold one.

What it did: it names the 6, and on the next line says that Inti can't have it.

      Inti showed no 2, by passing.
      Inti hinted at 6, by choice of tune.
      -2.6 Condor     2  5  6  8 [7] 6  dead end: Inti can't have all it needs

Inti's review does it too. With `--seed 839` and `k k p r y l y r f u review`, a word to a line,
turn 9 says "You hinted at 7", though Killa's three cards are by then known to be the last three 7s.
It came up in 627 of 80,000 rounds, with or without `no`. The percentages are right, and rule 11 in
NOTES.md, which is narrower, still holds.

### For the owner to decide
1. **Should Inti take sure points when a rival is about to go out?** README.md says that a rating
   needn't foresee that, and it can cost you a tune. In this game, at turn 9 of round 2, Killa has
   one card left. Inti could finish Moonrise for 4 points, but rates that -0.3, and picks up Zigzag,
   which needs three more notes after it. Killa goes out before Inti's next turn. It's rare: in 10
   of the 80,000 rounds, Inti passed up a finish while somebody had one card, and the round ended
   before its next turn with the chosen tune unfinished.

       printf '%s\n' t t t 't no 3' 'p no 3' r 'r no 7' 'w no 5' w 'l no 1' '' a a \
         'v no 3' 'v no 1' m c z 'm no 7' pass review | tmp/main --seed 15364

2. **Should a tune fade on the card that ends the round?** It does, but the move's report leaves
   that out, so the review tells of a fade that you never saw. With `--seed 28` and
   `f f f k k n r n a pass review`, it says "In the end, Yaravi faded." and the same of Alpaca,
   though only River and Bells were reported to fade. That's true by the rules and changes no score,
   but "went unfinished" would match what you saw.

### What's called proved
In a scratch copy, I made the session drop the `no` from every pass, and from every move in
practice, and made the review call Inti's only play "worth the most". The claims on
`Session.respond` and `reason`, and the proofs about replies and ended practice, still passed. The
program has none of those slips, but README.md now says that those parts are only tested.

## 2027-01-09, a second review of the same program

I found no new bug. There are three more questions about how Inti and the hint choose. The bug and
the two questions above are still open.

### What I tried
- What the first review left out: the ratings, all three computer players' choices, and the exact
  text of each reply. A throwaway model predicted every line of 10,000 whole games, in exact
  fractions. That covers 1.1 million computer turns, the order of tied plays, Inti's reasons, the
  turn that cost the most, the table and the prompts. The model takes its rating formula from the
  code, so it checks the arithmetic and the ties, and not the wisdom of the formula.
- Half of those games followed the hint. The rest played the best, the worst or a random move, and
  mixed in `no`, illegal moves, unknown commands and every command but `quit`, at every stage. That
  included 10,000 refused moves, and `retry`, `back` and both reviews in the middle of practice.
- The only difference was harmless: a chance of exactly 57.5% is printed as 57%, though 62.5% is
  printed as 63%. A rating of +10.0 or more also pushes its row one column to the right.
- A real terminal (Ctrl-D, Ctrl-C, stop and resume, an arrow key, a byte that isn't UTF-8), input
  that's closed or a folder, a full disk for output, and negative and 64-bit seeds.

### For the owner to decide
NOTES.md allows all three, but each can cost you a tune. The counts are of choices by Inti or the
hint, in 20,000 rounds that followed the hint. Type each input a word to a line.

1. **Should a call count as dropped when counting the cards shows that the partner can't answer?**
   Today only a shown lack does. With `--seed 3759` and `r r r i pass u j pass x f i review`, at
   Inti's turn 10, Killa's one card has to be a 7, and Inti knows that you can't have one. It still
   plays Fiesta's 8, which leaves only that 7 to play. You stumble, and Killa scores 5 points.
   Rated as dropped, Fiesta would be -1.7, and Inti would play Xauxa. It would change 9 choices.

       +0.4 Fiesta     3  4  7 [8] 7     dead end: you can't have all it needs
       +0.0 Xauxa      6  5 [2] 1  2     dead end: Inti would be a 2 short
              and drops Fiesta
       Inti answered Fiesta with an 8, as it was worth the most.

2. **Should it count as dropped when the player calls themselves for a note that they lack?** That
   stumble is just as sure, but the tune is rated as held. With `--seed 4165` and
   `o o o c r pass pass e w i e review`, at turn 5, Inti has no 2. It takes over Nightfall,
   `5 [4] 2 1`, at +0.5, over Condor at +0.0, which your pair had a 90% chance of. It stumbles, and
   the rivals score Nightfall. Rated as dropped, that play would be -0.9. It would change 540
   choices, though in the model it gained no points that 20,000 rounds could measure.

3. **Should a play that calls for a shown lack come last, even when the other is a dead end too,
   and far worse?** With `--seed 1704` and `d d pass w w l l m v x review`, at turn 4, both of
   Inti's plays need the 7 that you lack. Bells needs it next, so Inti begins Moonrise. That spends
   its only 4, which your Weaver needs, and the rivals go on to score Weaver. In 289 choices the
   rule gave up more than a point of rating. In the model, choosing by rating alone gained your pair
   about 0.05 points a round, but it would have Inti call for notes that you've shown you lack.

       -6.0 Moonrise  [4] 5  7  8        dead end: you showed no 7
       -1.9 Bells     [8] 7  8           dead end: you showed no 7
       Inti began Moonrise with a 4, as Bells calls for a note you lack.
