# Notes

## Open questions about the spec
The spec is a brief, so the rules of play in README.md are this project's own. Three readings
are worth the owner's look:
- **What shows that a player lacks a note?** Only what the rules make certain. You may pass only
  if you can't play, and may begin a tune only if you can't answer your own pair, as with following
  suit. Choosing a tune also suggests that you hold its later notes, but that is never taken as sure.
- **What is "counting on" a note?** The partner gives no chance of finishing to a tune that needs a
  note you have shown you lack. It may still play on one to shed a card, but it leaves you facing
  that note only when every legal play would.
- **When may the review be read?** Only for a round that is over, since it shows the partner's hand.

## Rules that must always hold
1. I only ever hold notes from my own half of the scale.
2. A phrase moves on one note at a time, in order, and only by a card that its player held.
3. A phrase scores once, for the pair that plays its last note.
4. If a pair stumbles, the other pair can take over the phrase and all its points.
5. My partner never sees my hand.
6. My partner never counts on a note that I have shown I lack, and I really do lack every such note.
7. I always have a legal move, and every round ends.

## Other rules that a player would notice
- Play goes you, Killa, Inti, Wayra, and the rounds are led in that order. Equal totals are a draw.
- A player who is called by two phrases can answer only one, and stumbles on the other.
- A pair may pick up a phrase that it dropped itself, if the rivals haven't.
- A tune whose first note is known to be gone is skipped, and never turned up.
- A tune may be typed by its whole name, and `pass` may be typed. Case doesn't matter.
- The rivals reason as Inti does, each from their own view. A hint uses only yours.
- A seed fixes all four deals, whatever is played. Nothing is saved.
- `quit` and the end of the input exit with 0, input that can't be read with 1, and a bad option
  with 2.
