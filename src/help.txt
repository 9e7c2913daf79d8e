You hold only odd notes, and your partner Inti only even ones. Between you, play
the face-up tunes a note at a time. Your rivals Killa and Wayra want them too.

- On your turn, play the next note of one tune. It's the one in [brackets].
- Your pair then holds that tune. If its next note is odd, it calls you to
  answer on your next turn. If it's even, it calls Inti.
- Leave a call unanswered and you stumble: anyone may take the tune over.
- The pair that plays the last note scores the whole tune, a point per note.
- You may not begin a tune if you can answer a call, or pass if you can play.
  So doing either shows everyone which notes you lack.
- You may also tell everyone of a lack, by adding it to your move: i no 5
- A tune fades, unscored, once it's plain that nobody has its next note.
- The first to shed all ten cards ends the round, and their pair gets 3 points.
  There are six cards of each note, and four from each half aren't dealt.

Type a tune's letter to play on it, or one of these:
  hint      weigh your plays as Inti would, from what you can see
  review    explain Inti's decisions in the last round (or name one: review 2)
  review me go over your own choices in the same way (or: review me 2)
  retry     practice the last round again (or round 2 from turn 5: retry 2 5)
  back      leave practice, and return to the game
  table     show the table again
  help      show these rules
  quit      leave the game
