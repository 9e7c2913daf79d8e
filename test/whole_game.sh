#!/bin/sh
# Plays whole games through the built program, by trying Enter and then every tune in turn.
set -e

replies() {
  # Bytes that aren't text, and a very long line, are only unknown commands.
  printf '\377\376\n'
  head -c 1000000 /dev/zero | tr '\0' x
  echo
  for _ in $(seq 80); do printf '%s\n' '' a b c d e f g i j k l m n o p r s t u v w x y z; done
}

replies > replies.txt
for seed in 1 2 -9223372036854775808; do
  "$PROGRAM" --seed="$seed" < replies.txt > game.txt
  test "$(grep -c "^Type a tune's letter, or help" game.txt)" = 2
  test "$(grep -c '^=== Round [1-4] is over' game.txt)" = 4
  grep -Eq 'win by [0-9]+ points?!$|is a draw\.$' game.txt
  test "$(tail -n 1 game.txt)" = "Thanks for playing."
done

# Practice can be repeated without limit, and leaves the rest of the game as it would have been.
first_round() { printf '%s\n' f '' '' r '' '' '' '' o ''; }
practice() {
  for _ in $(seq 2000); do printf '%s\n' 'review me' 'retry 1 4' l '' '' '' '' '' ''; done
}

{ first_round; cat replies.txt; } > plain.txt
{ first_round; practice; cat replies.txt; } > practice.txt
"$PROGRAM" --seed=0 < plain.txt > game.txt
"$PROGRAM" --seed=0 < practice.txt > practiced.txt
test "$(grep -c '^=== Practice is over: you and Inti 11, Killa and Wayra 20' practiced.txt)" = 2000
sed -n '/^Round 2 is dealt/,$p' game.txt > rest.txt
grep -q '^=== Round 4 is over' rest.txt
sed -n '/^Round 2 is dealt/,$p' practiced.txt | cmp - rest.txt

# A no is refused for a number of any length, or a note that's still held, and costs no turn.
{
  printf 'n no '
  head -c 1000000 /dev/zero | tr '\0' 7
  printf '\nn no 5\nn no 7\n'
} | "$PROGRAM" --seed=31 > game.txt
grep -qx 'Your notes are 1, 3, 5 and 7\.' game.txt
grep -qx 'You would still have a 5\.' game.txt
grep -qx '  You said that you have no 7\.' game.txt
grep -qx 'Your hand: 1 1 1 1 3 3 5 5 5' game.txt

# A folder is input that can't be read.
status=0
"$PROGRAM" --seed=1 < . > game.txt 2> error.txt || status=$?
test "$status" = 1
grep -q '^half-a-scale: ' error.txt
