#!/bin/sh
# Plays the built program, $PROGRAM. It runs in an empty folder.
set -e

# A whole game, in which every winter tries each command.
for year in $(seq 1 60); do
  printf 'map\ntie %s down\nsnip %s\ncut %s\ncut %s\nundo\nbuds %s\nahead\nkites\nlook\nnext\n' \
    $((year % 9)) $((year % 13)) $((year % 23 + 8)) $((year % 7)) $((year % 11))
done > moves
"$PROGRAM" --seed 1 < moves > out
grep -q '^== Winter of year 60 of 60' out
test "$(grep -c '^It is still the winter of year' out)" -eq 59
grep -q '^There is no winter after this one\.$' out
grep -q '^You snip branch ' out
grep -q '^Bud 1 (height ' out
grep -q '^== After 60 years' out
grep -q '^Final score: [1-9][0-9]* points, with seed 1\.$' out
test "$(awk 'length > 79' out | wc -l)" -eq 0

# A huge line and one that isn't text are only unknown commands.
{ head -c 10000000 /dev/zero | tr '\0' x; printf '\n\377\376\n'; } | "$PROGRAM" > out
test "$(grep -c "^That isn't a command" out)" -eq 2

# Each answer arrives while the game is still waiting for the next line.
mkfifo to_game from_game
timeout 30 "$PROGRAM" < to_game > from_game &
exec 3> to_game 4< from_game
echo 'cut 1' >&3
while read -r line <&4 && [ "$line" != "The trunk can't be cut or tied." ]; do :; done
test "$line" = "The trunk can't be cut or tied."
echo quit >&3
grep -q '^Final score' <&4
wait $!
