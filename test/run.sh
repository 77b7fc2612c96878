#!/bin/sh
# Plays the built program, $PROGRAM, going only by what it prints.
set -e

for level in apprentice journeyman master; do
  for seed in 1 2 9223372036854775807; do
    play() { "$PROGRAM" --level $level --seed $seed; }

    # Buy every record, take hints until one names a bulb, and choose that.
    play < /dev/null > out
    grep -q 'BEFORE THE BULB BLOOMS' out
    awk '/record for sale/ { print "buy", $1 } END { for (i = 0; i < 40; i++) print "hint" }' out > moves
    bulb=$(play < moves | awk '/^Your records prove that bulb/ { bulb = $6 } END { print bulb }')
    printf 'show %s\ncheck\nchoose %s\n' "$bulb" "$bulb" >> moves
    play < moves > out
    grep -q 'No records are left' out
    grep -q 'as your records proved' out

    # Every hint passes the check, and every line fits a terminal.
    if grep -E 'not certain|rule that out|.{81}' out; then exit 1; fi
  done
done

# A huge line, and one that isn't text, are just mistakes.
{ head -c 5000000 /dev/zero; printf '\n\377\376\nquit\n'; } | "$PROGRAM" > out
test "$(grep -c "That isn't a command" out)" = 2
