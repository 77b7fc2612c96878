#!/bin/sh
# Plays the built program, $PROGRAM, going only by what it prints.
set -e

for level in apprentice journeyman master; do
  for seed in 1 2 9223372036854775807; do
    play() { "$PROGRAM" --level $level --seed $seed; }

    # Buy every record, take hints until one names a bulb, and choose that.
    play < /dev/null > out
    grep -q 'BEFORE THE BULB BLOOMS' out
    awk '/record for sale/ { print "buy", $1 } END { for (i = 0; i < 40; i++) print "hint" }' out > moves
    bulb=$(play < moves | awk '/^Your records prove that bulb/ { bulb = $6 } END { print bulb }')
    printf 'show %s\ncheck\nchoose %s\n' "$bulb" "$bulb" >> moves
    play < moves > out
    grep -q 'No records are left' out
    grep -q 'as your records proved' out

    # The starting purse, less each receipt, plus the tulip's price, is what the player takes home.
    awk '
      /^Prized:/ && !started { started = 1; purse = $5 }
      /^You pay / { purse -= $3; if (purse < 0) exit }
      /^You sell / { gsub(",", ""); adds_up = (purse + $6 == $12) }
      END { exit !adds_up }' out

    # Every hint passes the check, and every line fits a terminal.
    if grep -E 'not certain|rule that out|.{81}' out; then exit 1; fi

    # Ask why of every plant and bulb, and then guess. Those lines fit too.
    play < /dev/null | awk '
      /^bulb [0-9]/ { print "why", $2; print "why", $2, "RR/RB/RY/BB/BY DD"; next }
      / x |  -  / { print "why", $1, "RR/RB/RY/BB/BY DD" }
      END { print "choose 1" }' > moves
    play < moves > out
    grep -q 'One way that it could be' out
    grep -qE '^(It could have been like this|Your records had ruled it out|This is how it really was):' out
    if grep -E 'no such plant|.{81}' out; then exit 1; fi

    # And so does every page, with the longest marks on every plant and bulb.
    play < /dev/null | awk '
      /^bulb [0-9]/ { names[$2]; next }
      / x |  -  / { names[$1] }
      END {
        for (name in names) print "note", name, "RR/RB/RY/BB/BY/YY DD/DW/WW"
        for (name in names) print "show", name
        for (name in names) print "note", name, "RR/RB/RY/BB/BY DD/WW"
        print "ledger"; print "check"
      }' > moves
    play < moves > out
    grep -q '^    with ' out
    if grep -E 'no such plant|.{81}' out; then exit 1; fi
  done
done

# A huge line, and one that isn't text, are just mistakes.
{ head -c 5000000 /dev/zero; printf '\n\377\376\nquit\n'; } | "$PROGRAM" > out
test "$(grep -c "That isn't a command" out)" = 2
