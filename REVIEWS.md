# Reviews

## 2027-01-08, at dbd8eb7
**No bug found.**

### For the owner to decide
README.md or NOTES.md allows each of these, but a player could feel misled.

1. **Only five hints are ever charged for,** though the opening and the ticket say that each new one costs 10. With `--level master --seed 32`, buy Bram, Cato and Maarten, and type `hint` 11 times. The last six are free, with 500 in the purse and the proof already bought, so 11 hints go home with 1,300, as five would. Following the hints to the end took more than five in all 700 games above apprentice, and in 141 of 1,000 at apprentice. This is NOTES.md's open question: a sixth fee would break your rule that the purse covers every record and a bulb.
2. **One step can be paid for twice, if a record changes its words.** With `--seed 1322`, type `hint`, `buy Griet`, `erase Griet` and `hint`. Both hints cost 10, and they differ only in "Griet must be YY" and "Griet (white) must be YY". Writing a guess over the mark does as `erase` does. Is that "the same hint"?
3. **`hint` charges for sentences that `why` has just given free.** With `--seed 32`, type `buy Griet`, `why 1`, and `hint` four times. That takes 40 guilders, and each hint repeats a part of `why`'s answer word for word, though the ending counts that answer as a hint already had.

### Tried
- 5,100 games through the built program (3,000 apprentice, 1,500 journeyman, 600 master), against a separate solver that saw only the printed text. A third followed the hints, and the rest made random moves. It checked that exactly one bulb is guaranteed, every step, verdict and garden, every receipt, and the ending's money, counts and smallest set of records. All agreed.
- 2,000 more master deals, each with hints and a choice. None panicked, and the slowest took under 4 s.
- 45 odd commands and marks, extreme and malformed seeds, lines of two million marks, 3,000 hints in a row, the game piped into itself, a full disk and unreadable input.
- 40 games each on terminals with 16 colors, 256 colors, none and NO_COLOR. The text was a pipe's, and the petals matched the names under them.
- Two known gaps, which cost a player nothing. `why Joost RY`, with `--level journeyman --seed 469`, is right but has "No simple steps". `check` doesn't wrap, so a mark of five pairs can pass 80 columns.

### What's called proved
In a scratch copy, the claims were still proved after each of these slips. None is in the program.
- The search returns a garden that breaks the records. The claims about gardens hold because each one is checked, and a bad one panics.
- `hint` panics once five are paid for. So "a hint is always given" is proved only in that none is refused for want of money.
- A mistyped line takes a hint's fee. "Only `hint` and `buy` change your purse" is proved only for lines that were understood.

## 2027-01-08, second review, at f4b7fe2
**Two bugs found,** both small. Neither loses money or deals an unfair puzzle.

### Bugs
1. **A pair typed with a space, in a mark with `/`, is read as another mark.** NOTES.md's rule 8 says that two genes of one pair mean the same with a space between them as without. So each of these should get the answer of the mark without spaces, or at least be refused. With `--seed 2`:
   - `note Anna R R/R Y` should pencil in RR/RY, which `check` calls "certain". It pencils in RY, and `check` says "possible, but not certain". `note Anna RR/R Y` also gives RY.
   - `why Cato R R/B B` should answer "Cato RR/BB: your records rule that out.", as `why Cato RR/BB` does. It answers "Cato RB: certain."
   - `note Anna D D/D W` should pencil in DD/DW. It pencils in DW.

   The reply shows the mark that was read, but gives no warning.
2. **A few journeyman puzzles have a proof that's only as hard as an apprentice's.** NOTES.md says that above apprentice the proof has a step from a child up to its parent, and six steps or more. With `--level journeyman --seed 10199`, type `buy Bram`, `buy Joost` and `why 3`. That proves the bulb in four steps, all from parents to child. Those are the records that the hints recommend, and the hints give the same four steps. The ending does print six steps, two of them upward, but by a longer way that uses two records that aren't needed. `--seed 10651` is the same. That was 2 of 1,000 journeyman puzzles, and none of 250 master ones.

### For the owner to decide
1. **`R/B` is read as "carries R or carries B",** though a pair is often written that way in genetics. With `--seed 2`, `why Anna R/B` answers "Anna RR/RB/RY/BB/BY: certain." of a red plant, for which RB is ruled out. `D/W` is always certain. Should these mean the pair, or be refused?
2. **A paid hint can be made needless by the record that the hints recommend next.** With `--level journeyman --seed 10028`, the first hint charges for "Floris must carry R", and the third says to buy Floris, whose color shows that. The hints gave more steps than `why`'s final proof in 34 of 1,000 journeyman games, and 24 of 250 master ones.

The first review's three questions on hint fees are still open.

### Tried
- Marks that mix spaces, bare letters and `/`.
- The search's worst case. In 3,000 master games, holding 0, 2 and 4 records, I asked `why` of every pair that a plant's or bulb's color left open. No answer took over half a second. The slowest deal, `--seed 21411`, took about 7 s.
- The known gap in `why`. "No simple steps" came up for some pair in 735 of those games, as for `why Joost BY` with `--level master --seed 973`. It gives no reason, but costs nothing.
- What the levels promise, in 2,250 games that followed the hints (1,000 apprentice, 1,000 journeyman, 250 master). Apart from bug 2, all had enough steps. No hint came twice, the hints bought no more records than the ending's smallest set, and at least two bulbs were always possible at the start.
- The same 2,250 games against the program before the hint's fee, at 8bf5604. Only the purse, the receipts and the sentences on the fee differed.
- The figures in the ticket's six cases, CRLF, a last line with no newline, a caller that waits for each reply through pipes, and replaying 30 random games from their headings. All were right.
