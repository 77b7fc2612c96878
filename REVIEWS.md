# Reviews

## 2027-01-08, at dbd8eb7
**No bug found.**

### For the owner to decide
README.md or NOTES.md allows each of these, but a player could feel misled.

1. **Only five hints are ever charged for,** though the opening and the ticket say that each new one costs 10. With `--level master --seed 32`, buy Bram, Cato and Maarten, and type `hint` 11 times. The last six are free, with 500 in the purse and the proof already bought, so 11 hints go home with 1,300, as five would. Following the hints to the end took more than five in all 700 games above apprentice, and in 141 of 1,000 at apprentice. This is NOTES.md's open question: a sixth fee would break your rule that the purse covers every record and a bulb.
2. **One step can be paid for twice, if a record changes its words.** With `--seed 1322`, type `hint`, `buy Griet`, `erase Griet` and `hint`. Both hints cost 10, and they differ only in "Griet must be YY" and "Griet (white) must be YY". Writing a guess over the mark does as `erase` does. Is that "the same hint"?
3. **`hint` charges for sentences that `why` has just given free.** With `--seed 32`, type `buy Griet`, `why 1`, and `hint` four times. That takes 40 guilders, and each hint repeats a part of `why`'s answer word for word, though the ending counts that answer as a hint already had.

### Tried
- 5,100 games through the built program (3,000 apprentice, 1,500 journeyman, 600 master), against a separate solver that saw only the printed text. A third followed the hints, and the rest made random moves. It checked that exactly one bulb is guaranteed, every step, verdict and garden, every receipt, and the ending's money, counts and smallest set of records. All agreed.
- 2,000 more master deals, each with hints and a choice. None panicked, and the slowest took under 4 s.
- 45 odd commands and marks, extreme and malformed seeds, lines of two million marks, 3,000 hints in a row, the game piped into itself, a full disk and unreadable input.
- 40 games each on terminals with 16 colors, 256 colors, none and NO_COLOR. The text was a pipe's, and the petals matched the names under them.
- Two known gaps, which cost a player nothing. `why Joost RY`, with `--level journeyman --seed 469`, is right but has "No simple steps". `check` doesn't wrap, so a mark of five pairs can pass 80 columns.

### What's called proved
In a scratch copy, the claims were still proved after each of these slips. None is in the program.
- The search returns a garden that breaks the records. The claims about gardens hold because each one is checked, and a bad one panics.
- `hint` panics once five are paid for. So "a hint is always given" is proved only in that none is refused for want of money.
- A mistyped line takes a hint's fee. "Only `hint` and `buy` change your purse" is proved only for lines that were understood.
