# Notes

## Open questions
- Does "all obtainable records" mean that the player can afford them all? Taken as yes: the purse covers every record and a bulb, and the challenge is to spend little.
- May a bulb that wasn't guaranteed bloom in the prized color anyway? Taken as yes: the bed isn't rigged, and the ending calls it luck.
- Does ruling out every other bulb count as proving the last one? Taken as no: it sells for 500, and the ending says that it could have been another color, though the opening promises that one bulb is certain. Some records allow it in about 9 apprentice puzzles in 100, as Hugo's does with `--seed 32`. The alternative is to pay in full.
- Should `note Anna R R` mean `RR`, as `R B` means `RB`? Taken as no: each mark says that she carries an R, so it's penciled in as `R?`.

## Rules that must always hold
1. Every plant has exactly one gene of each pair from each parent.
2. No record lies: a color that I'm shown, free or paid for, is the one that the plant's genes give.
3. With all the records that I can buy, exactly one bulb for sale is guaranteed to have the prized color.
4. A hint never presents something merely likely as certain. What it says of a plant's genes follows from the records that I hold.
5. I can always afford every record and a bulb, and I never pay twice for a record, or pay for one that I don't get.
6. I'm never told that my pencil mark or my choice was a guess when my records prove it.
7. Until I choose a bulb, I'm never shown a record that I haven't paid for.

## Other rules
- A record is the color of one plant that has bloomed. Some are for sale, and some are lost for good. Parents are always known.
- Every puzzle needs at least one record bought, and any records that prove the bulb do so by looking at a child and its two parents at a time. White is never the prize.
- Above apprentice, the proof has a step from a child up to its parent, and another bulb's parents have the same colors as the answer's.
- Records cost 20, 40, 60 guilders and so on, and any bulb costs 200. A prized tulip sells for 1,000 if the records held prove it, and for 500 if they don't, even if it was found by ruling out the other bulbs. Any other sells for 1.
- Hints and `check` cost no money, but the ending counts them. A repeat of the same advice counts once.
- A hint pencils in its conclusion. It skips steps that the player has marked, and says so if it overwrites a mark that wasn't certain.
- The hidden answer and the unpaid records decide which step or record a hint picks, but it doesn't say what those records hold. It mentions no bulb until the records held prove one.
- A hint names the bulb, and recommends no more records, once the records held prove it. It first explains each step that the player hasn't marked.
- A new mark replaces the plant's last one for the same pair. Several in one command all apply, so `R B` is `RB`.
- The ending shows every record that was for sale, the proof, and a smallest set of records that proves the bulb.
- On a terminal with color, the petals and each color's name but white are tinted, unless NO_COLOR is set. A pipe gets plain text.
- One run is one puzzle, and nothing is saved. The end of input leaves the game, with exit code 0.
