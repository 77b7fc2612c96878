# Notes

## Rules that must always hold
1. Every plant has exactly one gene of each pair from each parent.
2. No record lies: a color that I'm shown, free or paid for, is the one that the plant's genes give.
3. With all the records that I can buy, exactly one bulb for sale is guaranteed to have the prized color.
4. A hint never presents something merely likely as certain. What it says of a plant's genes follows from the records that I hold.
5. I can always afford every record and a bulb, and I never pay twice for a record, or pay for one that I don't get.
6. I'm never told that my pencil mark or my choice was a guess when my records prove it.
7. Until I choose a bulb, I'm never shown a record that I haven't paid for.
8. Two genes of one pair, typed with a space between them, mean the same as when typed together, or the line is refused.
9. I'm paid in full exactly when the records that I hold prove that my bulb has the prized color, and I'm told that before I spend anything.
10. A flower is never painted in another color than the one named under it.
11. Whatever `why` presents as certain follows from the records that I hold, and it never disagrees with `check` or the ending.
12. Every garden that I'm shown could be true by my records, and does show my mark or my bulb failing.
13. `why` tells me nothing of hidden genes or unpaid records, even by its choice of steps or garden.
14. I never pay twice to learn the same thing from `hint`, or pay for a hint that I don't get.
15. What I go home with is my starting purse, less all that I was told I paid, plus what my tulip sold for.
16. During play, no line is wider than 80 columns, whatever I've penciled.

## Other rules
These are the rules that neither SPEC.md nor README.md gives.

### The puzzle
- Parents are always known, and white is never the prize.
- Above apprentice, another bulb's parents have the same colors as the answer's.
- Records cost 20, 40, 60 guilders and so on, and any bulb costs 200.
- The bed isn't rigged: a bulb that wasn't guaranteed may bloom in the prized color, and the ending calls that luck.

### Marks
- A new mark replaces the plant's last one for the same pair. Several in one command all apply.
- Two bare letters for one pair are that pair wherever they stand in one command, and three are refused. `Y?` never counts as a bare letter.
- A bare letter beside a `/` gets "A mark looks like RB, DW, RR/RY, R? or -Y." A line that's refused changes no mark.

### Hints
- The hidden answer and the unpaid records decide which step or record a hint picks. A hint names the bulb once the records held prove it, after explaining each step that the player hasn't marked.
- A hint pencils in its conclusion, even if it was had before. It skips a step that the player has marked, unless that mark is a guess, and says so if it overwrites a mark that wasn't certain.
- A hint ends with a receipt, which gives what's left, only if it was paid for. A step is old, and so free, if one earlier `hint` narrowed the same plant to the same pairs or to just some of them. Any other step is new, even if `why` has shown it.

### Check and why
- `why` reads names and marks as `note` does. For each pair, hue first, it prints `check`'s line, and then the reason. A blank line parts the two pairs.
- `why` with just a bulb asks about the prize, whatever is penciled. To rule a bulb out, it explains one pair: hue if steps can do it, else dye.
- The reason for what's certain or ruled out is the first of these that applies: the mark admits every pair, the plant's own color settles it, steps show it, or no simple steps do.
- The reason for what's only possible is a garden, set out as the ledger is, without the other bulbs. It shows the pair that was asked about, or both for the prize, and the plant has the other pair or color that was named.

### The opening and the ending
- The opening warns that a lucky guess gets half, and so does ruling out the other bulbs. Its story ends with what hints cost, and `help` says the same.
- If the certain bulb is chosen without proof, the ending says what the buyer pays for, and names a color that the records left room for.
- Unless the choice was proved, the judgment is followed by `why`'s garden if the bulb bloomed prized, by `why`'s reason if the records had ruled it out, and otherwise by the real genes.
- The ending names a smallest set of records that proves the bulb.
- The ending's count of hints takes in each new hint, paid or not, and each different answer from `check` or `why`. A refusal doesn't count. If hints cost anything, the last sentence gives the total.

### The terminal
- Sentences wrap at 78 columns. In `show`, a child's line that would pass 80 breaks after its comma, and "with" begins the next line, four spaces in.
- On a terminal with color, the petals and each color's name but white are tinted, unless NO_COLOR is set. A pipe gets plain text.
- One run is one puzzle, and nothing is saved. The end of input leaves the game, with exit code 0.
