# Notes

## Open questions
- Is a step new if it says less than an earlier hint did? With `--level journeyman --seed 4`, `note Anna R?` and `hint` charge for "Anna must be RB". After `erase Anna`, the next hint is "Anna must carry R". The owner has ruled that a step to the same pairs is old and that a narrower one is new, but not on a wider one. For now it's old, and so free, by rule 14.

## Rules that must always hold
1. Every plant has exactly one gene of each pair from each parent.
2. No record lies: a color that I'm shown, free or paid for, is the one that the plant's genes give.
3. With all the records that I can buy, exactly one bulb for sale is guaranteed to have the prized color.
4. A hint never presents something merely likely as certain. What it says of a plant's genes follows from the records that I hold.
5. I can always afford every record and a bulb, and I never pay twice for a record, or pay for one that I don't get.
6. I'm never told that my pencil mark or my choice was a guess when my records prove it.
7. Until I choose a bulb, I'm never shown a record that I haven't paid for.
8. Two genes of one pair, typed with a space between them, mean the same as when typed together, or the line is refused.
9. I'm paid in full exactly when the records that I hold prove that my bulb has the prized color, and I'm told that before I spend anything.
10. A flower is never painted in another color than the one named under it.
11. Whatever `why` presents as certain follows from the records that I hold, and it never disagrees with `check` or the ending.
12. Every garden that I'm shown could be true by my records, and does show my mark or my bulb failing.
13. `why` tells me nothing of hidden genes or unpaid records, even by its choice of steps or garden.
14. I never pay twice to learn the same thing from `hint`, or pay for a hint that I don't get.
15. What I go home with is my starting purse, less all that I was told I paid, plus what my tulip sold for.
16. During play, no line is wider than 80 columns, whatever I've penciled.

## Other rules
- A record is the color of one plant that has bloomed. Some are for sale, and some are lost for good. Parents are always known.
- Every puzzle needs at least one record bought, and any records that prove the bulb do so by looking at a child and its two parents at a time. White is never the prize.
- Whichever records I hold, once they prove the bulb, `why`'s proof has at least 3 steps at apprentice, 6 at journeyman and 9 at master. At least one goes from a child up to its parent at journeyman, and two at master.
- Above apprentice, another bulb's parents have the same colors as the answer's.
- The purse starts with enough for every record and a bulb, and 50 guilders more, so the challenge is to spend little.
- Records cost 20, 40, 60 guilders and so on, and any bulb costs 200. A prized tulip sells for 1,000 if the records held prove it, and for 500 if they don't, even if it was found by ruling out the other bulbs. Any other sells for 1.
- The opening warns that a lucky guess gets half, and so does ruling out the other bulbs. If the certain bulb is chosen without proof, the ending says what the buyer pays for, and names a color that the records left room for.
- The bed isn't rigged: a bulb that wasn't guaranteed may bloom in the prized color, and the ending calls that luck.
- Each of the first five new hints costs 10 guilders, and ends with a receipt that gives what's left. It doesn't raise the next record's fee. A hint that was already had is free, has no receipt, and counts once in the ending.
- A step was already had if an earlier `hint` narrowed the same plant to the same pairs, or to just some of them, whatever its words or reasons. It's still given in today's words, and penciled in. A step that narrows the plant further than each earlier hint did is new, and so is one that only `why` has shown.
- From the sixth on, a new hint is free, with no receipt, whichever records were bought. The story ends "Your first five new hints cost 10 guilders each, and the rest are free.", and `help` says the same.
- `check` and `why` are free, but the ending counts them with the hints, paid or not. The same answer again counts once, and a refusal doesn't count. If hints cost anything, the ending's last sentence gives the total.
- `check` and `why` wrap a mark's line alike, at 78 columns. In `show`, a child's line that would pass 80 breaks after its comma, and "with" begins the next line, four spaces in.
- `why` reads names and marks as `note` does, and a name alone stands for its penciled marks. For each pair, hue first, it prints `check`'s line, and then the reason. A blank line parts the two pairs. It changes no mark, and doesn't affect the next hint.
- `why` with just a bulb asks about the prize, whatever is penciled. To rule a bulb out, it explains one pair: hue if steps can do it, else dye.
- The reason for what's certain or ruled out is the first of these that applies: the mark admits every pair, the plant's own color settles it, steps show it, or no simple steps do. Each step uses only colors on record and earlier steps, and gives the result or is used by a later one.
- The reason for what's only possible is a garden, set out as the ledger is, without the other bulbs. It shows the pair that was asked about, or both for the prize, and the plant has the other pair or color that was named.
- Unless the choice was proved, the judgment is followed by `why`'s garden if the bulb bloomed prized, by `why`'s reason if the records had ruled it out, and otherwise by the real genes.
- A hint pencils in its conclusion. It skips steps that the player has marked, and says so if it overwrites a mark that wasn't certain.
- The hidden answer and the unpaid records decide which step or record a hint picks, but it doesn't say what those records hold. It mentions no bulb until the records held prove one.
- A hint names the bulb, and recommends no more records, once the records held prove it. It first explains each step that the player hasn't marked.
- A new mark replaces the plant's last one for the same pair. Several in one command all apply, so `R B` is `RB`.
- Within one `note`, a gene's bare letter given twice is two copies of it, in either case and wherever the two stand. Three or more bare letters for one pair are refused, and change no mark. One bare letter means "carries", and so does `Y?`, which never counts as a bare letter. Letters in separate commands don't add up.
- In `note` and `why`, a bare letter on either side of a `/` gets "A mark looks like RB, DW, RR/RY, R? or -Y." The whole line then changes no mark.
- The ending shows every record that was for sale, the proof, and a smallest set of records that proves the bulb.
- On a terminal with color, the petals and each color's name but white are tinted, unless NO_COLOR is set. A pipe gets plain text.
- One run is one puzzle, and nothing is saved. The end of input leaves the game, with exit code 0.
