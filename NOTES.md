# Notes

## Open questions
- Does "all obtainable records" mean that the player can afford them all? Taken as yes: the purse covers every record and a bulb, and the challenge is to spend little.
- May a bulb that wasn't guaranteed bloom in the prized color anyway? Taken as yes: the bed isn't rigged, and the ending calls it luck.

## Rules that must always hold
1. Every plant has exactly one gene of each pair from each parent.
2. No record lies: a color that I'm shown, free or paid for, is the one that the plant's genes give.
3. With all the records that I can buy, exactly one bulb for sale is guaranteed to have the prized color.
4. A hint never presents something merely likely as certain. What it says of a plant's genes follows from the records that I hold.
5. I can always afford every record and a bulb, and I never pay twice for a record, or pay for one that I don't get.
6. I'm never told that my pencil mark or my choice was a guess when my records prove it.
