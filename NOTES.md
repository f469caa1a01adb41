# Notes

## Open questions about the spec
- **What stops an approval?** Only a load over its limit does. An unbalanced mule or a stove that will be late is a warning, which the outfitter has to confirm and which is printed on the card.
- **Is a plan one day, or the whole trek?** Each day is approved by itself, since each morning has its own card.
- **Is a meal eaten if the food isn't there?** No. It stays in the load, so that a missed meal can't hide an overload on a later day.
- **How even is balanced?** The spec gives no figure, so the outfitter enters one for each animal.

## Rules that must always hold
1. Each load is the exact sum of everything nested in it, including the bags.
2. No approved plan puts a person or an animal over the limit that I entered.
3. A thing counts as available only if its carrier is there in time.
4. Each thing is in one place each day, and what's in a bag goes where the bag goes.
5. Food gets lighter only by what's really eaten, and never weighs less than nothing.
6. A proposed repacking helps, and makes nothing else worse that day.
7. My work isn't lost, and a card says "approved" only for the loading that I approved.
