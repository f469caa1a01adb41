# Notes

## Rules that must always hold
1. Each load is the exact sum of everything nested in it, including the bags.
2. No approved plan puts a person or an animal over the limit that I entered.
3. Each thing is in one place each day, and nothing gets anywhere except along a route. What's in a bag goes where the bag goes, and never without it. A thing counts as available only if its carrier is there in time.
4. Food gets lighter only by what's really eaten, and never weighs less than nothing. A ration is eaten once for each one who is really there, and for nobody else.
5. An animal that would end its walk more lopsided than its tolerance is always reported, and so is anyone who misses their party's start.
6. A proposal helps, and makes nothing else worse that day, or on a later day unless its box said so for the key that I pressed. It never moves a person's own pack, except back to them, and never gives a thing to someone who can't take it along.
7. A need that follows the route is met just when one that named that day's place and minute would be.
8. A ration that passes to someone else keeps its place and its time.
9. Right after `b` sets a food's weight, it runs out on no day.
10. Copying a carrier leaves everyone else's packing as it was, and a copy can be moved, edited or removed without changing its original.
11. My work isn't lost: any trek.json either opens or is refused with a message, and a window never saves over a trek that it didn't open. A card says "approved" only for the loading that I approved.

## Other rules
These are the ones that neither SPEC.md nor README.md gives.

### Loads and balance
- A load is weighed as its carrier sets off, so a breakfast that's due by then isn't in it. A snack that's needed all day counts toward the load until the day is over.
- A load may equal its limit, and an animal's sides may differ by exactly its own tolerance. A top load counts toward the limit, but not the balance.
- An animal has one balance warning at most, for its worst moment, and the earliest wins a tie. At its last stop it has the sides that it set off with on that stretch, less the all-day food, so a meal there isn't counted.

### Who and what is there
- Each stretch of a route is rounded up to a whole minute. A party counts as being at a stop in the minutes when it arrives and leaves, and it stays at its last stop.
- At a morning camp, lunch stop or evening camp, "when they get there" is their arrival at that very stop, or their start at the morning camp. With no stops, all three are where they rest, at their start.
- A thing that can't be loaded, even on a rest day, stays where it spent the night, with a warning on each day that counts on it. What's left behind, or is on a carrier in no party, stays too.
- For a need before the party's start, the thing, its bags, its carrier and whoever eats it have to be in by then.
- A meal that asks for more than there is finishes what's left. A ration of 0 kg is passed on and left out of copies like any other, but it isn't counted as a meal, and gets no warning that nobody is there to eat it.

### Warnings and approval
- Only a load over its limit stops an approval. Any other problem is a warning, which the outfitter has to confirm and which is printed on the card.
- The warning about things that can't be loaded counts all of those, and names one that's itself away or late, or else its carrier. If only a bag keeps a thing from a need, the reason names the outermost such bag.
- The warnings about those who miss their party's start come last, in the carriers' order, and have no proposals. They're given whatever someone carries, and even on a rest day.
- Renaming a thing or retitling the trek keeps approvals. Renaming a carrier, a party, a place or a day withdraws them, on the days that have it.
- Each box keeps its line of keys in view, and ↑, ↓, PgUp and PgDn scroll the warnings or the list of keys. The chosen proposal stays in view, but is cut off at the bottom if it's taller than the box.

### Proposals
- A proposal is one move, or two things that trade places. It's chosen and ranked on its own day alone. A thing that can't be loaded can still change sides on its animal.
- A proposal passes over a bag that isn't at the start in time, or that comes in too late for a need of what would go in it. With no other bag, the thing is hung on the carrier.
- If bags tie for being someone's own pack, each of them is. What's in a pack can still be proposed. A usual pack is only ever hung straight on its owner, and today's pack isn't moved even to someone else whose usual pack it is.
- A proposal may move a bag that has someone's pack inside, if they aren't the one who carries it.
- Enter and then `l` each get a line if they would give a later day a new problem or a larger one. It names the earliest overload among those, or else the earliest day's first. A key that would be refused gets no line.
- For that line, things that can't be loaded are a new problem if any of them is new. A carried thing that would be left behind counts as its day's last problem, and the first that the proposal lists is named. The key still makes the move, and the day itself gets no warning for it.

### Edits
- Things and carriers are added, edited and removed for the whole trek. A new thing is in the same place on every day, and a new carrier joins their party on every day that has it. A later change of party is for one day. A removed carrier's load is left behind.
- For a new carrier, and for moving a camp, a day that lacks the party itself uses its first party with the name that it has today, in any capitals. A party that's renamed for a day is still itself.
- A copy of a carrier is listed last, with the same kind and tolerance. Its things have the entered weights, and are nested, hung and ordered as on the day of the copying. Only a name that begins with exactly "Ana's " changes its owner. The repeated needs come after each day's others.
- A new day copies the packing and the parties of the day before, but no stops. It copies all-day needs too, except for meals whose amount is "in all". Moving a party's camp also moves the next day's start from it.
- Repeating a need on later days replaces what they had for that thing with the same place, time and Who, with today's amount.
- What's planned for a food includes the meals at which it won't be there. When `b` is refused, it says why.
- A place typed with other capitals is the same place. Changing only its capitals in a form respells it everywhere.

### Saving
- After each save, every day has a card. One that isn't approved says DRAFT, and a removed day's card is deleted. cards/food.txt is empty if there's no food.
- A folder that has cards but no trek.json is refused, so that a new trek can't replace them. cards/food.txt counts as one.
- Only one window can have a folder open, and a copy of the folder, or an empty one, isn't its own. If its last save fails, the trek is printed and the exit code is 1.
- A window knows its own trek.json by the checksum in it, and changes no file while the folder has one with another. A save leaves out any byte-order mark.
