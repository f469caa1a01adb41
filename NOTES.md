# Notes

## Open questions about the spec
- **Should a proposal move a bag that has someone's own pack inside, if they aren't the one who carries it?** It does, since the bag isn't taken off them. So a daypack that's in a mule's duffel for a day can go with the duffel to another side or carrier.

## Rules that must always hold
1. Each load is the exact sum of everything nested in it, including the bags.
2. No approved plan puts a person or an animal over the limit that I entered.
3. A thing counts as available only if its carrier is there in time, and nothing gets anywhere except along a route.
4. Each thing is in one place each day, and what's in a bag goes where the bag goes.
5. Food gets lighter only by what's really eaten, and never weighs less than nothing.
6. A proposed repacking helps, and makes nothing else worse that day.
7. My work isn't lost, and a card says "approved" only for the loading that I approved.
8. An animal that would end its walk more lopsided than its tolerance is always reported.
9. A proposal never makes a later day worse unless its box said so for the key that I pressed.
10. A ration is eaten once for each one who is really there, and for nobody else.
11. A need that follows the route is met just when one that named that day's place and minute would be.
12. Right after `b` sets a food's weight, it runs out on no day.
13. Copying a carrier leaves everyone else's packing as it was, and a copy can be moved, edited or removed without changing its original.
14. A ration that passes to someone else keeps its place and its time.
15. A window never saves over a trek that it didn't open.
16. Anyone who misses their party's start is reported.
17. What's in a bag never sets off without the bag.
18. Any trek.json either opens or is refused with a message.
19. A proposal never moves a person's own pack, except back to them.
20. A proposal never gives a thing to someone who can't take it along.

## Other rules
- Only a load over its limit stops an approval. Any other problem is a warning, which the outfitter has to confirm and which is printed on the card.
- Each day is approved by itself.
- A saved approval outlasts a change in the program's rules, if the loads still fit. So its card can gain a warning that nobody confirmed.
- The box of proposals keeps the chosen one in view. One that's taller than the box is cut off at the bottom, and its keys still work.
- The approval box and the list of keys keep their last line, of keys, in view. ↑, ↓, PgUp and PgDn scroll the rest.
- Renaming a thing or retitling the trek keeps approvals. Renaming a carrier, a party, a place or a day withdraws them, on the days that have it.
- A load is weighed as its carrier sets off, so a breakfast that's due by then isn't in it. A snack that's needed all day counts toward the load until the day is over.
- Each animal has its own tolerance. A load may equal its limit, and two sides may differ by exactly the tolerance. A top load counts toward the limit, but not the balance.
- Balance is checked when an animal sets off, as it leaves each stop, and as it reaches its last stop, if it has any. There it has the sides that it set off with on that stretch, less the all-day food that's really eaten. A meal at the last stop isn't counted.
- An animal has one balance warning at most, for its worst moment, and the earliest wins a tie.
- Each stretch of a route is rounded up to a whole minute. A party counts as being at a stop in the minutes when it arrives and leaves, and it stays at its last stop.
- If a route comes to a named place twice, "when someone gets there" is the first time. For a place that they only set off from, it's their start.
- Someone's morning camp is where they start, and their evening camp is their last stop. Their lunch stop is the other stop with the longest pause, the earliest in a tie, or the last stop if no other has a pause. With no stops, all three are where they rest.
- For those three, "when they get there" is their arrival at that very stop. For the morning camp, or with no stops, it's their start. If they have no route, the need isn't met.
- A thing is with someone all day if they carry it, or if its carrier's party keeps together with theirs.
- Two parties keep together if both rest in the same camp. They also do if they set off from the same place at the same minute, have the same stops and distances, reach each stop at the same minute, and leave each but the last at the same minute.
- A ration is multiplied by the people, or the animals, whose party is at its place in its minute, loaded or not. For an all-day ration, it's those whose party keeps together with Who's.
- Nobody counts who is in no party, or isn't at their party's start in time. Nor does someone who is still on yesterday's trail at the meal's minute.
- If nobody is there for a ration, nothing is eaten, and it gets a warning besides any other. That includes one whose Who has no route. A ration of 0 kg isn't a meal, and gets none.
- A meal whose food isn't there isn't eaten, and stays in the load.
- A meal that asks for more than there is finishes what's left, and gets a warning.
- Nothing travels overnight, so a thing that's in another camp stays there, with a warning on each day that counts on it. A ride by road has to be entered as a stop, or as a carrier with a party.
- A thing only sets off if it, each bag around it and its carrier are at the party's starting place by its start, even on a rest day. Otherwise it stays where it spent the night, isn't available and isn't eaten, but still counts in the load. For a need before the start, they have to be there by then.
- The warning about things that can't be loaded counts all of those, and names one that's itself away or late, or else its carrier. If only a bag keeps a thing from a need, the reason names the outermost such bag.
- Each person or animal who is in a party, but isn't at its start in time, gets a warning, whatever they carry and even on a rest day. These come after the day's other warnings, in the carriers' order, and have no proposals.
- There are also warnings for a loaded carrier in no party, and a party that's still out at midnight.
- A thing that's left behind, or is on a carrier in no party, stays where it last spent the night. One that has never been carried can be loaded anywhere, as a resupply is, and a carrier who was in no party can join anywhere.
- A proposal is one move, or two things that trade places. On its own day, it never leaves a thing behind, and it's chosen and ranked on that day alone.
- Whatever a proposal passes to another carrier, with all that's in it, has to set off with them that day. Resting with them in a party that has no stops counts. A thing that can't be loaded can still change sides on its animal.
- When a proposal chooses a bag, it passes over one that isn't at the start in time, or that comes in too late for a need of what would go in it. With no other bag, the thing is hung on the carrier.
- Under a proposal, Enter and then `l` each get a line if they would give a later day a new problem or a larger one. It names the earliest day's first overload among those, or else the earliest day's first. A key that would be refused gets no line.
- A later day is also worse if a thing that's now on a carrier that day would be left behind. That counts as the day's last problem, and names the first such thing that the proposal lists. The key still makes the move, and the day itself gets no warning for it.
- Things that can't be loaded on a carrier count as a new problem if any of them is new, even when there are no more of them than before.
- The bag that hangs straight on a person on the most days is their own pack wherever it is today, if that's more than half of the trek's days. In a tie, each of those is. A proposal only ever hangs it straight on that person, and never takes a bag off them that has it inside today. What's in it can still be proposed.
- Of the bags that hang on a person today, the one that they carry on the most days is their own today too. In a tie, each of those is. No proposal moves it, even to someone else whose pack it is.
- A new thing goes in the same place on every day. A new carrier joins the chosen party on every day that has it, and a later change of party is for one day.
- For a new carrier, and for moving a camp, the first party with the same name, in any capitals, counts as the party on a day that doesn't have the party itself. That's the name that it has on the day of the edit. A party that's renamed for a day is still itself, and opening a trek moves nobody.
- Things and carriers are edited and removed for the whole trek. A removed bag's contents stay where it was. A removed carrier's load is left behind.
- Each ration whose Who was a removed carrier passes to the first carrier listed, person or animal, who is left in their party that day. If there's nobody, it goes, as their other needs do. The message counts the meals that go, over the whole trek, and a need of which nothing is eaten isn't one.
- A copy of a carrier is listed last, with the same kind, limit and tolerance, and is in the carrier's party on each day, if any. On every day, they have a copy of what the carrier has on the day of the copying, with the entered weights, and nested, hung and ordered as it is then.
- With Ana copied as Cleo, a name that begins with exactly "Ana's " begins "Cleo's " instead. Any other gains " (Cleo)".
- On each day, a need for a copied thing whose Who is the carrier is repeated for the newcomer, with the copy, after the day's other needs. A ration never is, even one of 0 kg. The newcomer eats it from the original food, and their copy of that is spare.
- A new day copies the packing and the parties of the day before, but no stops. It copies the needs that follow the route, meals included, and the all-day needs, except for meals whose amount is "in all". Moving a party's camp also moves the next day's start from it.
- Repeating a need on later days replaces what they had for that thing at that time, with today's amount. One that follows the route is repeated as that choice, and only replaces those with the same choice and the same Who.
- On the Food page, what's planned is all that a food's meals ask for, even those whose food won't be there. It's short from the first day by which they've asked for more than is packed.
- `b` changes nothing if nothing is planned, or if it's more than a weight can be, and says so.
- A place typed with other capitals is the same place. Changing only its capitals in a form respells it everywhere.
- After each save, every day has a card. One that isn't approved says DRAFT, and a removed day's card is deleted. cards/food.txt has the Food page's lines, and is empty if there's no food.
- Editing the trek or its list of approved days in trek.json by hand withdraws every approval. Do it while the program is closed, or its next save replaces the edit.
- A trek.json that begins with a byte-order mark counts as the same file without it, both on opening and before a save. The mark alone withdraws no approval, and the next save leaves it out.
- A file from the first release keeps its approvals, within the limits. Its checksum doesn't cover the list of approved days, so an edit of that list goes unnoticed until the file has been opened once.
- A folder that has cards but no trek.json is refused, so that a new trek can't replace them. cards/food.txt counts as one.
- Only one copy of the program can have a folder open. If the last save fails, the trek is printed and the exit code is 1.
- A window only saves to the very folder that it opened, and only while that has its name. Otherwise it says NOT SAVED, until the folder is back. A copy of the folder, or an empty one, isn't its own.
- It also says NOT SAVED, and changes nothing, while its folder holds a trek.json with a checksum that it has neither opened nor saved.
- Undo goes back 100 steps, within one run.
- Weights are whole grams, and distances whole meters. Anything finer is refused, as is a number over a million kilograms or kilometers, or a pause of a day or more.
