# Notes

## Open questions about the spec
- **Should a saved approval outlast a change in the program's rules?** It does, if the loads still fit. So its card can gain a warning that nobody confirmed. And all-day food that an earlier release counted as missed, on a party that does keep together, is now eaten, so later cards show less of it. The packing is the same, and no load gets heavier.
- **Should Enter and `l` wait until a proposal's lines can be read?** They don't. The box keeps the chosen proposal in view, but one that's taller than the box is cut off at the bottom, as a trade with both lines is on a terminal of 11 rows. Its keys still work.

## Rules that must always hold
1. Each load is the exact sum of everything nested in it, including the bags.
2. No approved plan puts a person or an animal over the limit that I entered.
3. A thing counts as available only if its carrier is there in time, and nothing gets anywhere except along a route.
4. Each thing is in one place each day, and what's in a bag goes where the bag goes.
5. Food gets lighter only by what's really eaten, and never weighs less than nothing.
6. A proposed repacking helps, and makes nothing else worse that day.
7. My work isn't lost, and a card says "approved" only for the loading that I approved.
8. An animal that would end its walk more lopsided than its tolerance is always reported.
9. A proposal never makes a later day worse unless its box said so for the key that I pressed.

## Other rules
- Only a load over its limit stops an approval. Any other problem is a warning, which the outfitter has to confirm and which is printed on the card.
- Each day is approved by itself.
- The approval box and the list of keys keep their last line, of keys, in view. ↑, ↓, PgUp and PgDn scroll the rest.
- Renaming a thing or retitling the trek keeps approvals. Renaming a carrier, a party, a place or a day withdraws them, on the days that have it.
- A load is weighed as its carrier sets off, so a breakfast that's due by then isn't in it. A snack that's needed all day counts toward the load until the day is over.
- Each animal has its own tolerance. A load may equal its limit, and two sides may differ by exactly the tolerance. A top load counts toward the limit, but not the balance.
- Balance is checked when an animal sets off, as it leaves each stop, and as it reaches its last stop, if it has any. There it has the sides that it set off with on that stretch, less the all-day food that's really eaten. A meal at the last stop isn't counted.
- An animal has one balance warning at most, for its worst moment, and the earliest wins a tie.
- Each stretch of a route is rounded up to a whole minute. A party counts as being at a stop in the minutes when it arrives and leaves, and it stays at its last stop.
- If a route comes to a place twice, "when someone gets there" is the first time. For a place that they only set off from, it's their start.
- A thing is with someone all day if they carry it, or if its carrier's party keeps together with theirs.
- Two parties keep together if both rest in the same camp. They also do if they set off from the same place at the same minute, have the same stops and distances, reach each stop at the same minute, and leave each but the last at the same minute.
- A meal whose food isn't there isn't eaten, and stays in the load.
- A meal that asks for more than there is finishes what's left, and gets a warning.
- Nothing travels overnight, so a thing that's in another camp stays there, with a warning on each day that counts on it. A ride by road has to be entered as a stop, or as a carrier with a party.
- A thing only sets off if it and its carrier are at the party's starting place by its start, even on a rest day. Otherwise it gets a warning, isn't available and isn't eaten, but still counts in the load.
- There are also warnings for a loaded carrier in no party, and a party that's still out at midnight.
- A thing that's left behind, or is on a carrier in no party, stays where it last spent the night. One that has never been carried can be loaded anywhere, as a resupply is, and a carrier who was in no party can join anywhere.
- A proposal is one move, or two things that trade places. It never leaves a thing behind, gives it to someone who can't take it along, or takes a person's own pack, and it's chosen and ranked on that day alone.
- Under a proposal, Enter and then `l` each get a line if they would give a later day a new problem or a larger one. It names the earliest day's first overload among those, or else the earliest day's first. A key that would be refused gets no line.
- Things that can't be loaded on a carrier count as a new problem if any of them is new, even when there are no more of them than before.
- If a person has several bags, their own pack is the one that they carry on the most days. In a tie, each of those stays with them.
- A new thing goes in the same place on every day. A new carrier joins the chosen party on every day that has it, and a later change of party is for one day.
- Things and carriers are edited and removed for the whole trek. A removed bag's contents stay where it was. A removed carrier's load is left behind, and the needs that name them go.
- A new day copies the packing, the parties and the all-day needs of the day before, but no stops or meals. Moving a party's camp also moves the next day's start from it.
- Repeating a need on later days replaces what they had for that thing at that time, with today's amount.
- A place typed with other capitals is the same place. Changing only its capitals in a form respells it everywhere.
- After each save, every day has a card. One that isn't approved says DRAFT, and a removed day's card is deleted.
- Editing the trek or its list of approved days in trek.json by hand withdraws every approval. Do it while the program is closed, or its next save replaces the edit.
- A file from the first release keeps its approvals, within the limits. Its checksum doesn't cover the list of approved days, so an edit of that list goes unnoticed until the file has been opened once.
- A folder that has cards but no trek.json is refused, so that a new trek can't replace them.
- Only one copy of the program can have a folder open. If the last save fails, the trek is printed and the exit code is 1.
- Undo goes back 100 steps, within one run.
- Weights are whole grams, and distances whole meters. Anything finer is refused, as is a number over a million kilograms or kilometers, or a pause of a day or more.
