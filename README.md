# Mule Loads and Daypacks
This is a full-screen terminal program for an outfitter who plans who carries what on a trek. The mules, the cook and the walkers travel at different speeds, so it's easy to overload someone, or to send the lunch stove past the lunch stop.

You nest gear in bags and hang the bags on animals and people, day by day. The program subtracts food as it's eaten, compares each mule's two sides, and notices when a thing will be somewhere else as it's needed. It proposes small repackings, says if one would spoil a later day, saves a loading card for each morning, and says how much food to buy.

## From the sample to an approved card
Build the program, and begin a new folder with the sample trek:

    stet build
    tmp/main salkantay --sample

The sample's first day has two mistakes, which are listed below the page.
1. Press `p` to see the first, with proposals for mending it.
2. Press `l` to give Ben his rain gear from today on.
3. Press `l` again to give the cook the lunch stove. The page now says "No problems today."
4. Press `A` to approve the day, `4` to read its card, and `q` to quit.

The card has been saved as plain text, ready to print:

    head -7 salkantay/cards/day-01.txt

That shows:

    Salkantay: loading card for day 1, Up to Soraypampa
    APPROVED

    Canela                                 32.300 kg  limit 40 kg, with Mules
      Left side                            16.000 kg
        [ ] Red pannier                    16.000 kg
          [ ] Kitchen box                   7.700 kg

Run `tmp/main salkantay` to open that trek again, or `tmp/main my-trek` to begin an empty one.

Changes are saved as you go, in the folder's trek.json. Each day has a card in cards/, and cards/food.txt has the Food page's lines for the market. If the folder is moved, or another trek takes its name, the window says NOT SAVED until its own is back.

## Keys
| Where | Key | What it does |
|-|-|-|
| Everywhere | ← → | Goes to another day |
| | `1` `2` `3` `4` `5` | Goes to Loads, Routes, Needs, Card or Food |
| | ↑ ↓, `e`, `x` | Chooses a row, edits it, or removes it. Card and Food have no `e` or `x` |
| | `p` | Goes through the day's problems, with proposals for each |
| | `A` | Approves the day, or withdraws that |
| | `D`, `X`, `T` | Adds a day after this one, removes this one, or changes the titles |
| | `u`, `?`, `q` | Undoes, lists the keys, or quits |
| Loads | `c` | Adds an animal or a person, with a limit and a party |
| | `C` | Adds a newcomer like the chosen animal or person, with copies of their things and needs |
| | `a` | Adds a thing, a bag or food, in the chosen bag or on the chosen side |
| | `m` | Picks a thing up. Go to where it belongs, and press Enter for today, or `l` for later days too |
| | `n` | Says when a thing is needed, and how much of it is eaten |
| | Space | Folds or unfolds |
| Routes | `a`, `c` | Adds a stop below the row, or a party with a copy of this route |
| Needs | `l` | Repeats the need on later days |
| Food | `b` | Sets the food's weight to what's planned |

A *party* is carriers who keep together, such as the mules, the cook or the walkers. Each day it has its own start, speed and stops, from which its times are worked out. A party that you add on several days under one name counts as the same party. A thing can be needed when someone gets to a place, at a place and a time, or with someone all day.

## Planning meals once
A need's place can be someone's *morning camp*, *lunch stop* or *evening camp*, which are worked out from their route each day. The morning camp is their start, and the evening camp is their last stop. The lunch stop is their longest pause before camp, or the camp if there's no such pause. A meal's amount is in all, or a *ration* per person or per animal, which is multiplied by those who are there. So enter a dinner once, and press `l` on the Needs page:

    Rice, 0.3 kg (3 × 0.1 kg), at Camp 2 (evening camp) at 19:00

A new day copies such needs, and all-day rations too. The Food page adds up what each food's meals ask for, over the whole trek:

    Rice: 1 kg packed, 1.2 kg planned, 0.2 kg short from day 4
    Bread: 2 kg packed, 0.6 kg planned, 1.4 kg spare

## Late bookings and cancellations
Press `C` on Ana's own row and type Cleo. Cleo gets Ana's limit and parties, and on every day a copy of what Ana has today: "Ana's daypack" becomes "Cleo's daypack", and "Nuts" becomes "Nuts (Cleo)". Ana's own needs for those things are repeated for Cleo. A ration isn't, since it already counts everyone who's there: Cleo eats it from the same food as the rest, and her copy of that food is spare.

When you remove someone with `x`, each ration whose Who they were passes to the first carrier listed who is left in their party that day. If there's nobody, it goes with their other needs, and the message counts the meals that go, over the whole trek:

    Removed Ana from every day, and 3 meals. Press u to undo that.

## Whose pack is whose
A proposal never moves a person's own pack, except back to them. You don't enter whose a bag is, so the program guesses it from the days, by two rules:
- Their *usual pack* is the bag that hangs straight on them on the most days, if that's more than half of the trek. It's theirs wherever it is today.
- *Today's pack* is whichever of the bags that hang on them today they carry on the most days. Here a day also counts if they carry it inside another bag.

## What's proved
These hold for every trek. The proofs are about what's worked out from a trek, so they stop before the screen, the cards' text and the disk. They don't show that the program never panics.

### Weights
- The weight of a bag, a side or a carrier's load is the exact sum of everything in it, including the bags.
- What's in a bag is packed where the bag is, and no bag is inside itself.
- Moving or removing a thing leaves everything else packed as it was. A removed bag's contents stay where the bag was.

### Approvals
- On an approved day, nobody is over their limit at their party's start, or at any time after. For a carrier in no party, that's all day.
- A day within the limits can always be approved. Approving a day, or withdrawing that, touches no other day.
- An edit leaves a day approved only if its carriers, packing, routes, needs and weights are as they were.
- Undo brings back the trek that it recorded, with the same days approved.
- If the text that's made for trek.json is accepted when it's read back, it gives the same trek, and no day is approved that wasn't.

### Who and what is there
- A thing is available at a place exactly when it, each bag around it and its carrier were at the party's start in time, and the party has arrived there and hasn't yet left.
- A thing that sets off is with someone all day exactly when they carry it, or its carrier's party keeps together with theirs. Two parties keep together if they rest in the same camp, or if they walk the same stretches at the same times.
- From one night to the next, a thing either goes with its carrier or stays where it was. What's in a bag never sets off without the bag.
- At a named place, "when someone gets there" is their first arrival, or their start at a place that they only set off from.
- The morning camp, the lunch stop and the evening camp are the places described above, and the earliest pause wins a tie. A need at one of them is met exactly when one that named that day's place and minute would be, and never if Who has no route.

### Food
- Each meal whose food is available is subtracted once, and no other is. Each dawn has what the day before left, and nothing weighs less than zero.
- A ration is multiplied by exactly the people, or the animals, who are there, loaded or not. They have to be in a party, reach its start in time, and be at the meal's place at its time. For an all-day meal, their party has to keep together with Who's.
- What's planned is the sum of all that a food's meals ask for. It's short from the first day by which that's more than is packed.
- The weight that `b` works out is what's planned, and is refused only if that's nothing or over a million kilograms. With that weight, no day warns that the food runs out.

### Bookings
- Copying a carrier moves nothing on any day, and changes no name, kind, weight, limit or tolerance that was there. It packs only new things, on the newcomer, and none in a bag that was there before.
- If anyone is left in a removed carrier's party that day, each ration whose Who they were passes to someone with the same route. It keeps its food, its amount for each eater, its place and its time.

### Warnings
- A day's problems include every overload, unmet need, lopsided animal, ration that nobody is there to eat, and carrier who misses their party's start. None of those is a false alarm, and food is only said to run out if it does.
- An animal counts as lopsided if its sides differ by more than its tolerance as it sets off, leaves a stop, or reaches its last stop with its all-day food eaten.
- Anyone whose route takes them to a meal at or after their start is either counted at it or reported.

## What's checked as it runs
- On each edit and each opening, a trek is refused unless every thing has a place on each day, no two days share an id, and its parts refer to each other rightly. The proofs about approvals rely on the first two.
- A file is refused if a thing in it isn't where its bag is, or if the reader that tells whose trek it is can't read it. Its approvals are dropped if they or the trek don't match its checksum, as after an edit by hand.
- A save is refused unless the folder's name still leads to the folder that was opened, and any trek.json in it is one that this window opened or saved, or is too damaged to tell. It writes through a handle on that folder, so a rename during the save can't send it elsewhere.
- The search checks that each proposal helps, makes nothing else worse for the carriers that it touches, and stops nothing from coming along that day. It checks that all that changes hands sets off that day. It also checks that a person's own pack is only moved back to them, and isn't taken off them inside another bag.

## What's only tested
Many of these tests run on generated treks, and compare the answers with a slow model that shares none of the program's rules.

- **The screen and the cards.** All that they show is only tested, including the amounts in a warning, and that a card says APPROVED only on an approved day. Runs of edits, approvals, undo and reopening are compared with a model, down to the loads on the saved cards. That covers whether each change is recorded for undo.
- **Some warnings.** Tests cover the warnings about a thing that can't be loaded, a loaded carrier in no party and a party that's out at midnight, and that food which runs out always gets one. They also cover the order of the warnings, and which thing, bag or moment each one blames. They check that a mule is no more lopsided on the trail than was reported.
- **Proposals.** Tests check that a proposal helps, and that on the whole day it makes nothing worse and leaves nothing behind. They check that it counts everyone who eats a ration, and passes over a bag that's away or late. The guess about a person's usual pack, and whether what's passed on sets off, are compared with the model.
- **Later days.** What a proposal's box says about later days is compared with what those days show after each key, and with what's then left behind.
- **Forms and edits.** Tests cover how typed text is read, what each form changes, and that a sound trek is accepted. They cover what `l` repeats, what a new day copies, and which party a new carrier or a moved camp follows from day to day. They also check that `b` gives its weight to the chosen food.
- **Copies.** Tests check the names, parties and needs that `C` gives a newcomer, and that everyone else keeps theirs. They check that the copies match their originals, and that editing one changes only that one.
- **Cancellations.** Tests check who gets a ration, and that it's served no more or less often than before. They also cover what becomes of the other needs, and the count of meals.
- **Opening.** Tests check that a saved trek opens again with its approvals, and that any other trek.json either opens or is refused with a message. They check that a byte-order mark at its start makes no difference.
- **Saving.** Tests save through crashes, a full disk, damaged files, a folder whose name is taken at any point, and each way of ending the program. They check what cards/food.txt says, and that a card only says APPROVED for the trek that was saved.

## Limits
### Who and what is there
- A thing that has never been carried can be loaded anywhere, even if it was left behind on day 1. Someone who was in no party can join one anywhere.
- What someone in no party carries counts as with them all day, wherever it spent the night.
- A need goes by the route of Who's party, even if Who never reached its start. They get a warning of their own, and are left out of rations.
- Nothing travels overnight, so a ride by road has to be entered as a stop, or as a carrier with a party.

### Loads and meals
- A thing that can't be loaded still counts in its carrier's load, and in a mule's balance. So the only warning may be that it can't be loaded, though the mule would set off lopsided without it.
- For a mule's balance, all-day food counts as eaten only as the walk ends.
- Pressing `l` on a need whose time or Who has changed adds a second meal to the later days, with no warning. A cancellation can lead there too, if it passes a ration to different people on different days.

### Proposals
- The search doesn't try every possible repacking. It can also be slow: when no single move solved an overload, a review timed it at under a second for 12 mules with 60 things each, but at 17 seconds for two with 400 each.
- A proposal can give a thing to a carrier who stays behind in a party with no stops. The box has no line about that for `l`, unless a later day gains a problem.
- A pack's owner is only guessed. A daypack that's on a mule or in another bag for half of the days isn't known to be theirs on those days, and a duffel that they carry on more days can be taken for it.
- A proposal looks for a person's own pack inside a bag only on its own day, so `l` can move a bag that has the pack in it on a later day.

### Files
- After a crash or a failed save, a card can be missing or an old draft, and cards/food.txt can be out of date. The next save mends that, and opening the folder makes one. An old card can go on saying APPROVED if the disk won't let it be read or removed.
- A trek.json that's copied into the folder during a save can still be replaced.
- Edit trek.json by hand only while the program is closed, or its next save replaces the edit.
- A saved approval outlasts a change in the program's rules, if the loads still fit. So its card can gain a warning that nobody confirmed.
- A file from the first release keeps its approvals, but its checksum doesn't cover the list of approved days. An edit of that list goes unnoticed until the file has been opened once.

### The screen
- It needs a terminal of at least 80 columns by 24 rows.
- Weights are whole grams, and distances are whole meters. Anything finer is refused, as is a number over a million kilograms or kilometers, or a pause of a day or more.
- Undo goes back 100 steps, within one run.
- If you remove a carrier whose row is folded, the next one that you add can start folded.

## The code
| Files in src/ | What they have |
|-|-|
| units, packing, route, day | What the outfitter enters for a day |
| trek, and its parts in trek/ | The whole trek, its edits and its checks |
| night | Whether something is at a party's start in time, and what's to blame if it isn't |
| rations, morning, problems, plan, supplies | Who eats, the weights, what's wrong, approval, and the food to buy |
| proposals, own_packs, setbacks | Repackings, the packs that they mustn't take, and what they'd spoil later |
| outline, wording, card | The outline, the sentences and the cards |
| trek_json, storage, held_folder | The text of trek.json, the order in which files are written, and the folder |
| app, form, editors | The state of the interface, and its forms |
| view, dialogs, styles and the pages | The screen and its keys |
| sample, main | The sample trek, and starting and saving |

A module's tests are in the .tests file with its name. The slow model is in model.tests, which must stay apart from the code that it checks. The tests' shared helpers are in camps.tests, variations.tests, saved_treks.tests and screens.tests. NOTES.md has the rules that must always hold.

To check a change, run `stet prove --thorough` and then `stet test --thorough --scripts`. The scripts in test/ type into the built program. One follows the example above, and another uses a trek of 30 days, 100 carriers and 2,000 things.

That only tries some of the faults in the three tests of a crash during a save. slow/crash_faults.py tries each of their single faults, in about a minute, so run it after any change to saving.
