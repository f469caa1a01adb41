# Mule Loads and Daypacks
Plans who carries what on a trek, in a full-screen terminal program. You nest gear in bags and hang the bags on animals and people, day by day. It subtracts food as it's eaten, compares each mule's two sides, and notices when the lunch stove or the rain gear will be somewhere else. It proposes small repackings, says if one would spoil a later day, saves a loading card for each morning, and says how much food to buy.

    stet build
    tmp/main salkantay --sample    # begins the folder with a sample trek
    tmp/main salkantay             # opens it again
    tmp/main my-trek               # begins an empty trek

It needs a terminal of at least 80 columns by 24 rows.

Changes are saved as you go, in the folder's trek.json. The cards are plain text, in cards/day-01.txt and so on, and cards/food.txt has the Food page's lines for the market. If the folder is moved, or another trek takes its name, the window says NOT SAVED until its own is back.

The sample has mistakes in it. Press `p` to see the first, `l` to give Ben his rain gear from today on, and `l` again to give the cook the stove. Then press `A` to approve the day, and `4` to read its card.

## Keys
| Where | Key | What it does |
|-|-|-|
| Everywhere | ← → | Goes to another day |
| | `1` `2` `3` `4` `5` | Goes to Loads, Routes, Needs, Card or Food |
| | ↑ ↓, `e`, `x` | Chooses a row, edits it, or removes it. Card and Food have no `e` or `x` |
| | `p` | Goes through the day's problems, with proposals for each |
| | `A` | Approves the day, or withdraws that |
| | `D`, `X`, `T` | Adds a day after this one, removes this one, or changes the titles |
| | `u`, `?`, `q` | Undoes, lists the keys, or quits |
| Loads | `c` | Adds an animal or a person, with a limit and a party |
| | `C` | Adds a newcomer like the chosen animal or person, with copies of their things and needs |
| | `a` | Adds a thing, a bag or food, in the chosen bag or on the chosen side |
| | `m` | Picks a thing up. Go to where it belongs, and press Enter for today, or `l` for later days too |
| | `n` | Says when a thing is needed, and how much of it is eaten |
| | Space | Folds or unfolds |
| Routes | `a`, `c` | Adds a stop below the row, or a party with a copy of this route |
| Needs | `l` | Repeats the need on later days |
| Food | `b` | Sets the food's weight to what's planned |

A *party* is carriers who keep together, such as the mules, the cook or the walkers. Each day it has its own start, speed and stops, from which its times are worked out. A party that you add on several days under one name counts as the same party. A thing can be needed when someone gets to a place, at a place and a time, or with someone all day.

## Planning meals once
A need's place can be someone's *morning camp*, *lunch stop* or *evening camp*, which are worked out from their route each day. The lunch stop is their longest pause before camp. A meal's amount is in all, or a *ration* per person or per animal, which is multiplied by those who are there. So enter a dinner once, and press `l` on the Needs page:

    Rice, 0.3 kg (3 × 0.1 kg), at Camp 2 (evening camp) at 19:00

A new day copies such needs, and all-day rations too. The Food page adds up what each food's meals ask for, over the whole trek:

    Rice: 1 kg packed, 1.2 kg planned, 0.2 kg short from day 4
    Bread: 2 kg packed, 0.6 kg planned, 1.4 kg spare

## Late bookings and cancellations
Press `C` on Ana's own row and type Cleo. Cleo gets Ana's limit and parties, and on every day a copy of what Ana has today: "Ana's daypack" becomes "Cleo's daypack", and "Nuts" becomes "Nuts (Cleo)". Ana's own needs for those things are repeated for Cleo. A ration isn't, since it already counts everyone who's there: Cleo eats it from the same food as the rest.

When you remove someone with `x`, each ration whose Who they were passes to the first carrier listed who is left in their party that day. If there's nobody, it goes with their other needs, and the message counts the meals:

    Removed Ana from every day, and 3 meals. Press u to undo that.

## Whose pack is whose
A proposal never moves a person's own pack, except back to them. You don't enter whose a bag is, so **a pack's owner is only guessed from the days,** by two rules. Their *usual pack* is the bag that hangs straight on them on the most days, if that's more than half of the trek, and it's theirs wherever it is today. *Today's pack* is whichever of the bags that hang on them today they carry on the most days, counting days when it's inside another bag. So a daypack that's on a mule or in another bag for half of the days isn't known to be theirs on those days, and a duffel that they carry on more days can be taken for it.

## What's proved
The proofs are about what's worked out from a trek. They stop before the screen, the cards' text and the disk, and they don't show that the program never panics.

- **Loads.** The weight worked out for a bag, a side or a carrier is the exact sum of everything in it, including the bags. What's in a bag is packed where the bag is, and no bag is inside itself. Moving or removing a thing leaves everything else packed as it was, and a removed bag's contents stay where the bag was.
- **Limits.** On an approved day, nobody is over their limit at the start that you entered for their party, or at any time after. For a carrier in no party, that's all day. A day within the limits can always be approved.
- **Approvals.** Approving a day or withdrawing that touches no other day. An edit leaves a day approved only if its carriers, packing, routes, needs and weights are as they were. Undo brings back the trek that it recorded, with the same days approved. That each change is recorded is only tested.
- **Saved text.** If the text that's made for trek.json is accepted when it's read back, it gives the same trek, and no day is approved that wasn't. That it's accepted, and keeps its approvals, is only tested.
- **Availability.** A thing is available at a place exactly when it, each bag around it and its carrier were at the party's start in time, and the party has arrived there and hasn't yet left, going by the distances, speeds and pauses. From one night to the next, a thing either goes with its carrier or stays where it was, and what's in a bag never sets off without the bag. At a named place, "when someone gets there" is their first arrival, or their start at a place that they only set off from.
- **All-day needs.** A thing that sets off is with someone all day exactly when they carry it, or its carrier's party keeps together with theirs. Two parties keep together if they have the same start, stops, distances and times, or rest in the same camp.
- **Places that follow the route.** The morning camp is the start, and the evening camp is the last stop. The lunch stop is the longest pause before camp, and the earliest in a tie. With no such pause, it's the camp. A need at one of those is met exactly when one that named that day's place and minute would be, and never if Who has no route.
- **Food.** Each meal whose food is available is subtracted once, and no other is. Each dawn has what the day before left, and nothing weighs less than zero.
- **Rations.** A ration is multiplied by exactly the people, or the animals, who are there. They have to be in a party, reach its start in time, and be at the meal's place at its time. For an all-day meal, their party has to keep together with Who's.
- **Copies.** Copying a carrier moves nothing on any day, and changes no name, kind, weight, limit or tolerance that was there. It packs only new things, on the newcomer, and none in a bag that was there before. The rest is only tested: that everyone else keeps their parties and needs, that the copies match their originals, and that editing one changes only that one.
- **Cancellations.** If anyone is left in a removed carrier's party that day, each ration whose Who they were passes to someone with the same route. It keeps its food, its amount for each eater, its place and its time. The rest is only tested: who gets it, that it's served no more or less often than before, what becomes of the other needs, and the count of meals.
- **Buying.** What's planned is the sum of all that a food's meals ask for, and it's short from the first day by which that's more than is packed. `b`'s new weight is what's planned, and is refused only if that's nothing or over a million kilograms. With that weight, no day warns that the food runs out.
- **Problems.** A day's list of problems has every overload, unmet need, lopsided animal, ration that nobody is there to eat and carrier who misses their party's start, and no false alarm of those kinds. So anyone whose route takes them to a meal at or after their start is either counted at it or reported. An animal is lopsided if its sides differ by more than its tolerance as it sets off, leaves a stop, or reaches its last stop with its all-day food eaten. The list only says that food runs out if it does.

The rules about who and what is there have three gaps:
- A thing that has never been carried can be loaded anywhere, even if it was left behind on day 1. Someone who was in no party can join one anywhere.
- What someone in no party carries counts as with them all day, wherever it spent the night.
- A need goes by the route of Who's party, even if Who never reached its start. They get a warning of their own, and are left out of rations.

## What's checked as it runs
- On each edit and each load, a trek is refused unless every thing has a place on each day, no two days share an id, and its parts refer to each other rightly. The proofs about limits and approvals rely on the first two. That a sound trek is accepted is only tested.
- A file is refused if a thing in it isn't where its bag is. Its approvals are dropped if they or the trek don't match its checksum. In a file from the first release, that covers only the trek.
- A save is refused unless the folder's name still leads to the folder that was opened, and any trek.json in it is one that this window opened or saved. It writes through a handle on that folder, so a rename during the save can't send it elsewhere. A trek.json that's copied into the folder during a save can still be replaced.
- The search checks that each proposal helps, makes nothing else worse for the carriers that it touches, and stops nothing from coming along that day. It also checks that all that changes hands sets off that day, and that a person's own pack is only moved back to them, and isn't taken off them inside another bag. It doesn't try every possible repacking.

## What's only tested
- All that the screen and the cards show, including the amounts in a warning, and that a card says APPROVED only on an approved day. Edits, approvals, undo and reopening are compared with a model, down to the loads on the saved cards.
- The other warnings: a thing that can't be loaded because it, a bag or its carrier isn't at the start, a carrier in no party and a party that's out at midnight. So are the warnings' order, which thing or bag they name, and that food which runs out always gets its warning.
- Which moment a balance warning names in a tie, and that a mule is no more lopsided on the trail than was reported. All-day food counts as eaten only as the walk ends. Loads, balance, availability, head counts and planned food are also compared with a slow model, on generated treks whose routes are long, meet and come back.
- That a proposal helps and makes nothing worse on the whole day, and leaves nothing behind that day. So is that it counts everyone who eats a ration, and passes over a bag that's away or late. Whose own pack a bag is, and whether what's passed on sets off, are compared with the slow model, on generated treks whose bags are lent from day to day.
- What a proposal's box says about later days. On generated treks, that's compared with what those days show after each key, and with what's then left behind.
- Reading what's typed, the forms, and the edits that they make, including what `l` repeats, what a new day copies, which party a new carrier or a moved camp follows from day to day, and the names, parties and needs that `C` gives a newcomer. That `b` applies its weight to the chosen food, and what cards/food.txt says.
- That any trek.json either opens or is refused with a message, and that a byte-order mark at its start makes no difference, on opening or before a save.
- Saving and loading, including crashes, a full disk, damaged files, a folder whose name is taken at any point of a save, and each way of ending the program. After a crash or a failed save, a card can be missing or an old draft, and cards/food.txt can be out of date, until the next save, which opening the folder makes. A card only says APPROVED for the trek that was saved, unless the disk wouldn't let it be read or removed.

## The code
| Files in src/ | What they have |
|-|-|
| units, packing, route, day, night, trek | What the outfitter enters, and whether a thing is there in time |
| rations, morning, problems, proposals, setbacks, plan, supplies | Who eats, weights, what's wrong, repackings, what they'd spoil later, approval, and the food to buy |
| outline, wording, card, storage, held_folder | The outline, the cards and the files |
| app, form, editors | The state of the interface, and its forms |
| view, dialogs, styles and the pages | The screen and its keys |
| sample, main | The sample trek, and starting and saving |

The scripts in test/ type into the built program, once with a trek of 30 days, 100 carriers, 2,000 things and a dozen rations a day.

`stet test --thorough` only tries some of the faults in the three tests of a crash during a save. slow/crash_faults.py tries each of their single faults, in about a minute, so run it after any change to saving.
