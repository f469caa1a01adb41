# Mule Loads and Daypacks
Plans who carries what on a trek, in a full-screen terminal program. You nest gear in bags and hang the bags on animals and people, day by day. It subtracts food as it's eaten, compares each mule's two sides, and notices when the lunch stove or the rain gear will be somewhere else. It proposes small repackings, and saves a loading card for each morning.

    stet build
    tmp/main salkantay --sample    # begins the folder with a sample trek
    tmp/main salkantay             # opens it again
    tmp/main my-trek               # begins an empty trek

Changes are saved as you go, in the folder's trek.json. The cards are plain text, in cards/day-01.txt and so on.

The sample has mistakes in it. Press `p` to see the first, `l` to give Ben his rain gear from today on, and `l` again to give the cook the stove. Then press `A` to approve the day, and `4` to read its card.

## Keys
| Where | Key | What it does |
|-|-|-|
| Everywhere | ← → | Goes to another day |
| | `1` `2` `3` `4` | Goes to Loads, Routes, Needs or Card |
| | ↑ ↓, `e`, `x` | Chooses a row, edits it, or removes it |
| | `p` | Goes through the day's problems, with proposals for each |
| | `A` | Approves the day, or withdraws that |
| | `D`, `X`, `T` | Adds a day after this one, removes this one, or changes the titles |
| | `u`, `?`, `q` | Undoes, lists the keys, or quits |
| Loads | `c` | Adds an animal or a person, with a limit and a party |
| | `a` | Adds a thing, a bag or food, in the chosen bag or on the chosen side |
| | `m` | Picks a thing up. Go to where it belongs, and press Enter for today, or `l` for later days too |
| | `n` | Says when a thing is needed, and how much of it is eaten |
| | Space | Folds or unfolds |
| Routes | `a`, `c` | Adds a stop below the row, or a party with a copy of this route |
| Needs | `l` | Repeats the need on later days |

A *party* is carriers who keep together, such as the mules, the cook or the walkers. Each day it has its own start, speed and stops, from which its times are worked out. A thing can be needed when someone gets to a place, at a place and a time, or with someone all day.

## What's proved
- **Loads.** The weight worked out for a bag, a side or a carrier is the exact sum of everything in it, including the bags. Every thing has one place on each day, what's in a bag is where the bag is, and no bag is inside itself.
- **Limits.** On an approved day, nobody is over their limit when they set off, or at any time after. A day within the limits can always be approved. An edit leaves a day approved only if its carriers, packing, routes, needs and weights are as they were.
- **Availability.** A thing is available at a place exactly when its carrier's party has arrived there and hasn't yet left, going by the distances, speeds and pauses. A thing that counts as being with someone all day is at every stop with them.
- **Food.** Only meals whose food is available are subtracted. Each dawn has what the day before left, and nothing weighs less than zero.

## What's only tested
- Finding the day's problems, including a mule's balance, and all that the screen and the cards show. Loads, balance and availability are compared with a slow model, on generated treks.
- That a proposal helps, and makes nothing else worse that day. The search also checks that for each proposal as it runs. It doesn't try every possible repacking.
- Reading what's typed, the forms, and undo.
- Saving and loading, including crashes, a full disk and damaged files. That a trek's parts refer to each other rightly is checked at run time, on each edit and each load.

## The code
| Files in src/ | What they have |
|-|-|
| units, packing, route, day, trek | What the outfitter enters, and whether a thing is there in time |
| morning, problems, proposals, plan | Weights, what's wrong, repackings, and approval |
| outline, wording, card, storage | The outline, the cards and the files |
| app, form, editors | The state of the interface, and its forms |
| view, dialogs, styles and the pages | The screen and its keys |
| sample, main | The sample trek, and starting and saving |

The scripts in test/ type into the built program, once with a trek of 30 days, 100 carriers and 2,000 things.
