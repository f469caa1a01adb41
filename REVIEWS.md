# Reviews

## 2027-01-09, at 4a1bf31
I found two bugs, both in proposals. I found no wrong load, approved overload, lost trek or panic.

### What I tried
All of it was in the built program, at 80 by 24 except for test/large.py.
- Copying and removing carriers, with undo, with parties that differ by day, and with odd or repeated names.
- Proposals on treks whose days are packed differently, parties that camp apart, carriers in no party, and odd weights.
- 60 sessions of 500 random actions, each ended by Ctrl-C. None panicked, and reopening changed no file or card.
- trek.json cut short, empty, with a misspelled field, and as a link that dangles or leads out of the folder. Each is refused. So are a second copy opened through a link, and running it in a pipe. A folder that's moved away while open says NOT SAVED, and is saved once it's back. A trek inside another's cards/ opens, and so does the outer one.
- The large trek, where no key took over half a second. `p` on an overload that no single move solves took under a second for 12 mules with 60 things each, and 17 s for two with 400 each.

### Bugs
**1. Taking a proposal with `l` can leave a thing behind on later days, and nothing says so.**
- Input: in a new trek, add Ana (a person, 2 kg, Walkers) with Daypack (a bag, 0.5 kg) and Camera (2 kg) in it. Add Ben (a person, 7 kg, Walkers) with Duffel (a bag, 1 kg). Add day 2, and there move Duffel to Left behind. On day 1, press `p` and then `l`.
- Right answer: someone still carries Camera on day 2, or the box says that `l` would leave it behind. NOTES.md says that a proposal "never leaves a thing behind", and rule 9 that it never makes a later day worse unless its box said so.
- What it did: the box says only "Camera: Ana → Duffel (Ben)" and "This solves it." On day 2, Camera is in Duffel under Left behind, with "No problems today." `A` approves that day without asking, and its card has no warning. The box does warn if the thing has a need on that day.

**2. A proposal can trade a thing to someone who can't take it along.**
- Input: in a new trek, add three people of 7 kg: Ana in Walkers, Ben in no party with Book (0.3 kg), and Luis in Cook with Stove (1 kg). Give Cook a stop at Village, 5 km away. Add day 2, and there move Stove to Ana and put Luis in no party. Press `p` on day 2.
- Right answer: no such proposal, since Ben is going nowhere. NOTES.md says that a proposal never gives a thing "to someone who can't take it along".
- What it did: it offers "Stove: Ana → Ben" and "Book: Ben → Ana", and says "This solves it." After Enter, the warning that Stove is at Village is gone, though it still goes with nobody. Only the earlier "Ben has a load, but isn't in any party." is left.

### For the owner to decide
These follow NOTES.md, but could hurt. Each starts from the trek in the ticket "Add a late booking by copying a walker": three days, Ana and Ben in Walkers, Luis in Kitchen, and a dinner of 0.1 kg of Rice a person at Ana's evening camp.

1. **Should someone who carries nothing get a warning when they can't reach their party's start?** On day 1, put Ben in Kitchen and Luis in Walkers, and end Kitchen's route at Village. On day 2 the Routes page lists Ben in Walkers, but he's left out of every dinner. No day has a warning, and the Food page plans 0.6 kg where 0.8 kg is needed if he does rejoin, so `b` would buy too little. A thing on Ana that's needed with Ben all day still gets a ✓.
2. **Should `l` on the Needs page be able to double a meal?** Change day 1's dinner from 19:00 to 18:30 and press `l`, and each later day has both dinners. A cancellation can lead there too. With Ben in Kitchen and Luis in Walkers on day 2, remove Ana and press `l` on day 1's dinner. Day 2 then has two lines that read just the same, and says "No problems today."
3. **Should a thing that's left behind on day 1 count as a resupply?** Put Tent on Luis for day 1 only, and remove Luis. Nobody takes Tent from Trailhead, yet on day 2 it's on Rosa at Camp 1, with a ✓ and no warning. The card says "new today". Day 1 warns of it only because it's needed that day.
4. **Should what's on someone in no party count as with them?** On day 1, put Ana's rain gear on Rosa and end the mules' route at Village. On day 2, put Ana in no party. Her rain gear gets a ✓, though it spent the night at Village and her daypack at Camp 1. She does get the warning about being in no party.
5. **Should a copy eat a ration from their own copy of the food?** This is the open question in NOTES.md. Make Nuts per person, and copy Ana as Cleo. Nuts is then "0.4 kg short from day 2", while Cleo carries 0.5 kg that's never eaten. It does warn.

One blemish: fold Ana, remove her and copy Rosa, and the newcomer's row starts folded.

## 2027-01-09, a second look, at 3b8be38
I found four more bugs, and one of them loses a trek. I found no wrong load, approved overload or panic. The program hasn't changed since the review above, and I didn't try its bugs again.

### What I tried
All of it was in the built program.
- Parties that are added to days that already exist, bags that are in the wrong camp, and proposals about a person's own pack or a resting mule.
- The mouse, pastes, and windows from 1 by 1 to 300 by 90, with each page and box open. 40 sessions of 1,000 random keys, clicks, pastes and resizes had no panic.
- Weights such as "1,5", "1e3" and "1.2345", and names with accents, emoji, other scripts or 300 letters. Each is read exactly or refused.
- trek.json edited by hand to have a repeated id, a bad number, an escape code or a bag inside itself. Each is refused. With cards/ as a file or as a link out of the folder, it says NOT SAVED, and still saves trek.json.
- A trek of 123 days, with 30 removed and brought back, and undo past its 100 steps. After each of 30 kills during edits, the trek opened, and no card said APPROVED for a day that wasn't.
- A folder that's replaced while it's open.

### Bugs
**1. A window that's left open saves over another trek that has taken its folder's name.**
- Input: run `tmp/main trek --sample`, and leave it open. Rename the folder to trek-old, as you might to keep last season's. In a second window run `tmp/main trek`, title the new trek Ausangate, add a mule, and quit. In the first window, make any edit, such as changing the day's title with `T`.
- Right answer: Ausangate is still there. The first window could save to trek-old or say NOT SAVED, or the second could be refused. Rule 7 in NOTES.md says "My work isn't lost", and it also says that only one copy can have a folder open.
- What it did: the first window says "Done.", and trek/trek.json and its cards are now Salkantay's. Nothing is left of Ausangate, and neither window warned of it.

**2. A new carrier joins a party "on every day", but only gets today's, if the party was added day by day.**
- Input: in a new trek, add Ana (a person, 7 kg, Walkers) with Rice (food, 1 kg), of which 0.1 kg per person is eaten at her evening camp at 19:00. Add day 2. On the Routes page, press `c` and add Porters on day 1, and again on day 2. That's the only way to add a party to days that already exist. On day 1, add Pedro (a person, 20 kg) to Porters, where the form says "on every day".
- Right answer: Pedro is in Porters on both days, and 0.4 kg of Rice is planned. NOTES.md says that a new carrier "joins the chosen party on every day that has it".
- What it did: day 2's Routes page has "Porters (nobody)" and "In no party: Pedro", with "No problems today." Its dinner is for one, and the Food page plans 0.3 kg, so `b` would buy too little.
- Also: give Porters a stop at Camp 1 on day 1, and on day 2 they still start from Trailhead. NOTES.md says that moving a party's camp moves the next day's start.

**3. A thing travels in a bag that stays in another camp, and a proposal will put it there.**
- Input: in a new trek, add Ana (a person, 7 kg, Walkers) with Tent (2 kg), and Luis (a person, 12 kg, Cook) with Duffel (a bag, 1 kg). Give Cook a stop at Village, 5 km away, and Walkers one at Camp 1, 6 km away. Add day 2, where Walkers go 6 km to Camp 2. On that day, move Duffel to Ana and Tent into Duffel, and say that Tent is needed when Ana gets to her evening camp.
- Right answer: Tent isn't shown as both in Duffel and at Camp 2. Rule 4 says that "what's in a bag goes where the bag goes", and README.md calls it proved that what's in a bag is where the bag is.
- What it did: it warns that "Duffel spent the night at Village, so it can't be loaded on Ana", yet the Needs page has "✓ Tent at Camp 2 (evening camp) for Ana (10:00)". The card lists Tent inside Duffel.
- Also: start with Tent in Daypack (a bag, 1 kg) on Ben (a person, 2 kg, Walkers) instead, and move only Duffel on day 2. There `p` offers "Tent: Ben → Duffel (Ana)" and says "This solves it.", though Duffel is at Village.

**4. A proposal can take a person's own pack.**
- Input: in a new trek, add Ana (a person, 7 kg, Walkers) with Ana's daypack (a bag, 3 kg), and Rosa (an animal, 40 kg, Mules) with Duffel (a bag, 5 kg) on top. Add two more days. On day 1 only, move Duffel to Ana and the daypack into Duffel. Press `p`.
- Right answer: the daypack stays with Ana. NOTES.md says that a proposal never "takes a person's own pack", which is the bag that they carry on the most days. She has the daypack on three, and Duffel on one.
- What it did: its one offer is "Ana's daypack: Ana → Rosa top".
- Also: leave out Duffel, and hang the daypack on Rosa's left for day 1 only. The first offer is "Ana's daypack: Rosa left → Rosa top". `l` then takes it off Ana on the later days too, and the box has no line about that.

### For the owner to decide
1. **Should a thing that can't be loaded still balance a mule?** NOTES.md says that it "still counts in the load". Give Rosa 10 kg of Gas on her left, and on her right a 10 kg Tent that spent the night in another camp. The one warning is that Tent can't be loaded. Nothing says that she'd then set off 10 kg heavier on the left, though rule 8 says that a lopsided animal is always reported.
2. **Should a proposal give a thing to a carrier who stays behind?** Put Pinta in a party with no stops, and overload Rosa, who walks on to Camp 1 and Camp 2. `p` offers "Tent: Rosa top → Pinta top". The box warns about Enter, but not about `l`, which leaves Tent at Trailhead for the whole trek. Tent had no need, and both days say "No problems today."
