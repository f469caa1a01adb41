# Reviews

## 2027-01-09, at 4a1bf31
I found two bugs, both in proposals. I found no wrong load, approved overload, lost trek or panic.

### What I tried
All of it was in the built program, at 80 by 24 except for test/large.py.
- Copying and removing carriers, with undo, with parties that differ by day, and with odd or repeated names.
- Proposals on treks whose days are packed differently, parties that camp apart, carriers in no party, and odd weights.
- 60 sessions of 500 random actions, each ended by Ctrl-C. None panicked, and reopening changed no file or card.
- trek.json cut short, empty, with a misspelled field, and as a link that dangles or leads out of the folder. Each is refused. So are a second copy opened through a link, and running it in a pipe. A folder that's moved away while open says NOT SAVED, and is saved once it's back. A trek inside another's cards/ opens, and so does the outer one.
- The large trek, where no key took over half a second. `p` on an overload that no single move solves took under a second for 12 mules with 60 things each, and 17 s for two with 400 each.

### Bugs
**1. Taking a proposal with `l` can leave a thing behind on later days, and nothing says so.**
- Input: in a new trek, add Ana (a person, 2 kg, Walkers) with Daypack (a bag, 0.5 kg) and Camera (2 kg) in it. Add Ben (a person, 7 kg, Walkers) with Duffel (a bag, 1 kg). Add day 2, and there move Duffel to Left behind. On day 1, press `p` and then `l`.
- Right answer: someone still carries Camera on day 2, or the box says that `l` would leave it behind. NOTES.md says that a proposal "never leaves a thing behind", and rule 9 that it never makes a later day worse unless its box said so.
- What it did: the box says only "Camera: Ana → Duffel (Ben)" and "This solves it." On day 2, Camera is in Duffel under Left behind, with "No problems today." `A` approves that day without asking, and its card has no warning. The box does warn if the thing has a need on that day.

**2. A proposal can trade a thing to someone who can't take it along.**
- Input: in a new trek, add three people of 7 kg: Ana in Walkers, Ben in no party with Book (0.3 kg), and Luis in Cook with Stove (1 kg). Give Cook a stop at Village, 5 km away. Add day 2, and there move Stove to Ana and put Luis in no party. Press `p` on day 2.
- Right answer: no such proposal, since Ben is going nowhere. NOTES.md says that a proposal never gives a thing "to someone who can't take it along".
- What it did: it offers "Stove: Ana → Ben" and "Book: Ben → Ana", and says "This solves it." After Enter, the warning that Stove is at Village is gone, though it still goes with nobody. Only the earlier "Ben has a load, but isn't in any party." is left.

### For the owner to decide
These follow NOTES.md, but could hurt. Each starts from the trek in the ticket "Add a late booking by copying a walker": three days, Ana and Ben in Walkers, Luis in Kitchen, and a dinner of 0.1 kg of Rice a person at Ana's evening camp.

1. **Should someone who carries nothing get a warning when they can't reach their party's start?** On day 1, put Ben in Kitchen and Luis in Walkers, and end Kitchen's route at Village. On day 2 the Routes page lists Ben in Walkers, but he's left out of every dinner. No day has a warning, and the Food page plans 0.6 kg where 0.8 kg is needed if he does rejoin, so `b` would buy too little. A thing on Ana that's needed with Ben all day still gets a ✓.
2. **Should `l` on the Needs page be able to double a meal?** Change day 1's dinner from 19:00 to 18:30 and press `l`, and each later day has both dinners. A cancellation can lead there too. With Ben in Kitchen and Luis in Walkers on day 2, remove Ana and press `l` on day 1's dinner. Day 2 then has two lines that read just the same, and says "No problems today."
3. **Should a thing that's left behind on day 1 count as a resupply?** Put Tent on Luis for day 1 only, and remove Luis. Nobody takes Tent from Trailhead, yet on day 2 it's on Rosa at Camp 1, with a ✓ and no warning. The card says "new today". Day 1 warns of it only because it's needed that day.
4. **Should what's on someone in no party count as with them?** On day 1, put Ana's rain gear on Rosa and end the mules' route at Village. On day 2, put Ana in no party. Her rain gear gets a ✓, though it spent the night at Village and her daypack at Camp 1. She does get the warning about being in no party.
5. **Should a copy eat a ration from their own copy of the food?** This is the open question in NOTES.md. Make Nuts per person, and copy Ana as Cleo. Nuts is then "0.4 kg short from day 2", while Cleo carries 0.5 kg that's never eaten. It does warn.

One blemish: fold Ana, remove her and copy Rosa, and the newcomer's row starts folded.
