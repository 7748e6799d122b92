# Reviews

## 2027-01-08, at fcdf99f, after "Take this copy"

**I found no bug.** There are five things for the owner to decide, below.

### What I tried

All of this was on the built page, in Chromium.

- 4,272 random lists from the real collection, with choices, a bag and volumes at home. Each pickup list matched a separate model of README.md's rules that tries every trip, and stayed still as it was ticked off.
- 1,092 more with reservations. The suggestions, and the catalog's waits and order in a second tab, matched that model too.
- Every work's boxes, with the default ticks and with all of them, at 320, 360 and 390 pixels. The keyboard, a sorted table, Back, double clicks, and printing, in dark mode too.
- Replacing and clearing a choice, Undo around it, two tabs, and a tab that's out of date.
- The previous version's save, a rollback, saved text that's cut short or has unknown ids, and full storage.
- Odd searches and addresses, and all 40 works wanted with a choice wherever there can be one. Ticking a line off then took 13 ms.

### For the owner to decide

Each starts from a first visit. "Widow" is The Pilot’s Widow, and "Ferry" is The Last Ferry Is at Four.

1. **Should a chosen copy that's already in the bag push out another choice?** Tick Audiobook, add Widow, and put Millbrook's paperback in the bag. Choose The Tide Office Omnibus for Low Water, and the list has both volumes. Now choose the bagged paperback for Widow. The omnibus is set aside, and you're sent for the audiobook of Low Water. Make the same two choices in the other order, and both are kept, so SPEC.md doesn't force this. It comes from README.md's rule that keeps the list still as you tick it off, and the page does say that the choice is left out. The claim that a chosen copy is "only left out if it has to be" permits it.
2. **Should a choice do nothing, without a word, while its work is at home?** Choose Central's paperback of Ferry, bag it, and finish the trip. Then choose Saltgate's hardback, to read aloud. Its box is ticked, but the list says "There’s nothing to collect today." Nothing mentions the choice, as it would if the paperback were still in the bag. The ticket has no such exception, and README.md does. The paperback that's at home also keeps its "Take this copy" box.
3. **Should SPEC.md's rule against a second volume outrank a choice?** Add Low Water, and choose Millbrook's paperback of Widow, for a train. The ticket says that you're sent for it, but the list has only the omnibus, which Low Water needs. The page says so on the pickup list, and under the table, which on a phone is off the screen when you tick the box.
4. **Should "Your choice" mark a line that isn't for the chosen work?** Tick Audiobook and Orchard Hill, add The Heron’s Hours, and bag its audiobook. Add A Year of Mud, and choose The Estuary Notebooks for The Heron’s Hours. That line says "Your choice", but only "For A Year of Mud".
5. **Is it acceptable to lose a choice without a notice in these two ways?**
   - Choose a copy, and then add any work in the previous version of the page, as after a rollback. Back in this version, the choice is gone. README.md warns of it.
   - Two tabs that each tick a box in the same instant keep only one of the choices, in 15 tries of 15. That took a script, and a person is unlikely to manage it.
