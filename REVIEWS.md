# Reviews

## 2027-01-08, at fcdf99f, after "Take this copy"

**I found no bug.** There are five things for the owner to decide, below.

### What I tried

All of this was on the built page, in Chromium.

- 4,272 random lists from the real collection, with choices, a bag and volumes at home. Each pickup list matched a separate model of README.md's rules that tries every trip, and stayed still as it was ticked off.
- 1,092 more with reservations. The suggestions, and the catalog's waits and order in a second tab, matched that model too.
- Every work's boxes, with the default ticks and with all of them, at 320, 360 and 390 pixels. The keyboard, a sorted table, Back, double clicks, and printing, in dark mode too.
- Replacing and clearing a choice, Undo around it, two tabs, and a tab that's out of date.
- The previous version's save, a rollback, saved text that's cut short or has unknown ids, and full storage.
- Odd searches and addresses, and all 40 works wanted with a choice wherever there can be one. Ticking a line off then took 13 ms.

### For the owner to decide

Each starts from a first visit. "Widow" is The Pilot’s Widow, and "Ferry" is The Last Ferry Is at Four.

1. **Should a chosen copy that's already in the bag push out another choice?** Tick Audiobook, add Widow, and put Millbrook's paperback in the bag. Choose The Tide Office Omnibus for Low Water, and the list has both volumes. Now choose the bagged paperback for Widow. The omnibus is set aside, and you're sent for the audiobook of Low Water. Make the same two choices in the other order, and both are kept, so SPEC.md doesn't force this. It comes from README.md's rule that keeps the list still as you tick it off, and the page does say that the choice is left out. The claim that a chosen copy is "only left out if it has to be" permits it.
2. **Should a choice do nothing, without a word, while its work is at home?** Choose Central's paperback of Ferry, bag it, and finish the trip. Then choose Saltgate's hardback, to read aloud. Its box is ticked, but the list says "There’s nothing to collect today." Nothing mentions the choice, as it would if the paperback were still in the bag. The ticket has no such exception, and README.md does. The paperback that's at home also keeps its "Take this copy" box.
3. **Should SPEC.md's rule against a second volume outrank a choice?** Add Low Water, and choose Millbrook's paperback of Widow, for a train. The ticket says that you're sent for it, but the list has only the omnibus, which Low Water needs. The page says so on the pickup list, and under the table, which on a phone is off the screen when you tick the box.
4. **Should "Your choice" mark a line that isn't for the chosen work?** Tick Audiobook and Orchard Hill, add The Heron’s Hours, and bag its audiobook. Add A Year of Mud, and choose The Estuary Notebooks for The Heron’s Hours. That line says "Your choice", but only "For A Year of Mud".
5. **Is it acceptable to lose a choice without a notice in these two ways?**
   - Choose a copy, and then add any work in the previous version of the page, as after a rollback. Back in this version, the choice is gone. README.md warns of it.
   - Two tabs that each tick a box in the same instant keep only one of the choices, in 15 tries of 15. That took a script, and a person is unlikely to manage it.

## 2027-01-08, at b8d22f1, where the review above didn't look

**I found no bug.** There are six more things for the owner to decide, below.

### What I tried

All of this was on the built page, in Chromium.

- All 4,096 sets of ticks. The catalog's order, waits, headings, counts, +numbers and hints matched a separate model of the raw collection, and so did each work's count of free spines.
- 1,708 random steps across every screen. After each one, the tab showed just what a newly loaded one did.
- Double clicks and double taps on controls that move or vanish, and Enter held down on them. None reached a neighbor. Several Undos waiting at once.
- Back and Forward, with their scroll and search, and with and without the browser's page cache. A frozen tab, and going offline once the page has loaded.
- Storage that's blocked, cleared while the page is open, or unreadable several times running.
- Searching for every author, subject, series and title, and typing with an input method, a held key, odd apostrophes and invisible characters.
- Dates in eight time zones, and in a browser that's set to German, Thai, Arabic or Persian. Printouts of several pages, forced colors, large type, and a phone on its side.

### For the owner to decide

Each starts from a first visit. README.md names the gaps behind 2, 4 and 6.

1. **Should the pickup list jump when you tick off its first volume?** On a phone 390 pixels wide, press "Try a sample list" and tick the first line. Two buttons appear above, and every line drops by 52 pixels, so a second tap to take the tick back misses. It happens at 768 and 1024 pixels too, but not at 1280, or once you've scrolled well down. README.md says that "the list stays still as you tick it off". I took that to mean which lines it has, as its tests do. If it means their place on the screen, as it does in "Reservations", this is a bug.
2. **Should a reservation's date keep moving away?** On January 8, add A Bonded Death and reserve it. It's due "around January 13", and your next trip is "On January 29". Come back on January 29, and they're February 3 and February 19. So the page never says that a reservation is ready, or that the trip is today.
3. **Should "Returned", "Collected" and "Finish this trip" have an Undo?** Add Too Many Zucchini, bag it, finish the trip, mark it as read, and press "Returned" by mistake. The loan is gone at one press, and getting it back means adding the work and making the trip again. A slip on "Collected" drops the reservation in the same way. Marking a work as read does have an Undo.
4. **Should the copy that's in your home count as on the shelf?** Take Too Many Zucchini home, and open it. Beside "At home" it says "Available now", and "Hardback at Millbrook", which is the copy that you hold. That row says "On the shelf", and the work is still among the 20 of 40.
5. **Should a phone with very large type be supported?** At 390 pixels, with the browser's type doubled to 32 pixels, the catalog's titles and authors run out of their cards, and the page scrolls sideways by over 100 pixels. The other screens scroll sideways too. Readers who tick "Large print" are the likeliest to see it.
6. **Should Undo of a hint be withdrawn when another tab saves?** Take a hint that ticks Large print. In a second tab, untick that box and tick it again. Undo in the first tab still unticks it. "Where the brief was silent" says that Undo is withdrawn, but that's only so for a mark.
