# Any Edition Will Do

A library catalog for people who want a story and don't mind which edition it comes in. It gathers a made-up collection of 101 editions into 40 works, looks inside omnibuses and anthologies too, and sorts the works by how soon you could have one.

It's a web page with no server, written in Stet. Stet's pages are experimental, and this one has only been tried in Chromium.

    stet run --watch     # serves it at http://127.0.0.1:8080, and needs Node 22.15 or later
    stet prove           # proves the claims
    stet test            # runs the tests, a few of which need Chromium
    stet test --scripts  # also tries large type on the built site, and needs Python 3.10 or later
    stet release         # writes site/dist, to be served as plain files at the top of a site

## Using it

- **Tick** the formats, languages and branches that you'd accept. An empty box says how many more works it would make available, and a work says when another tick would shorten its wait.
- **Search** by author, subject, series or title. Open a work to see every copy, and the sum behind each wait.
- **Mark what you've read,** and each series points to your next book.
- **Add works to your list.** The pickup list chooses the volumes, and gives them by branch and shelf, with a floor plan. Tick each one as it goes in your bag, or print the list.
- **Choose a copy,** if you want one in particular, by ticking "Take this copy" in its work's "Every copy" table.
- **Finish the trip,** and your bag moves to "At home" until you return each volume. The catalog says which works you hold.
- **Reserve what isn't for today.** "Reservations" suggests the copies to ask for. Tick each one that you've reserved, and press "Collected" when you have it.

Your ticks, lists, chosen copies, borrowed volumes, reservations and choice of trip are saved in your browser, and shared between its tabs. Older saves load with no choices, and older ones still with 3 weeks and no reservations. A version from before "At home", "Reservations" or "Take this copy" doesn't know of them, and drops them when it saves.

## Choosing a copy

- Each copy that you could take today has the box. As in the catalog, that goes by your ticks and the shelves. But a copy at home has none, unless it's already your choice.
- Ticking it makes that copy your choice for that work alone, in place of any other, and adds the work to your list.
- Unticking it clears the choice, and leaves the work on your list. Nothing else clears it. In a tab that's out of date, unticking a choice that has been replaced does nothing.
- A choice **counts** while its work is on your list and not at home, and you could take its copy today. Otherwise the pickup list is as if you hadn't chosen, and the copy's row keeps its ticked box.
- If the work is on your list but at home, and you could take the chosen copy today, the pickup list and the work's screen say that it's left out. They don't if that copy is at home itself, or on the pickup list anyway.
- The pickup list sends you for the copy of a choice that counts, and its line says "Your choice". The rest of the trip has the usual preferences, with that copy's branch as a stop already.
- A choice never sends you for a copy that you couldn't take today, and never costs you a wanted work that you could have had today.
- A choice changes no wait, order or availability in the catalog, nor the copy that the catalog offers.

The brief says that the list never asks for a second volume to supply a work already covered, and **that outranks a choice:**

- The trip goes round an omnibus that would make a chosen copy spare, even if that takes another stop. It still does once the copy is in your bag, so that the list stays still.
- If every trip would make the copy spare, the choice is **set aside,** and the page says so. That happens when its wanted works are in your bag already, or in an omnibus that you need for another work. So you aren't sent for the paperback of The Pilot’s Widow while Low Water needs The Tide Office Omnibus. The box stays ticked.
- If either of two choices could be kept but not both, the later one is.
- A work is credited to its chosen copy, unless it's in your bag in another volume and the chosen copy isn't there yet.

## Reservations

A reservation here is only your note, and you must still ask the library. The loans are a fixed picture, so a reservation joins no queue and doesn't count down.

- A work is **waiting** if you want it, and today's trip, your bag and home don't cover it.
- Your next trip is in 1, 2 or 3 weeks from whichever day you visit, and at first in 3.
- A copy is **in time** for a waiting work inside it if its wait is at most the days to that trip, or if no acceptable copy of the work has a shorter wait.
- Each waiting work that has an acceptable copy gets one in time, reserved or suggested. No suggestion is spare.
- The plan prefers the fewest branches on the next trip, counting those of all your reservations that are ready by then. Then it prefers the fewest copies, the smallest sum of waits, and the thinnest. The copies' ids break any other tie.
- A waiting work is credited once, to a copy that's in time: a reservation before a suggestion, and then the soonest. If that's later than its shortest acceptable wait, it says by how much.
- "Your next trip" has the copies that are ready by then, by branch, wait and title. "Later" has the others, by wait and title. Titles are ordered as they are at home. Reserving a copy changes no other suggestion, and moves no line, though it may take the credit for a work that it shares with one.
- A reservation stays, and counts, whatever your ticks, list, marks, Undo or choice of trip. It goes only when you untick it or collect it, which takes it straight home. If nothing is credited to it, it says that you can cancel it.
- No volume is ever in two of your reservations, bag and home. So in a tab that's out of date, reserving a volume that you hold does nothing, and nor does collecting one that's no longer reserved.
- Reserving, cancelling and choosing the next trip never change today's pickup list, or any wait, order or count in the catalog.

## On a phone

- At 390 pixels, with the browser's type at up to 32 pixels, no screen scrolls sideways, and text and controls stay inside their cards. Only the strip of subjects scrolls, by itself. From 20 pixels, what was side by side is stacked.
- At any width from 320 pixels, the pickup list keeps room for its buttons, so ticking or unticking a line moves none. Lines only change when the plan or a work's credit does.
- If you tick "Take this copy" and the choice is left out, the box stays still, and a screen reader announces the notice once. The notice is under the table. If that's out of sight, it also pops up by the box, until your next press, key or scroll.

## Limits

- The rule against a second volume outranks a choice. The later of two rival choices wins, even if its copy is in your bag. A choice doesn't count while its work is at home.
- "Your choice" marks the copy, whichever work it's credited with.
- Dates count from the day of your visit, so a reservation's date and your next trip's never come nearer.
- "Returned", "Collected" and "Finish this trip" have no Undo. Undo of a hint just unticks its boxes, even if another tab has unticked and ticked them again.
- On some tablets, such as one 768 pixels wide, the first work on your list makes the navigation take a second row.
- A rollback to an earlier version, or two saves in the same instant, may lose a change.

## Where the brief was silent

- Two omnibuses can overlap. Both are listed only if each has a wanted work that the other lacks, and the work that they share is credited to one.
- A volume in your bag stays on the list and covers its works, whatever you tick afterward. It leaves the bag only when you untick it or finish the trip. If it has no wanted work, it says that nothing needs it.
- "Finish this trip" moves the whole bag to "At home". A volume there covers its works, whatever is ticked, until you press "Returned". It makes no stop, and isn't in the summary, the floor plans or the printout. No volume is ever both in the bag and at home.
- A wanted work is credited to a volume at home first, and then to one in your bag. One button marks both kinds as read, and says where they are.
- In "Every copy", a copy that you hold says "At home" or "In your bag" under "Where it is", and has no bar and no wait. It keeps its place, however the table is sorted. The catalog, and the offer above the table, still go by the library's fixed picture.
- Volumes at home are in order of the whole title, including any "The" or "A", without case or accents.
- A work in a volume that you hold says "At home", or else "In your bag", wanted or not. Failing those, one in a reservation says "Reserved by you". A series' next unread book shows all three. That changes no wait, order or count in the catalog.
- Marking a work as read takes it off the list, and Undo puts it back. Neither moves a volume. That Undo is withdrawn if another tab saves a change.
- The pickup list prefers fewer branches, then fewer volumes, and then thinner ones. A chosen copy's branch is a stop already, and so is one that something in your bag came from. So it may choose a different copy from the one that the catalog shows for a work by itself.
- Each copy has its own queue. Its wait is the days until it's due, and 21 more for each reader ahead. A copy that's due today is expected tomorrow, and an overdue one in 7 days.
- A hint only suggests another language if the work has no copy at all in a ticked one.
- After a hint, the focus follows its work and brings it into view. So it does after Undo, unless you've moved on. If a hint in "Reservations" makes its work available today, the work leaves that screen, and the focus stays there.
- The next book of a series is the earliest unread one, even if you've read a later one.
- A search goes by letters and digits alone, without case or accents. Each word that you type has to begin one of the work's.
- A group of boxes with none ticked accepts nothing.
- If what's saved can't be read, the page starts afresh, and says so in every tab until you dismiss the notice, even after a reload. The old text stays in the browser, and moves to "profile.unread" at your next change. A tab that was already open keeps its lists.
- /index.html becomes /, with the same query.
- The loans are a fixed picture, counted from whichever day you visit. The page doesn't lend or reserve anything.

## What's proved

These hold for any collection and any reader. They're claims about the functions in site/src/rules and site/src/profile.stet, for calls that return. They share two gaps:

- No claim reaches what's drawn, saved or loaded. If two tabs save in the same instant, one change can be lost.
- No claim says that a trip or a set of suggestions is the best one. A planner proposes each, and its proposal is checked on every call. If it left a work out, a plan with perhaps more stops would be used.

The brief's rules:

- **Each work is listed exactly once,** however many editions contain it. A search can only leave works out.
- **A work is available now if, and only if,** a copy that contains it is in a ticked format and language, on a ticked branch's shelf, and unreserved.
- **The pickup list never asks for a spare volume.** Each one that you've yet to take has a wanted work that's in no other volume on the list, in your bag or at home. So it never asks for one that you hold. Each wanted work that's covered is credited just once, to one volume.

The catalog:

- No two works or copies share an id, and an edition names only the catalog's works, once each. That's checked as each entry is added, so a mistake in the collection stops the build. No other entry is refused.
- A work's copies are exactly the ones that contain it, and it offers the acceptable one with the shortest wait. Each wait is exactly the sum given above, and fits its heading, such as "Within a week".
- Works are in order of their waits, and a search keeps that order. A blank search finds them all. Which words match a work is only tested.
- "N of 40 works available now" counts exactly the works that are. A box's +number counts exactly those that its tick would add.
- A hint names only empty boxes, and ticking them gives exactly the wait that it promised, which is shorter. There's a hint whenever one would help, within the rule about languages above.
- Each series is listed once, with all of its books in order. The next one is its earliest unread, and there is one unless you've read them all.

The pickup list:

- It only sends you for copies that you could take now, and it covers every wanted work that has one and isn't at home.
- It has every volume in your bag, and no volume twice. It never goes back to a branch, or to a shelf within one.
- A wanted work is credited to a volume at home if one contains it, or else to one in your bag if one does. So a volume that's credited with nothing can be put back.
- The trip is just what it would be if the works at home weren't on your list.
- "At home" has exactly your volumes at home, once each and in order of title. The works that count as at home, or as in your bag, are exactly those inside the volumes there.

Choices:

- **A choice never sends you for a copy that you couldn't take, or costs you a work.** The pickup list's rules hold whatever you've chosen, and the same works are left waiting.
- **A chosen copy is only left out if it has to be.** What's proved is a little less: any trip with that copy would lose a wanted work, ask for a spare volume, or push out another chosen copy. Making a chosen copy in your bag spare counts as pushing it out, so a choice can be left out though the list could have both. Which of two rival choices is kept is only tested.
- The list is exactly what it would be without the choices that don't count.
- A line says "Your choice" if, and only if, you chose its copy and that choice counts. The line is for the work that you chose it for, unless that work is in your bag and the copy isn't.
- **If you chose a copy that you could take today, for a work on your list, then it's on your pickup list, or at home, or you're told why not.** You're told of no other choice. When you're told, the work really is at home, or else supplied by another volume on the list. That the page gives the right one of those reasons is only tested.

Reservations:

- The waiting works are exactly the wanted ones that are in no volume on today's list, in your bag or at home.
- **Every waiting work that has an acceptable copy gets a copy in time,** which means by your next trip, or else as soon as any acceptable one. It may be a copy that you reserved with other ticks.
- **No suggestion is spare.** Without it, some waiting work would have no copy in time.
- A suggestion is acceptable, and is never a copy that you hold or could take today.
- Every reservation is listed, and no copy twice. Those that are ready by the trip are on it, and all are in the order given above.
- A waiting work is credited just once, to a copy that's in time: a reservation first, and then the soonest. The rest are listed under "No acceptable copy", and really have none, nor a reserved one.
- If a work comes later than its soonest acceptable copy would, the number of days is exact.

Your lists, after any order of steps:

- Adding, removing, marking, ticking off, finishing a trip and returning change only what the rules above say.
- **A work has one choice at most, which only its boxes change.** Ticking one lists the work, and unticking it clears just that choice. Neither changes anything else that's saved, such as the ticks from which the catalog is worked out.
- **A reservation goes only when you untick it or collect it,** and collecting takes just that volume home.
- **Reserving, cancelling and choosing the next trip change nothing else that's saved.** So they leave alone the ticks, list, choices, bag and home, from which the catalog and today's trip are worked out.
- A volume enters your bag only when you tick it, and leaves only when you untick it or finish the trip. Finishing takes the whole bag home, and a volume leaves home only when it's the one returned.
- **No volume is in two of your reservations, bag and home.**
- Undo of "I’ve read it" clears the marks that it made, puts back the works that it took off your list, and changes nothing else. It never marks a work as read. Straight after the mark, it gives back all that you had.

Saved text is checked whenever it's loaded. If it has two choices for a work, or a volume in two places, it counts as unreadable.

## What's only tested

- That the collection reaches the catalog as it's written.
- Everything that's drawn, including the counts, hints, dates, timelines and floor plans. For several sets of ticks, the order, waits and counts on the page are compared with ones worked out from the raw collection.
- That the page passes your ticks and lists to the rules, and saves what they return. Four walks of 100 random steps compare the saved list, marks, bag and volumes at home with a plain model.
- That a trip has the fewest stops, then the fewest volumes, and then the thinnest. The planner and the pickup list are each compared with trying every choice on small generated shelves, with and without a bag or volumes at home.
- That the later of two rival choices is kept, and that the rest of the trip has the usual preferences. That's compared with trying every trip on small generated shelves.
- That the suggestions have the fewest stops, then the fewest copies, the shortest waits and the thinnest, and that they stay still as you reserve them. They're compared with trying every choice on small generated shelves.
- That the catalog and the pickup list are drawn the same after you reserve copies and choose a trip, and the catalog, series and suggestions after you choose copies.
- Which rows say that you hold their copy, which have "Take this copy", and that no two boxes in a table have the same name.
- The order along one shelf, and that the list keeps its lines as you tick it off, with or without choices. That they keep their places on the screen is measured on random lists, at several widths.
- Which words match a work, the suggestions, and which copy is offered or hinted when waits are equal.
- That Undo starts from what was really saved, and that Undo of a mark reverses nothing that another tab has changed since.
- That every screen fits a phone with large type. test/large_type.py measures each element, at five sizes.
- That the notice of a choice that's left out is in the window, clear of its box, and in just one live region. No real screen reader has been tried.
- The notice of lost lists, where a hint leaves the focus, and /index.html.
- Saving, loading an earlier version's lists, Undo of a hint's ticks, two tabs at once, printing and small screens.

## The code

In site/src, rules/ has the plain functions and their claims, collection/ has the books, and views/ has the screens. profile.stet is what's saved about a reader, and reader.stet is the page's state. A page test can't set the size of the browser's type, so the script in test/ drives Chromium for that.

The page uses Stet's look, icons, combobox, dialog, toasts, tooltips, floating panel and data table. It leaves these parts, which might have fitted:

- **Tabs,** since the screens are links with addresses of their own.
- **MultiSelect,** since twelve boxes are easier to read when they're all in sight, with their counts.
- **The data table for the catalog, the pickup list, "At home" and "Reservations",** since their order is the point, and shouldn't be changed by a click on a heading. It's used for a work's copies.
- **A toast for a choice that's left out,** since it could cover the box that was ticked, and would be announced a second time.
- **Shortcuts,** since there are too few commands to need them.
