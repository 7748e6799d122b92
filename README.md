# Any Edition Will Do

This page is a library catalog for people who want a story and don't mind which edition it comes in. It gathers a made-up collection of 101 editions into 40 works, looks inside omnibuses and anthologies too, and sorts the works by how soon you could have one. It then plans a trip to collect the works that you want, and suggests what to reserve for the rest.

It's written in Stet, and runs in the browser with no server.

## Making a pickup list

Run this at the top of the project. It needs Stet, and Node 22.15 or later.

    stet run --watch

Then open http://127.0.0.1:8080. On a first visit, these steps go just as they're shown:

1. Leave the boxes under "I’d be happy with…" as they are. They say which formats, languages and branches you'd accept.
2. Search for `tide office`, and press "Add to list" on Low Water and on The Pilot’s Widow.
3. Open "Pickup list". It says "2 works in 1 volume, from 1 branch.", and sends you to the Crime shelf at Central for The Tide Office Omnibus, which has both.
4. Tick the omnibus as it goes in your bag, and press "Finish this trip". It's then under "At home" until you press "Returned".

You can also print the list, choose a particular copy on a work's screen, mark what you've read to find the next book of a series, and see what to ask for under "Reservations".

## What's proved, and what's only tested

The three rules of the brief, SPEC.md, are proved for any collection and any reader:

- **Each work is listed exactly once,** however many editions contain it.
- **A work is available now if, and only if, you could take a copy of it today.** That means that the copy is on the shelf, unreserved and acceptable. It's acceptable if its format, language and branch are all ticked, so a group with no ticks accepts nothing.
- **The pickup list never asks for a spare volume.** Each one that you've yet to take has a wanted work that's in no other volume on the list, in your bag or at home. So it never asks for one that you hold, and only asks for two omnibuses that overlap if each has a wanted work of its own.

The sums behind the waits and counts are proved too. So is that the plans miss no work that you could have had, and that each of your steps changes only what it should. The proofs are claims about the functions in site/src/rules and site/src/profile.stet, for calls that return. Two things are only tested:

- **No proof reaches what's drawn, saved or loaded.** Tests read the screens back, and compare their order, waits and counts with the raw collection. Four walks of 100 random steps compare what's saved with a plain model.
- **No proof says that a trip or a set of suggestions is the best one.** Tests compare each with trying every possibility on small generated shelves. A planner proposes each, and its proposal is checked on every call. If it left a work out, a plan with perhaps more stops would be used.

The sections below give the rest of the rules, and say which are proved.

## The catalog

These are proved:

- No two works or copies share an id, and an edition names only the catalog's works, once each. That's checked as each entry is added, so a mistake in the collection stops the build. No other entry is refused.
- Each copy has its own queue. Its wait is the days until it's due, and 21 more for each reader ahead. A copy that's due today is expected tomorrow, and an overdue one in 7 days.
- A work's copies are exactly the ones that contain it, and it offers the acceptable one with the shortest wait. Works are in order of those waits, and each fits its heading, such as "Within a week".
- A search only leaves works out, and keeps their order. A blank search finds them all.
- "N of 40 works available now" counts exactly the works that are. An empty box's +number counts exactly those that its tick would add.
- A hint names only empty boxes, and ticking them gives exactly the shorter wait that it promised. There's a hint whenever one would help, but it only suggests another language if the work has no copy in a ticked one.
- Each series is listed once, with all of its books in order. Until you've read them all, the next is the earliest unread one, even if you've read a later one.

These are only tested:

- The collection reaches the catalog as it's written.
- A search is by author, subject, series or title, and suggests names as you type. It goes by letters and digits alone, without case or accents. Each word that you type has to begin one of the work's.
- Between equal waits, the thinner copy is offered, and the one that needs fewer ticks is hinted.
- A work in a volume that you hold says "At home", or else "In your bag", wanted or not. Failing those, one in a reservation says "Reserved by you". A series' next unread book says so too.
- A work's "Every copy" table shows the sum behind each wait. A copy that you hold says "At home" or "In your bag" under "Where it is", and has no bar and no wait. It keeps its place, however the table is sorted.
- Nothing that you hold, reserve or choose changes the catalog's waits, order or counts, or the copy that it offers, even above that table.

## The pickup list, your bag and home

These are proved:

- The list only sends you for copies that you could take today, and covers every wanted work that has one and isn't at home.
- It has every volume in your bag, and no volume twice. It never goes back to a branch, or to a shelf within one.
- A volume in your bag or at home covers its works, whatever is ticked. The trip is just what it would be if the works at home weren't on your list.
- Each wanted work that's covered is credited to just one volume: one at home if it can be, and then one in your bag. So a volume that's credited with nothing can be put back.
- A volume enters your bag only when you tick it, and leaves only when you untick it or finish the trip. Finishing takes the whole bag home, and a volume leaves home only when it's the one returned.
- **No volume is in two of your reservations, bag and home.** So in a tab that's out of date, reserving a volume that you hold does nothing.
- "At home" has exactly your volumes at home, once each. They're in order of the whole title, including any "The" or "A", without case or accents. The works that count as at home, or as in your bag, are exactly those inside the volumes there.

These are only tested:

- The list prefers fewer branches, then fewer volumes, and then thinner ones. A chosen copy's branch is a stop already, and so is one that something in your bag came from. So the list may have a different copy from the one that the catalog offers.
- Each stop has a floor plan, and its volumes are in order along each shelf.
- The list keeps its lines as you tick it off, with or without choices. A line only changes when the plan or a work's credit does.
- If a volume that you hold has no wanted work, it says that nothing on your list needs it.
- A volume at home makes no stop, and isn't in the summary, the floor plans or the printout.

## Choosing a copy

You make a **choice** by ticking "Take this copy" in a work's table. It **counts** while its work is on your list and not at home, and you could take its copy today.

A choice is **left out** if its work is on your list and you could take its copy today, but that copy is neither on the pickup list nor at home. Either the work is at home, or the copy would be spare, since the brief's rule outranks a choice. So you aren't sent for the paperback of The Pilot’s Widow while Low Water needs The Tide Office Omnibus, or while that's in your bag.

These are proved:

- **A work has one choice at most, which only its boxes change.** Ticking one makes that copy your choice for that work alone, and adds the work to your list. Unticking it clears just that choice, and does nothing if another tab has replaced it. Neither changes anything else that's saved.
- **A choice never sends you for a copy that you couldn't take, or costs you a work.** The pickup list's rules hold whatever you've chosen, and the same works are left waiting.
- The list is exactly what it would be without the choices that don't count.
- **The copy of a choice that counts is on the list unless it has to be left out.** What's proved is a little less: any trip with that copy would lose a wanted work, ask for a spare volume, or push out another chosen copy. Making a chosen copy in your bag spare counts as pushing it out, so a choice can be left out though the list could have both.
- **You're told of each choice that's left out, and of no other.** The reason is true: the work really is at home, or another volume on the list supplies it.
- A line says "Your choice" if, and only if, you chose its copy and that choice counts. The work is credited to that line, unless it's in your bag in another volume and the chosen copy isn't there yet. The line is marked even then.

These are only tested:

- Each copy that you could take today has the box, unless it's at home. A chosen copy always keeps its ticked box, and no two boxes in a table have the same name.
- The trip goes round an omnibus that would make a chosen copy spare, even if that takes another stop, or the copy is in your bag already.
- If either of two choices could be kept but not both, the later one is, even if its copy is in your bag.
- The notice of a choice that's left out is on the pickup list and its printout, and under the work's table.
- If you tick a box and the choice is left out, the box stays still, and the notice is in just one live region, to be announced once. If it's out of sight, it also pops up clear of the box, until your next press, key or scroll.

## Reservations

A reservation here is only your note, and you must still ask the library. Tick each suggested copy that you've reserved, and press "Collected" when you have it. Your next trip is in 1, 2 or 3 weeks, and at first in 3.

A work is **waiting** if you want it, and it's in no volume on today's list, in your bag or at home. A copy is **in time** for it if its wait is at most the days to your next trip, or if no acceptable copy has a shorter wait.

These are proved:

- **Every waiting work that has an acceptable copy gets a copy in time,** which is suggested or reserved. A reservation counts whatever is ticked now.
- **No suggestion is spare.** Without it, some waiting work would have no copy in time.
- A suggestion is acceptable, and is never a copy that you hold or could take today.
- A waiting work is credited just once, to a copy that's in time: a reservation before a suggestion, and then the soonest. If that's later than its soonest acceptable copy, it says by exactly how many days. The other waiting works are under "No acceptable copy", and really have none, nor a reserved one.
- Every reservation is listed, and no copy twice. "Your next trip" has the copies that are ready by then, by branch, wait and title. "Later" has the others, by wait and title. Titles are ordered as they are at home.
- **A reservation goes only when you untick it or collect it.** Collecting takes just that volume straight home, and does nothing if it's no longer reserved.
- Reserving, cancelling and setting your next trip change nothing else that's saved.

These are only tested:

- The plan prefers the fewest branches on the next trip, counting those of all your reservations that are ready by then. Then it prefers the fewest copies, the smallest sum of waits, and the thinnest. The copies' ids break any other tie.
- Reserving a copy changes no other suggestion, and moves no line, though it may take the credit for a work that it shares with one.
- A reservation that's credited with nothing says that you can cancel it.
- Reservations and your next trip never change today's pickup list, and choices never change the suggestions.

## Marks, hints and Undo

These are proved:

- Adding a work to your list, or removing it, changes nothing else. Marking it as read also takes it off the list, and moves no volume.
- Undo of a mark clears the marks that it made, puts back the works that it took off your list, and changes nothing else. It never marks a work as read. Straight after the mark, it gives back all that you had.

These are only tested:

- One button on the pickup list marks the wanted works in your bag and at home as read, and says where they are.
- Undo starts from what was really saved. Undo of a mark is withdrawn if another tab saves a change, and so reverses nothing that was done there.
- Undo of a hint just unticks the boxes that it ticked, even if another tab has unticked and ticked them again.
- After a hint, the focus follows its work and brings it into view. So it does after Undo, unless you've moved on. If a hint in "Reservations" makes its work available today, the work leaves that screen, and the focus stays there.

## Saving, addresses and small screens

These are only tested:

- Your ticks, list, marks, choices, bag, volumes at home, reservations and next trip are saved in your browser, and shared between its tabs. An earlier version's save still loads, and whatever it lacks is as on a first visit.
- Saved text is checked whenever it's loaded. If it has two choices for a work, or a volume in two places, it counts as unreadable.
- If what's saved is unreadable, the page starts afresh, and says so in every tab until you dismiss the notice, even after a reload. The old text stays in the browser, and moves to "profile.unread" at your next change. A tab that was already open keeps its lists.
- /index.html becomes /, with the same query.
- At 390 pixels, with the browser's type at up to 32 pixels, no screen scrolls sideways, and text and controls stay inside their cards. Only the strip of subjects scrolls, by itself. From 20 pixels, what was side by side is stacked.
- At any width from 320 pixels, the pickup list keeps room for its buttons, so ticking or unticking a line moves none.

## Limits

- The loans are a fixed picture, counted from whichever day you visit. The page lends nothing, a reservation joins no queue, and neither its date nor your next trip's ever comes nearer.
- "Returned", "Collected" and "Finish this trip" have no Undo.
- If two tabs save in the same instant, one change can be lost. After a rollback, an earlier version drops what it doesn't know of when it saves, such as volumes at home, reservations or choices.
- On some tablets, such as one 768 pixels wide, the first work on your list makes the navigation take a second row.
- Stet's pages are experimental. This one has only been tried in Chromium, and with no real screen reader.

## The code

    stet prove           # proves the claims
    stet test            # runs the tests, a few of which need Chromium
    stet test --scripts  # also tries large type on the built site, and needs Python 3.10 or later
    stet release         # writes site/dist, to be served as plain files at the top of a site

It's all in site/src:

- **rules/** has the plain functions and their claims. borrowing.stet plans today's trip, and reserving.stet the reservations. covering.stet has what they share, and says how they differ.
- **collection/** has the books, and **views/** has the screens.
- **profile.stet** is what's saved about a reader, and **reader.stet** is the page's state. undo.stet has both kinds of Undo, and lost_lists.stet the notice of an unreadable save.
- **Tests** are beside the file that they test, and the page tests' helpers are in testing/. Those that cross every screen are in brief.tests, phones.tests and earlier_saves.tests. A page test can't set the size of the browser's type, so test/large_type.py, at the top of the project, drives Chromium for that.

The page uses Stet's look, icons, combobox, dialog, toasts, tooltips, floating panel and data table. It leaves these parts, which might have fitted:

- **Tabs,** since the screens are links with addresses of their own.
- **MultiSelect,** since twelve boxes are easier to read when they're all in sight, with their counts.
- **The data table for the catalog, the pickup list, "At home" and "Reservations",** since their order is the point, and shouldn't be changed by a click on a heading. It's used for a work's copies.
- **A toast for a choice that's left out,** since it could cover the box that was ticked, and would be announced a second time.
- **Shortcuts,** since there are too few commands to need them.
