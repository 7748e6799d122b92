# Any Edition Will Do

A library catalog for people who want a story and don't mind which edition it comes in. It gathers a made-up collection of 101 editions into 40 works, looks inside omnibuses and anthologies too, and sorts the works by how soon you could have one.

It's a web page with no server, written in Stet. Stet's pages are experimental, and this one has only been tried in Chromium.

    stet run --watch    # serves it at http://127.0.0.1:8080, and needs Node 22.15 or later
    stet prove          # proves the claims
    stet test           # runs the tests, a few of which need Chromium
    stet release        # writes site/dist, to be served as plain files at the top of a site

## Using it

- **Tick** the formats, languages and branches that you'd accept. An empty box says how many more works it would make available, and a work says when another tick would shorten its wait.
- **Search** by author, subject, series or title. Open a work to see every copy, and the sum behind each wait.
- **Mark what you've read,** and each series points to your next book.
- **Add works to your list.** The pickup list chooses the volumes, and gives them by branch and shelf, with a floor plan. Tick each one as it goes in your bag, or print the list.

Your ticks and lists are saved in your browser.

## Where the brief was silent

- Two omnibuses can overlap. Both are listed only if each has a wanted work that the other lacks, and the work that they share is credited to one.
- A volume in your bag stays on the list and covers its works, whatever you tick afterward. It leaves the bag when its last work leaves your list. Marking a work as read takes it off the list.
- The pickup list prefers fewer branches, then fewer volumes, and then thinner ones. So it may choose a different copy from the one that the catalog shows for a work by itself.
- Each copy has its own queue. Its wait is the days until it's due, and 21 more for each reader ahead. A copy that's due today is expected tomorrow, and an overdue one in 7 days.
- The next book of a series is the earliest unread one, even if you've read a later one.
- A group of boxes with none ticked accepts nothing.
- The loans are a fixed picture, counted from whichever day you visit. The page doesn't lend or reserve anything.

## What's proved

These hold for any collection and any reader. They're claims about the functions in site/src/rules, for calls that return. The first three are the brief's rules.

- **Each work is listed exactly once,** however many editions contain it. A search can only leave works out.
- **A work is available now if, and only if,** a copy that contains it is in a ticked format and language, on a ticked branch's shelf, and unreserved.
- **The pickup list never asks for a spare volume.** Each one that you've yet to take has a wanted work that's in no other volume on the list or in your bag. Each wanted work that the list covers is credited to exactly one volume.
- The pickup list only sends you for copies that you could take now, and it covers every wanted work that has one.
- Works are in order of their estimated waits, and each offers the acceptable copy with the shortest. No estimate ends before the copy is due and everyone ahead has had three weeks.
- The next book of a series is its earliest unread one, and there is one unless you've read them all.

## What's only tested

- Everything that's drawn, including the counts, hints, timelines and floor plans, and that the page passes your ticks and lists to the rules.
- That a trip has the fewest stops and then the fewest volumes, which is compared with trying every choice on small generated shelves.
- The pickup list's order, and that it stays still as you tick it off.
- Which works a search finds, and the exact length of a wait.
- Saving, Undo, two tabs at once, printing and small screens.

## The code

In site/src, rules/ has the plain functions and their claims, collection/ has the books, and views/ has the screens. profile.stet is what's saved, and reader.stet is the page's state.

The page uses Stet's look, icons, combobox, dialog, toasts, tooltips and data table. It leaves these parts, which might have fitted:

- **Tabs,** since the screens are links with addresses of their own.
- **MultiSelect,** since twelve boxes are easier to read when they're all in sight, with their counts.
- **The data table for the catalog and the pickup list,** since their order is the point, and shouldn't be changed by a click on a heading. It's used for a work's copies.
- **Shortcuts,** since there are too few commands to need them.
