import test_tabs { BrowserTab, css, in_row, open_tab }
import ./testing/books { Book, Holding, Loaned, ids_of }
import ./testing/saves { save, saved_in }
import ./testing/steps { open_sample, want }

with test_tabs

test "reading a work takes it off the list, and Undo puts it back" {
  tab = open_tab("/")
  tab.click("Add to list: Turnover")
  tab.click("I’ve read it: Turnover")
  expect tab.is_visible("Add to list: Turnover")
  tab.click("Undo")
  expect tab.is_visible("On my list: Turnover") and not tab.is_checked("I’ve read it: Turnover")
}

test "only the works in the bag are marked as read, and Undo lists them again" {
  tab = open_sample()
  tab.click("In my bag: Three for a Winter Night")
  tab.click("I’ve read the 2 works in my bag")
  expect tab.is_visible("7 works in 5 volumes, from 2 branches.")

  // The anthology's third story wasn't on the list.
  tab.click("Catalog")
  expect tab.is_checked("I’ve read it: Mrs Ansty’s Bell")
    and not tab.is_checked("I’ve read it: The Upstairs Tenant")

  tab.click("Undo")
  tab.back()
  expect tab.is_checked("In my bag: Three for a Winter Night")
  expect tab.is_visible("9 works in 5 volumes, from 2 branches.")
}

test "Undo doesn't tick a volume that's been put back since" {
  tab = open_tab("/")
  want(tab, ["The Salt Ledger", "Low Water"])
  tab.click("In my bag: The Tide Office Omnibus")
  tab.click("Catalog")
  tab.click("I’ve read it: Low Water")
  tab.back()
  tab.click("In my bag: The Tide Office Omnibus")

  tab.click("Undo")
  expect tab.texts(css(".supplied")) == ["The Salt Ledger", "Low Water"]
  expect not tab.is_checked("In my bag: The Tide Office Omnibus")
}

test "Undo leaves a volume ticked that was put back earlier, and then taken again" {
  tab = open_sample()
  for _ in 0..3 { tab.click("In my bag: Three for a Winter Night") }
  tab.click("I’ve read the 2 works in my bag")
  tab.click("Undo")
  expect tab.is_checked("In my bag: Three for a Winter Night")
}

test "Undo doesn't bring back a mark that's been cleared since" {
  tab = open_tab("/")
  tab.click("I’ve read it: Low Water")
  want(tab, ["Low Water"])
  tab.click("In my bag: The Tide Office Omnibus")
  tab.click("I’ve read the 1 work in my bag")
  tab.click("Catalog")
  tab.click("I’ve read it: Low Water")

  tab.click("Undo")
  expect tab.is_visible("On my list: Low Water")
  expect not tab.is_checked("I’ve read it: Low Water")
}

test "a hint ticks the box that it names, and that can be undone" {
  tab = open_tab("/")
  expect tab.texts(css(".group-unsuitable .sooner")) == ["No wait if you tick Spanish"]
  tab.click("tick Spanish")
  expect tab.texts(css(".group-now h3")).has("What the Furnace Kept")
  tab.click("Undo")
  expect not tab.is_checked("Spanish")
}

test "Undo of a mark or a hint leaves the reservations and the next trip as they are now" {
  tab = open_tab("/?screen=reservations")
  var before = Profile()
  before.wanted = ["a-bonded-death", "soup-mostly", "what-the-furnace-kept"]
  before.set_reserved(Loaned.bonded.id, true)
  save(tab, before)

  tab.click(each("I’ve read it: What the Furnace Kept", "tick Spanish"))
  for held in Loaned.all { tab.click(in_row(held.title, css("input"))) }
  tab.type("My next trip is in", "1 week")
  tab.click("Undo")
  after = saved_in(tab)
  expect after.wanted == before.wanted and after.ticks == before.ticks
  expect after.reserved == ["{Loaned.soup.id}"] and after.weeks_to_trip == 1
}

test "Undo doesn't tick a volume that's been put back in another tab" {
  tab = open_tab("/")
  want(tab, ["The Salt Ledger", "Low Water"])
  tab.click("In my bag: The Tide Office Omnibus")
  tab.click("Catalog")
  tab.click("I’ve read it: Low Water")
  expect tab.is_visible("Undo")

  other = open_tab("/?screen=pickup")
  other.click("In my bag: The Tide Office Omnibus")
  if tab.is_visible("Undo") { tab.click("Undo") }
  expect not other.is_checked("In my bag: The Tide Office Omnibus")
}

// One thing that a reader can say yes or no to.
type Decision = wanted(Book) | finished(Book) | in_bag(Holding) | paperback

fn Decision.is_made(self, profile: Profile) -> Bool {
  match self {
    :wanted(book) => profile.wanted.has(book.id)
    :finished(book) => profile.finished.has(book.id)
    :in_bag(held) => profile.bag.has(held.id)
    :paperback => profile.ticks.formats.has(:paperback)
  }
}

// Saves what another tab would on reversing these decisions. A frozen tab doesn't hear of it.
fn reverse_elsewhere(tab: BrowserTab, decisions: [Decision], is_heard: Bool) {
  var profile = saved_in(tab)
  for decision in decisions {
    is_on = not decision.is_made(profile)
    match decision {
      :wanted(book) => profile.set_wanted(["{book.id}"], is_on)
      :finished(book) => profile.set_finished(["{book.id}"], is_on)
      :in_bag(held) => profile.set_in_bag(held.id, is_on)
      :paperback => profile.ticks.set(:format(:paperback), is_on)
    }
  }

  save(tab, profile, is_heard: is_heard)
}

const every_decision = Book.all.flat_map(book => [Decision.wanted(book), :finished(book)])
  + Holding.all.map(held => Decision.in_bag(held))
  + [Decision.paperback]

// The Pilot’s Widow is in the bag twice over, and its card has a hint to tick Paperback.
fn mid_trip() -> Profile {
  var profile = Profile()
  profile.ticks.formats = [:hardback]
  profile.wanted = ids_of([:water, :widow])
  for held in Holding.all { profile.set_in_bag(held.id, true) }
  profile
}

fn open_mid_trip() -> BrowserTab {
  tab = open_tab("/?query=widow")
  save(tab, mid_trip())
  tab
}

test "Undo never reverses a decision that another tab has made since" {
  set_time_limit(2m)
  step = each("I’ve read it: The Pilot’s Widow", "tick Paperback")
  (is_heard, saves_meanwhile) = (each(true, false), each(true, false))
  tab = open_mid_trip()
  for decisions in every_decision.map(decision => [decision].list()) + [every_decision] {
    tab.click(step)
    expect tab.is_visible("Undo")

    ours = saved_in(tab)
    reverse_elsewhere(tab, decisions, is_heard)
    theirs = saved_in(tab)
    if saves_meanwhile { tab.click("French") }
    if tab.is_visible("Undo") { tab.click("Undo") }
    for decision in every_decision.filter(it => it.is_made(theirs) != it.is_made(ours)) {
      expect decision.is_made(saved_in(tab)) == decision.is_made(theirs)
    }

    save(tab, mid_trip())
  }
}

test "Undo of a mark goes when another tab saves, or says why it's too late" {
  is_heard = each(true, false)
  tab = open_mid_trip()
  tab.click("I’ve read it: The Pilot’s Widow")
  reverse_elsewhere(tab, [:paperback], is_heard)
  expect tab.is_visible("Undo") == not is_heard
  if is_heard { return }

  tab.click("Undo")
  expect tab.is_visible("That can’t be undone, since another tab has saved a change.")
}

test "Undo works when nothing can be saved" {
  tab = open_mid_trip()
  tab.set_storage_full(true)
  tab.click("I’ve read it: The Pilot’s Widow")
  tab.click("Undo")
  expect tab.is_visible("On my list: The Pilot’s Widow")
}

test "Undo doesn't tick a volume that was put back while this tab was frozen" {
  tab = open_mid_trip()
  reverse_elsewhere(tab, [:in_bag(:omnibus)], false)
  tab.click("I’ve read it: The Pilot’s Widow")
  tab.click("Undo")
  expect saved_in(tab).bag == ["{Holding.single.id}"]
}

test "Undo gives back just what was saved before its step, whatever this tab had missed" {
  set_time_limit(2m)
  (step, needs_undo) = each(
    ("I’ve read it: The Pilot’s Widow", Decision.wanted(:widow)),
    ("I’ve read it: The Salt Ledger", Decision.wanted(:ledger)),
    (in_row("The Salt Ledger", "tick Paperback"), Decision.paperback),
  )

  tab = open_tab("/?query=tide+omnibus")
  for missed in every_decision {
    save(tab, mid_trip())
    reverse_elsewhere(tab, [missed], false)
    before = saved_in(tab)
    tab.click(step)
    expect tab.is_visible("Undo")
      == (needs_undo.is_made(saved_in(tab)) != needs_undo.is_made(before))
    if not tab.is_visible("Undo") { continue }

    tab.click("Undo")
    after = saved_in(tab)
    expect every_decision.filter(it => it.is_made(after))
      == every_decision.filter(it => it.is_made(before))
  }
}

test "Undo of a hint unticks its box, even if another tab has unticked and ticked it again" {
  (tab, other) = (open_tab("/?work=a-bonded-death"), open_tab("/"))
  tab.click(css(".verdict .sooner button", text: "tick Large print"))
  expect tab.texts(css(".verdict .offer > *")) == ["Available now", "Large print at Millbrook"]

  for _ in 0..2 { other.click("Large print") }
  expect tab.is_checked("Large print")
  tab.click("Undo")
  expect not tab.is_checked("Large print") and not other.is_checked("Large print")
  expect tab.texts(css(".verdict .wait")) == ["About 5 days"]
}
