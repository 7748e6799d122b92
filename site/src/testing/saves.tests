// Reads and writes what the page saves. No other test needs to know where that's kept.
import json
import random
import test_tabs { BrowserTab, open_blank_tab }
import ../collection/collection { library }
import ../profile { Profile }
import ../rules/catalog { WorkId }
import ../rules/ticks { Ticks }

const key = "profile"

pub fn saved_text(tab: BrowserTab) -> Text? { tab.stored(:local, key) }

pub fn saved_in(tab: BrowserTab) -> Profile { json.decode<Profile>(saved_text(tab) else "\{}") }

// The page keeps text that it couldn't read here, once it has saved over it.
pub fn unread_text(tab: BrowserTab) -> Text? { tab.stored(:local, "{key}.unread") }

// Saves as another tab would. A tab that's frozen doesn't hear of it.
pub fn save_text(tab: BrowserTab, text: Str, is_heard: Bool = true) {
  tab.store(:local, key, text, is_heard: is_heard)
}

pub fn save(tab: BrowserTab, profile: Profile, is_heard: Bool = true) {
  save_text(tab, json.encode(profile), is_heard: is_heard)
}

// Opens the page with this saved already, as on a later visit.
pub fn open_with_text(text: Str, address: Str) -> BrowserTab {
  tab = open_blank_tab()
  save_text(tab, text)
  tab.visit(address)
  tab
}

pub fn open_with(profile: Profile, address: Str) -> BrowserTab {
  open_with_text(json.encode(profile), address)
}

pub fn profile_of(ticks: Ticks, wanted: [WorkId] = []) -> Profile {
  var profile = Profile()
  (profile.ticks, profile.wanted) = (ticks, wanted.list())
  profile
}

// This is what the page saved before it knew of volumes at home.
pub const save_before_home = `{"ticks":{"formats":["hardback","paperback"],"languages":["english"],`
  + `"branches":["central","saltgate","millbrook"]},"wanted":["low-water"],"finished":[],`
  + `"bag":["the-tide-office-omnibus/paperback/2008/1"]}`

// This is what the page saved before it knew of reservations.
pub const save_before_reservations =
  `{"ticks":{"formats":["hardback","paperback"],"languages":["english"],`
    + `"branches":["central","saltgate","millbrook"]},"wanted":["low-water","a-bonded-death"],`
    + `"finished":[],"bag":[],"home":["the-tide-office-omnibus/paperback/2008/1"]}`

// This is what the page saved before it knew of choices.
pub const save_before_choices =
  `{"ticks":{"formats":["hardback","paperback"],"languages":["english"],`
    + `"branches":["central","saltgate","millbrook"]},`
    + `"wanted":["the-last-ferry-is-at-four","a-bonded-death"],"finished":[],"bag":[],"home":[],`
    + `"reserved":["a-bonded-death/hardback/2009/1"],"weeks_to_trip":1}`

pub fn replace_list(tab: BrowserTab, works: [WorkId]) {
  var saved = saved_in(tab)
  saved.wanted = works.list()
  save(tab, saved)
}

pub fn draw_list(edit rng: random.Rng) -> List<WorkId> {
  library.works.filter(_ => rng.below(5) == 0).map(work => work.id)
}
