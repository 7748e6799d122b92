// What the page knows about its reader, and what follows from that.
import storage
import ./collection/collection { library }
import ./profile { Profile, Weeks }
import ./rules/borrowing
import ./rules/catalog { VolumeId, WorkId }
import ./rules/choices { Choice }
import ./rules/listings { list_works }
import ./rules/reserving { Wishes }
import ./rules/ticks { Tick, Ticks }
import ./undo

const storage_key = "profile"

live saved = storage.slot(storage_key, Profile(), on.outside_change: undo.withdraw_for_marks())

// A tab that was already open keeps the lists that it had found, and so has lost nothing.
pub live is_lost = @saved.is_unreadable and @saved.found is none

pub live ticks = @saved.value.ticks
pub live wanted = @saved.value.wanted
pub live finished = @saved.value.finished
pub live choices = @saved.value.choices
pub live bag = @saved.value.bag
pub live home = @saved.value.home
live reserved = @saved.value.reserved
pub live weeks_to_trip = @saved.value.weeks_to_trip

pub live listings = list_works(library, @ticks)
pub live wanted_listings = @listings.filter(listing => @wanted.has(listing.work.id))
live plan = borrowing.plan(library, @ticks, @wanted, @bag, @home, choices: @choices)
pub live picks = @plan.picks
pub live loans = @plan.loans
pub live waiting = @plan.waiting
pub live left_out = @plan.left_out
pub live wanted_at_home = @loans.flat_map(loan => loan.supplies)
pub live works_at_home = borrowing.works_inside(library, @home)
pub live works_in_bag = borrowing.works_inside(library, @bag)
pub live works_reserved = borrowing.works_inside(library, @reserved)

pub live days_to_trip = 7 * @weeks_to_trip

pub live outlook = reserving.outlook(library, Wishes {
  ticks: @ticks,
  waiting: @waiting,
  reserved: @reserved,
  days_to_trip: @days_to_trip,
})

pub fn saved_text() -> Text? { Storage.get(:local, storage_key) }

pub fn set_ticks(changed: [Tick], is_on: Bool) {
  @saved.change(it => it.ticks.set_all(changed, is_on))
}

pub fn tick_everything() { @saved.change(it => it.ticks = Ticks.everything()) }

pub fn set_wanted(works: [WorkId], is_wanted: Bool) {
  @saved.change(it => it.set_wanted(works, is_wanted))
}

pub fn set_chosen(choice: Choice, is_chosen: Bool) {
  @saved.change(it => if is_chosen { it.choose_copy(choice) } else { it.clear_choice(choice) })
}

pub fn set_in_bag(volume: VolumeId, is_in_bag: Bool) {
  @saved.change(it => it.set_in_bag(volume, is_in_bag))
}

pub fn finish_trip() { @saved.change(it => it.finish_trip()) }

pub fn return_volume(volume: VolumeId) { @saved.change(it => it.return_volume(volume)) }

pub fn set_weeks_to_trip(weeks: Weeks) { @saved.change(it => it.set_weeks_to_trip(weeks)) }

pub fn set_reserved(volume: VolumeId, is_reserved: Bool) {
  @saved.change(it => it.set_reserved(volume, is_reserved))
}

pub fn collect(volume: VolumeId) { @saved.change(it => it.collect(volume)) }

// Returns the profile that was changed, which may be newer than the one that this tab has drawn.
pub fn change_undoably(make_change: pure fn(edit Profile)) -> Profile {
  @saved.change(it => {
    before = copy it
    make_change(edit it)
    before
  })
}

// Puts these works back as they were `before`. A tab that was frozen may not have heard of
// another's save, and then this changes nothing, and returns false.
pub fn restore(works: [WorkId], before: Profile) -> Bool {
  known = copy @saved.value
  @saved.change(it => {
    if it != known { return false }
    it.restore(works, before)
    true
  })
}
