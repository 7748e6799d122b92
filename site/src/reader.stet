// What the page knows about its reader, and what follows from that.
import locale
import storage
import widgets/toasts
import ./collection/collection { library }
import ./profile { Profile }
import ./rules/listings { list_works }
import ./rules/ticks { Tick, Ticks }

live saved = storage.slot("profile", Profile {})

pub live ticks = @saved.value.ticks
pub live listings = list_works(library, @ticks)

pub fn set_ticks(changed: [Tick], is_on: Bool) {
  @saved.change(it => {
    for tick in changed { it.ticks.set(tick, is_on) }
  })
}

pub fn tick_everything() { @saved.change(it => it.ticks = Ticks.everything()) }

// New ticks reorder the catalog under the reader's eyes, so they're offered a way back.
pub action settle_for(missing: List<Tick>) {
  overlap if running

  set_ticks(missing, true)
  names = locale.list(missing.map(tick => "{tick.label()}"))
  if await toasts.show_with_button("Ticked {names}.", "Undo") { set_ticks(missing, false) }
}
