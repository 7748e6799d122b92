// The two steps that offer Undo: taking a hint, and marking works as read.
import locale
import widgets/toasts
import ./focus
import ./profile { Profile }
import ./reader
import ./rules/catalog { WorkId }
import ./rules/ticks { Tick }

// New ticks reorder the catalog under the reader's eyes, so they're offered a way back, and the
// focus follows the work that's drawn at `place`.
pub action take_hint(missing: List<Tick>, place: Text) {
  overlap if running

  before = reader.change_undoably(it => it.ticks.set_all(missing, true))
  focus.move_to(place)
  added = missing.filter(tick => not before.ticks.has(tick))
  if added.is_empty() { return }

  names = locale.list(added.map(tick => "{tick.label()}"))
  if await toasts.show_with_button("Ticked {names}.", "Undo") {
    await next_draw()  // The toast gives the focus back as it goes.
    if focus.is_with(place) { focus.move_to(place) }
    reader.set_ticks(added, false)
  }
}

// A mark only has an Undo if it takes something off the list.
pub fn set_finished(works: [WorkId], is_finished: Bool) {
  before = reader.change_undoably(it => it.set_finished(works, is_finished))
  if is_finished and works.any(work => before.wanted.has(work)) { offer_for_mark(works, before) }
}

action offer_for_mark(works: List<WorkId>, before: Profile) {
  overlap if running

  is_pressed = await toasts.show_with_button("Marked as read, and taken off your list.", "Undo")
  if is_pressed and not reader.restore(works, before) {
    toasts.show("That can’t be undone, since another tab has saved a change.")
  }
}

// Undo of a mark only knows of this tab's steps, so it's withdrawn when another tab saves.
pub fn withdraw_for_marks() { offer_for_mark.stop() }
