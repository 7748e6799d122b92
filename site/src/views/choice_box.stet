// The "Take this copy" box, and all that keeps it still when it's ticked. Two things could move it:
//
// - A box in a row above goes, if that was only there for the choice that this one replaces. So
//   ChoiceBox leaves an empty label in its place.
// - The first work on the list adds a count to the navigation, which may then take another row. If
//   the choice is left out, `hold_still` scrolls by as much, and choice_box.css makes sure that
//   the page is tall enough to scroll.
//
// The notice moves nothing, since it's under the table, and its popup floats.
import browser
import ../reader
import ../rules/catalog { WorkId }
import ../rules/choices { Choice }
import ./choice_notice

// A choice that has stopped counting keeps its box, so that it can be cleared.
pub view ChoiceBox(choice: Choice, name: Str, can_choose: Bool) {
  var was_chosen = false
  live is_chosen = reader.choices.has(choice)

  task remember {
    run while @is_chosen

    @was_chosen = true
  }

  if can_choose or @is_chosen {
    <label class="choice">
      <input
        type="checkbox"
        aria-label="Take this copy: {name}"
        checked={@is_chosen}
        on.change={
          reader.set_chosen(choice, checked)
          show_outcome(choice.work)
        }
      />
      "Take this copy"
    </label>
  } else if @was_chosen {
    <label class="room"></label>
  }
}

// Whether the notice is out of sight can only be told once the page has been scrolled back.
action show_outcome(work: WorkId) {
  restart if running

  choice_notice.close_popup()
  if not reader.left_out.any(it => it.choice.work == work) { return }
  await hold_still()
  choice_notice.pop_up_if_out_of_sight()
}

// Call this before the page is drawn again. The notice's place moves just as the table does.
fn hold_still() {
  old_top = choice_notice.place().top
  await next_draw()
  window.scroll_by(0.0, choice_notice.place().top - old_top)
}
