// Says why the copy that was chosen for a work is left out.
import browser
import viewport
import widgets/floating
import ../reader
import ../rules/catalog { Work, WorkId }
import ./wording

pub view ChoiceNotice(work: Work) {
  <p class="set-aside alert warning">
    {wording.set_aside(work, reader.works_at_home.has(work.id))}
  </p>
}

// This is true from a tick whose notice is out of sight until the reader's next move.
var is_by_box = false

// Call this as a work's box is ticked, before the page is drawn again.
pub action bring_into_sight(work: WorkId) {
  restart if running

  @is_by_box = false
  if not reader.works_set_aside.has(work) { return }

  // A first work on the list adds a count to the navigation, which may then take another row.
  status = document.get_element_by_id("choice-status") else panic("every table has one")
  old_top = status.get_bounding_client_rect().top
  await next_draw()
  window.scroll_by(0.0, status.get_bounding_client_rect().top - old_top)
  if status.get_bounding_client_rect().bottom <= F64(viewport.height) { return }

  @is_by_box = true
  await Window.wait_for(["click", "keydown", "wheel", "touchmove", "popstate"])
  @is_by_box = false
}

// The notice on a work's screen. A screen reader hears the one that stays, and not the popup.
pub view ChoiceStatus(work: Work) {
  live is_set_aside = reader.works_set_aside.has(work.id)
  live chosen = reader.choices.first_where(choice => choice.work == work.id)?.volume

  if @is_set_aside and @is_by_box {
    <floating.Panel
      id="choice-popup"
      anchor={:element(".choice:has(:checked)")}
      stops_clicks={false}
    >
      <div class="popup" aria-hidden="true"><ChoiceNotice work={work}/></div>
    </floating.Panel>
  }
  <div id="choice-status" role="status">
    // The key has it announced afresh when one choice that's left out replaces another.
    if @is_set_aside { <ChoiceNotice key={@chosen} work={work}/> }
  </div>
}
