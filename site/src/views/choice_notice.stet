// Says why the copy that was chosen for a work is left out.
import browser
import viewport
import widgets/floating
import ../collection/collection { title_of }
import ../reader
import ../rules/catalog { Work, WorkId }
import ../rules/choices { LeftOut }
import ./wording

pub view ChoiceNotice(left_out: LeftOut) {
  <p class="left-out alert warning">
    {wording.left_out(title_of(left_out.choice.work), left_out.reason)}
  </p>
}

// This is true from a tick whose notice is out of sight until the reader's next move.
var is_by_box = false

// Call this as a work's box is ticked, before the page is drawn again.
pub action bring_into_sight(work: WorkId) {
  restart if running

  @is_by_box = false
  if not reader.left_out.any(it => it.choice.work == work) { return }

  // A first work on the list adds a count to the navigation, which may then take another row.
  status = document.get_element_by_id("choice-status") else panic("every table has one")
  old_top = status.get_bounding_client_rect().top
  await next_draw()
  window.scroll_by(0.0, status.get_bounding_client_rect().top - old_top)
  if status.get_bounding_client_rect().bottom <= F64(viewport.height) { return }

  @is_by_box = true
  await Window.wait_for(["click", "keydown", "wheel", "touchmove", "popstate"])
  @is_by_box = false
}

// The notice on a work's screen. A screen reader hears the one that stays, and not the popup.
pub view ChoiceStatus(work: Work) {
  live left_out = reader.left_out.first_where(it => it.choice.work == work.id)

  if @left_out is some(left_out) and @is_by_box {
    <floating.Panel
      id="choice-popup"
      anchor={:element(".choice:has(:checked)")}
      stops_clicks={false}
    >
      <div class="popup" aria-hidden="true"><ChoiceNotice left_out={left_out}/></div>
    </floating.Panel>
  }
  <div id="choice-status" role="status">
    // The key has it announced afresh when one choice that's left out replaces another.
    if @left_out is some(left_out) {
      <ChoiceNotice key={left_out.choice.volume} left_out={left_out}/>
    }
  </div>
}
