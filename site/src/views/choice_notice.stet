// Says why the copy that was chosen for a work is left out.
import browser
import viewport
import widgets/floating
import ../collection/collection { title_of }
import ../reader
import ../rules/catalog { Work }
import ../rules/choices { LeftOut }
import ./wording

pub view ChoiceNotice(left_out: LeftOut) {
  <p class="left-out alert warning">
    {wording.left_out(title_of(left_out.choice.work), left_out.reason)}
  </p>
}

// The notice on a work's screen. A screen reader hears the one that stays, and not the popup.
pub view ChoiceStatus(work: Work) {
  live left_out = reader.left_out.first_where(it => it.choice.work == work.id)

  if @left_out is some(left_out) and pop_up_if_out_of_sight.running {
    <floating.Panel
      id="choice-popup"
      anchor={:element(".choice:has(:checked)")}
      stops_clicks={false}
    >
      <div class="popup" aria-hidden="true"><ChoiceNotice left_out={left_out}/></div>
    </floating.Panel>
  }
  <div id="choice-status" role="status">
    // The key has it announced afresh when one choice that's left out replaces another.
    if @left_out is some(left_out) {
      <ChoiceNotice key={left_out.choice.volume} left_out={left_out}/>
    }
  </div>
}

// Returns where the notice under the table is in the window, or would be.
pub fn place() -> browser.DOMRect {
  status = document.get_element_by_id("choice-status") else panic("every table has one")
  status.get_bounding_client_rect()
}

// The popup is drawn for as long as this runs, which is until the reader's next move.
pub action pop_up_if_out_of_sight() {
  restart if running

  if place().bottom <= F64(viewport.height) { return }
  await Window.wait_for(["click", "keydown", "wheel", "touchmove", "popstate"])
}

pub fn close_popup() { pop_up_if_out_of_sight.stop() }
