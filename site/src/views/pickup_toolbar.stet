// The pickup list's buttons. They come and go as lines are ticked, and that mustn't move a line. So
// they're drawn over an unseen copy of themselves, as they would be with every line ticked.
import icons { Drawing, Icon }
import ../reader
import ../rules/credits { Pick }
import ../undo
import ./wording

pub view Toolbar() {
  if reader.picks.is_empty() and reader.wanted_at_home.is_empty() { return }

  <div class="toolbar">
    <Buttons bagged={reader.picks.filter(pick => pick.is_in_bag)}/>
    if not reader.picks.is_empty() { <Buttons bagged={reader.picks} is_room={true}/> }
  </div>
}

view Buttons(bagged: List<Pick>, is_room: Bool = false) {
  live in_bag = bagged.flat_map(pick => pick.supplies)
  live held = @in_bag + reader.wanted_at_home

  <div class="row" class.room={is_room}>
    if is_room or not @held.is_empty() {
      <Button
        words={wording.have_read(@in_bag.size, reader.wanted_at_home.size)}
        is_room={is_room}
        on.press={undo.set_finished(@held, true)}
      />
    }
    if not reader.picks.is_empty() {
      <Button words="Print" icon={icons.printer} is_room={is_room} on.press={Window.print()}/>
    }
    if not bagged.is_empty() {
      <Button
        words="Finish this trip"
        is_primary={true}
        is_room={is_room}
        on.press={reader.finish_trip()}
      />
    }
  </div>
}

// The room for a button is no control, and only the style sheet draws its words.
view Button(words: Str, icon: Drawing? = none, is_primary: Bool = false, is_room: Bool, on.press) {
  if is_room {
    <span class="button" class.primary={is_primary} data-words={words}>
      if icon is some(name) { <Icon name={name}/> }
    </span>
  } else {
    <button class.primary={is_primary} on.click={on.press()}>
      if icon is some(name) { <Icon name={name}/> }
      {words}
    </button>
  }
}
