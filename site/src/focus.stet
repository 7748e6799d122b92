// Keeps the keyboard's place when a work moves, or loses the control that had the focus.
import ./rules/catalog { Work }

// This is the id of a work's card, or of whatever a screen draws for the work in place of one.
pub fn place_of(work: Work) -> HtmlName { "work-{work.id}" }

// If a work has left the screen, the focus that it had waits on <main>.
pub fn is_with(place: Str) -> Bool {
  not Window.find("#{place}:focus-within, main:focus:not(:has(#{place}))", "id").is_empty()
}

// A place with no link in its heading takes the focus itself, and so needs a tabindex.
pub fn move_to(place: Str) {
  Window.focus_match("#{place} h3 a, #{place}[tabindex]", 0)
  Window.scroll_into_view(place)
}
