// The boxes with which a reader says what they'd accept.
import icons { Icon }
import widgets/dialog
import ../collection/collection { library }
import ../reader
import ../rules/catalog { Branch, Format, Language }
import ../rules/listings { count_available, gain_from }
import ../rules/ticks { Tick }

const formats = Format.all.map(format => Tick.format(format))
const languages = Language.all.map(language => Tick.language(language))
const branches = Branch.all.map(branch => Tick.branch(branch))

// A wide screen has the boxes in a sidebar, and a narrow one has them behind a button.
pub view TicksPanel() {
  var is_open = false

  <aside class="sheet" aria-label="What you’d accept"><TicksForm/></aside>
  <button class="opener" on.click={@is_open = true}>
    <Icon name={icons.sliders_horizontal}/>"Formats, languages and branches"
  </button>
  if @is_open {
    <dialog.Sheet side={:bottom} aria-label="What you’d accept" on.close={@is_open = false}>
      <TicksForm/>
      <button class="primary done" on.click={@is_open = false}>"Done"</button>
    </dialog.Sheet>
  }
}

view TicksForm() {
  live available = count_available(library, reader.ticks)
  live is_all_ticked = (formats + languages + branches).all(tick => reader.ticks.has(tick))

  <div class="ticks">
    <h2>"I’d be happy with…"</h2>
    <Boxes legend="Formats" offered={formats}/>
    <Boxes legend="Languages" offered={languages}/>
    <Boxes legend="Branches" offered={branches}/>
    <div class="tally">
      <p role="status">
        <strong>"{@available} of {library.works.size}"</strong>" works available now"
      </p>
      <progress
        aria-label="Works available now"
        value={@available}
        max={library.works.size}
      ></progress>
      <small class="muted">"A +number is how many more a tick would add."</small>
    </div>
    <button disabled={@is_all_ticked} on.click={reader.tick_everything()}>"Tick everything"</button>
  </div>
}

view Boxes(legend: Str, offered: [Tick]) {
  <fieldset>
    <legend class="eyebrow">{legend}</legend>
    for tick in offered key tick.label() { <TickBox tick={tick}/> }
    if not offered.any(tick => reader.ticks.has(tick)) {
      <small class="danger" role="alert">"Tick at least one."</small>
    }
  </fieldset>
}

view TickBox(tick: Tick) {
  live gain = gain_from(library, reader.ticks, tick)

  <div class="tick">
    <label>
      <input
        type="checkbox"
        checked={reader.ticks.has(tick)}
        on.change={reader.set_ticks([tick], checked)}
      />
      {tick.label()}
    </label>
    if @gain > 0 { <span class="gain">"+{@gain}"</span> }
  </div>
}
