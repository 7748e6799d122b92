import icons { Icon }
import ../reader
import ../rules/catalog { Work }
import ../undo

pub view WantButton(work: Work) {
  live is_wanted = reader.wanted.has(work.id)
  live label = if @is_wanted { "On my list" } else { "Add to list" }

  <button
    class="small want"
    class.primary={@is_wanted}
    aria-label="{@label}: {work.title}"
    on.click={reader.set_wanted([work.id], not @is_wanted)}
  >
    <Icon name={if @is_wanted { icons.bookmark_check } else { icons.plus }}/>
    {@label}
  </button>
}

pub view ReadBox(work: Work) {
  <label>
    <input
      type="checkbox"
      aria-label="I’ve read it: {work.title}"
      checked={reader.finished.has(work.id)}
      on.change={undo.set_finished([work.id], checked)}
    />
    "I’ve read it"
  </label>
}
