// Says why the copy that was chosen for a work is left out.
import ../reader
import ../rules/catalog { Work }
import ./wording

pub view ChoiceNotice(work: Work) {
  <p class="set-aside alert warning">
    {wording.set_aside(work, reader.works_at_home.has(work.id))}
  </p>
}
