// Says that a work is inside a volume that the reader holds or has reserved.
import icons { Icon }
import ../reader
import ../rules/catalog { Work }
import ./wording { Held }

pub view HeldBadge(work: Work) {
  if reader.works_at_home.has(work.id) {
    <span class="held badge success"><Icon name={icons.house}/>{Held.at_home.label}</span>
  } else if reader.works_in_bag.has(work.id) {
    <span class="held badge success"><Icon name={icons.shopping_bag}/>{Held.in_bag.label}</span>
  } else if reader.works_reserved.has(work.id) {
    <span class="held badge"><Icon name={icons.calendar_clock}/>"Reserved by you"</span>
  }
}
