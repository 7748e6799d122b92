// A branch from above. The walk goes up the left side and comes back down the right.
import ../rules/catalog { Shelf }
import ../rules/credits { Pick }

const row_count = 4
const row_height = 42
const shelf_width = 100
const door_y = 196
const left_aisle = 130
const right_aisle = 170

fn is_on_left(shelf: Shelf) -> Bool { Int(shelf) < row_count }

fn middle_y(shelf: Shelf) -> Int {
  rows_from_back = if is_on_left(shelf) {
    row_count - 1 - Int(shelf)
  } else {
    Int(shelf) - row_count
  }

  30 + rows_from_back * row_height
}

pub view FloorPlan(picks: [Pick]) {
  turn_y = picks.map(pick => middle_y(pick.volume.edition.shelf)).min() else door_y
  route = Set.of(picks.map(pick => "{pick.volume.edition.shelf.label}")).keys().join(", then ")

  <svg viewBox="0 0 300 214" role="img" aria-label="Floor plan: {route}">
    <path class="walls" d="M115 {door_y}H2V2H298V{door_y}H185"/>
    <path class="route" d="M{left_aisle} {door_y}V{turn_y}H{right_aisle}V{door_y}"/>
    <text class="door" x="150" y={door_y + 10}>"Entrance"</text>
    for shelf in Shelf.all {
      <Bookcase shelf={shelf} picks={picks.filter(pick => pick.volume.edition.shelf == shelf)}/>
    }
  </svg>
}

view Bookcase(shelf: Shelf, picks: List<Pick>) {
  (left, aisle) = if is_on_left(shelf) { (12, left_aisle) } else { (188, right_aisle) }
  y = middle_y(shelf)
  remaining = picks.count(pick => not pick.is_in_bag)

  <g class.visited={not picks.is_empty()} class.pending={remaining > 0}>
    <rect x={left} y={y - 14} width={shelf_width} height="28" rx="3"/>
    <text x={left + shelf_width / 2} y={y}>{shelf.label}</text>
    if not picks.is_empty() {
      <circle cx={aisle} cy={y} r="11"/>
      <text class="remaining" x={aisle} y={y}>
        if remaining > 0 { "{remaining}" } else { "✓" }
      </text>
    }
  </g>
}
