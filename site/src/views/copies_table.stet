// Every copy of a work, with the sum behind each wait drawn to scale.
import fields
import extra/data_table
import ../reader
import ../rules/catalog { Volume, VolumeId, Work }
import ../rules/choices { Choice }
import ../rules/listings { Listing, is_takeable }
import ../rules/ticks { Ticks }
import ../rules/waits { days_until_back, loan_days, overdue_days, wait_days }
import ./choice_box { ChoiceBox }
import ./choice_notice { ChoiceStatus }
import ./wording { Held }

data CopyRow {
  id: Text,
  edition: Text,
  other_title: Text?,
  branch: Text,
  whereabouts: Text,
  days_out: Int,
  reservations: Int,
  wait: Int,
  is_held: Bool,
  is_acceptable: Bool,
  // A copy at home can't be chosen, even if the library's shelves still have it.
  can_choose: Bool,
}

CopyRow is fields.Fields

// This tells the copy from the others in its table.
fn CopyRow.name(self) -> Text {
  title = @other_title.map(other => ", {other}") else ""
  "{@edition}, at {@branch}{title}"
}

// A copy that the reader holds keeps the library's wait, unshown, and so its place in the table.
fn row_for(volume: Volume, work: Work, ticks: Ticks, bag: [VolumeId], home: [VolumeId]) -> CopyRow {
  (is_in_bag, is_at_home) = (bag.has(volume.id), home.has(volume.id))
  CopyRow {
    id: volume.id,
    edition: wording.format_and_year(volume.edition),
    other_title: wording.other_title(volume.edition, work),
    branch: volume.branch.label,
    whereabouts: if is_at_home {
      Held.at_home.label
    } else if is_in_bag {
      Held.in_bag.label
    } else {
      wording.whereabouts(volume)
    },
    days_out: days_until_back(volume),
    reservations: volume.reservations,
    wait: wait_days(volume),
    is_held: is_in_bag or is_at_home,
    is_acceptable: ticks.accepts(volume),
    can_choose: is_takeable(volume, ticks) and not is_at_home,
  }
}

pub view CopiesTable(listing: Listing) {
  live rows = listing.volumes.map(
    volume => row_for(volume, listing.work, reader.ticks, reader.bag, reader.home)
  )
  live longest = max(@rows.map(row => row.wait).max() else 0, loan_days)
  live columns = [
    data_table.column("edition", "Edition", cell_class: "wrap"),
    data_table.column("branch", "Branch"),
    data_table.column("whereabouts", "Where it is", sortable: false),
    data_table.column("wait", "Wait"),
  ]
  live table = data_table.table(
    @rows.sorted_by(row => (not row.is_acceptable, row.wait)),
    row => row.id,
    @columns,
  )

  <data_table.Table table={@table} label="Copies" class="sheet copies">
    view cell(row, field) {
      <Cell row={row} work={listing.work} field={field} longest={@longest}/>
    }
  </data_table.Table>
  <ChoiceStatus work={listing.work}/>
  <p class="method muted">
    "A solid bar is the rest of the current loan, and each striped one is {loan_days} days for a reader ahead of you. "
    "A copy that’s due today is expected tomorrow, and an overdue one in {overdue_days} days."
  </p>
}

// The cell takes the focus if its box goes on being unticked.
view Cell(row: CopyRow, work: Work, field: Str, longest: Int) {
  <div
    class="cell"
    class.unticked={not row.is_acceptable}
    tabindex={if field == "edition" { "-1" }}
  >
    match field {
      "edition" => {
        <span class="edition">{row.edition}</span>
        if row.other_title is some(title) { <em>{title}</em> }
        <ChoiceBox
          choice={Choice { work: work.id, volume: row.id }}
          name={row.name()}
          can_choose={row.can_choose}
        />
      }
      "branch" => <span class="branch">{row.branch}</span>
      "whereabouts" => {
        <span class="whereabouts">{row.whereabouts}</span>
        if row.wait > 0 and not row.is_held { <Timeline row={row} longest={longest}/> }
      }
      else => {
        if not row.is_held {
          <strong class="days" class.ready={row.wait == 0 and row.is_acceptable}>
            if row.wait == 0 { "None" } else { {row.wait.with_noun("day", "days")} }
          </strong>
        }
        if not row.is_acceptable { <small>"Not ticked"</small> }
      }
    }
  </div>
}

view Timeline(row: CopyRow, longest: Int) {
  <div class="timeline" aria-hidden="true">
    if row.days_out > 0 {
      <span class="loan" style.width="{percent(row.days_out, longest)}%"></span>
    }
    for place in 0..row.reservations key place {
      <span class="queued" style.width="{percent(loan_days, longest)}%"></span>
    }
  </div>
}

fn percent(days: Int, longest: Int) -> F64 { F64(days * 1000 / longest) / 10.0 }
