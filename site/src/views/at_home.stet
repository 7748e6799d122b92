// The volumes from finished trips, until they're returned.
import ../reader
import ../rules/credits { Loan }
import ./supplies { Supplies }
import ./wording

pub view AtHome() {
  if reader.loans.is_empty() { return }

  <section class="at-home sheet">
    <h2>"At home"</h2>
    <ul tabindex="-1">
      for loan in reader.loans key loan.volume.id { <Line loan={loan}/> }
    </ul>
  </section>
}

view Line(loan: Loan) {
  edition = loan.volume.edition

  <li class="loan">
    <div>
      <strong class="volume-title">{edition.title}</strong>
      <span class="edition muted">
        "{wording.format_and_year(edition)}, from {loan.volume.branch.label}"
      </span>
      <Supplies
        edition={edition}
        works={loan.supplies}
        if_covered="The rest of what’s at home covers this."
      />
    </div>
    <button aria-label="Returned: {edition.title}" on.click={reader.return_volume(loan.volume.id)}>
      "Returned"
    </button>
  </li>
}
