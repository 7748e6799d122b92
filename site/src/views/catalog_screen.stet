import ../collection/collection { library }
import ../reader
import ../rules/catalog { count_editions }
import ../rules/listings { Availability, Listing }
import ./spines { SpineLegend }
import ./work_card { WorkCard }

const edition_count = count_editions(library.volumes)

pub view CatalogScreen() {
  <hgroup>
    <h1>"What could you be reading tonight?"</h1>
    <p>
      "{edition_count} editions, gathered into {library.works.size} works and sorted by how soon you could have one."
    </p>
  </hgroup>
  <SpineLegend/>
  for availability in Availability.all {
    <Group
      availability={availability}
      listings={reader.listings.filter(listing => listing.availability() == availability)}
    />
  }
}

view Group(availability: Availability, listings: List<Listing>) {
  if listings.is_empty() { return }

  <section class="group-{availability.name}">
    <h2>
      "{availability.label} "
      <small class="muted">{listings.size.with_noun("work", "works")}</small>
    </h2>
    <ul>
      for listing in listings key listing.work.id { <WorkCard listing={listing}/> }
    </ul>
  </section>
}
