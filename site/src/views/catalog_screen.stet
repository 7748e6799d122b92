import ../collection/collection { library }
import ../reader
import ../rules/catalog { count_editions }
import ../rules/listings { Availability, Listing }
import ../rules/search { Scope }
import ./search_box { SearchBox, SearchLink }
import ./spines { SpineLegend }
import ./work_card { WorkCard }

const edition_count = count_editions(library.volumes)
const subjects = Set.of(library.works.flat_map(work => work.subjects)).keys().sorted()

pub view CatalogScreen(edit query: Text, edit scope: Scope) {
  live found = search.find(reader.listings, @query, @scope)

  <hgroup>
    <h1>"What could you be reading tonight?"</h1>
    <p>
      "{edition_count} editions, gathered into {library.works.size} works and sorted by how soon you could have one."
    </p>
  </hgroup>
  <div class="finder">
    <SearchBox query={edit @query} scope={edit @scope}/>
    <nav class="subjects" aria-label="Subjects">
      for subject in subjects {
        <SearchLink
          class="subject"
          scope={:subject}
          name={subject}
          aria-current={if @scope == :subject and @query == subject { "true" }}
        />
      }
    </nav>
    <div class="summary">
      <div class="row">
        <span role="status" class="muted">
          "Showing {@found.size} of {library.works.size} works"
        </span>
        if not @query.is_empty() {
          <button class="link" on.click={(@query, @scope) = ("", :anything)}>
            "Clear the search"
          </button>
        }
      </div>
      <SpineLegend/>
    </div>
  </div>
  if @found.is_empty() { <NothingFound query={@query} scope={edit @scope}/> }
  for availability in Availability.all {
    <Group
      availability={availability}
      listings={@found.filter(listing => listing.availability() == availability)}
    />
  }
}

view NothingFound(query: Str, edit scope: Scope) {
  <div class="empty sheet">
    <h2>"Nothing matches “{query.trim()}”"</h2>
    if @scope == :anything {
      <p>"Every book here is made up, so try one of the subjects above."</p>
    } else {
      <button on.click={@scope = :anything}>"Search everything, not just by {@scope.name}"</button>
    }
  </div>
}

view Group(availability: Availability, listings: List<Listing>) {
  if listings.is_empty() { return }

  <section class="group-{availability.name}">
    <h2>
      "{availability.label} "
      <small class="muted">{listings.size.with_noun("work", "works")}</small>
    </h2>
    <ul>
      for listing in listings key listing.work.id { <WorkCard listing={listing}/> }
    </ul>
  </section>
}
