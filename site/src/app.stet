// The frame that every screen is drawn in, and the screens' addresses.
import calls { CallError }
import icons { Icon }
import router
import widgets/toasts
import widgets/tooltips
import ./lost_lists  // Its tasks start with the page.
import ./reader
import ./rules/search { Scope }
import ./views/catalog_screen { CatalogScreen }
import ./views/pickup_screen { PickupScreen }
import ./views/reservations_screen { ReservationsScreen }
import ./views/series_screen { SeriesScreen }
import ./views/ticks_panel { TicksPanel }
import ./views/work_screen { WorkScreen }

table Screen   | title: Str {
  catalog      | "Any Edition Will Do"
  series       | "Series"
  pickup       | "Your pickup list"
  reservations | "Reservations"
}

view Frame(current: Screen?, children: view()) {
  <header class="masthead">
    <a class="name" href="/"><img src="/icon.svg" alt=""/>"Any Edition Will Do"</a>
    <Navigation current={current}/>
  </header>
  <div class="frame">
    <TicksPanel/>
    <main tabindex="-1">children()</main>
  </div>
  <footer class="muted">
    "The Wend Valley libraries, their books and their borrowers are all made up. Loans are counted from today."
  </footer>
  <toasts.ToastList/>
  <tooltips.Tooltips/>
}

view Navigation(current: Screen?) {
  <nav aria-label="Main">
    <a href="/" aria-current={if current == :catalog { "page" }}>
      <Icon name={icons.search}/>"Catalog"
    </a>
    <a href="/?screen=series" aria-current={if current == :series { "page" }}>
      <Icon name={icons.library}/>"Series"
    </a>
    <a href="/?screen=pickup" aria-current={if current == :pickup { "page" }}>
      <Icon name={icons.list_checks}/>
      "Pickup list "
      if not reader.wanted_listings.is_empty() {
        <span class="count">"{reader.wanted_listings.size}"</span>
      }
    </a>
    <a href="/?screen=reservations" aria-current={if current == :reservations { "page" }}>
      <Icon name={icons.calendar_clock}/>"Reservations"
    </a>
  </nav>
}

// The screen is named in the query and not the path, so a reload works on any host of plain files.
view Home(
  screen: Screen = :catalog,
  work: Text? = none,
  edit query: Text = "",
  edit scope: Scope = :anything,
) at "/" {
  <Frame current={if work is none { screen } else { none }}>
    if work is some(id) {
      <Work key={id} id={id}/>
    } else {
      <title>{screen.title}</title>
      match screen {
        :catalog => <CatalogScreen query={edit @query} scope={edit @scope}/>
        :series => <SeriesScreen/>
        :pickup => <PickupScreen/>
        :reservations => <ReservationsScreen/>
      }
    }
  </Frame>
}

// A host of plain files serves the page under its file's name too.
view IndexFile() at "/index.html" {
  task go_home { router.replace(router.with_current_query("/")) }
}

view Work(id: Str) {
  if reader.listings.first_where(listing => listing.work.id == id) is some(listing) {
    <title>{listing.work.title}</title>
    <WorkScreen listing={listing}/>
  } else {
    <NotFound message="The catalog has no such work."/>
  }
}

view Lost(error: CallError) at else {
  <Frame current={none}><NotFound message={error.message}/></Frame>
}

view NotFound(message: Str) {
  <title>"Not found"</title>
  <div class="empty"><h1>{message}</h1><a href="/">"Browse the catalog"</a></div>
}
