// The frame that every screen is drawn in, and the screens' addresses.
import calls { CallError }
import icons { Icon }
import router
import widgets/toasts
import widgets/tooltips
import ./reader
import ./rules/search { Scope }
import ./views/catalog_screen { CatalogScreen }
import ./views/pickup_screen { PickupScreen }
import ./views/series_screen { SeriesScreen }
import ./views/ticks_panel { TicksPanel }
import ./views/work_screen { WorkScreen }

view Layout(children: view()) {
  <header class="masthead">
    <a class="name" href="/"><img src="/icon.svg" alt=""/>"Any Edition Will Do"</a>
    <Navigation/>
  </header>
  <div class="frame">
    <TicksPanel/>
    <main>children()</main>
  </div>
  <footer class="muted">
    "The Wend Valley libraries, their books and their borrowers are all made up. Loans are counted from today."
  </footer>
  <toasts.ToastList/>
  <tooltips.Tooltips/>
}

view Navigation() {
  live screen = router.segments().join("/")

  <nav aria-label="Main">
    <a href="/" aria-current={if @screen == "" { "page" }}>
      <Icon name={icons.search}/>"Catalog"
    </a>
    <a href="/series" aria-current={if @screen == "series" { "page" }}>
      <Icon name={icons.library}/>"Series"
    </a>
    <a href="/pickup" aria-current={if @screen == "pickup" { "page" }}>
      <Icon name={icons.list_checks}/>
      "Pickup list "
      if not reader.wanted_listings.is_empty() {
        <span class="count">"{reader.wanted_listings.size}"</span>
      }
    </a>
  </nav>
}

view Home(edit query: Text = "", edit scope: Scope = :anything) at "/" in Layout {
  <title>"Any Edition Will Do"</title>
  <CatalogScreen query={edit @query} scope={edit @scope}/>
}

view Work(id: Text) at "/works/{id}" in Layout {
  if reader.listings.first_where(listing => listing.work.id == id) is some(listing) {
    <title>{listing.work.title}</title>
    <WorkScreen listing={listing}/>
  } else {
    <NotFound message="The catalog has no such work."/>
  }
}

view Series() at "/series" in Layout {
  <title>"Series"</title>
  <SeriesScreen/>
}

view Pickup() at "/pickup" in Layout {
  <title>"Your pickup list"</title>
  <PickupScreen/>
}

view Lost(error: CallError) at else in Layout { <NotFound message={error.message}/> }

view NotFound(message: Str) {
  <title>"Not found"</title>
  <div class="empty"><h1>{message}</h1><a href="/">"Browse the catalog"</a></div>
}
