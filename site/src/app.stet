// The frame that every screen is drawn in, and the screens' addresses.
import calls { CallError }
import widgets/toasts
import widgets/tooltips
import ./rules/search { Scope }
import ./views/catalog_screen { CatalogScreen }
import ./views/ticks_panel { TicksPanel }

view Layout(children: view()) {
  <header class="masthead">
    <a class="name" href="/"><img src="/icon.svg" alt=""/>"Any Edition Will Do"</a>
  </header>
  <div class="frame">
    <TicksPanel/>
    <main>children()</main>
  </div>
  <footer class="muted">
    "The Wend Valley libraries, their books and their borrowers are all made up. Loans are counted from today."
  </footer>
  <toasts.ToastList/>
  <tooltips.Tooltips/>
}

view Home(edit query: Text = "", edit scope: Scope = :anything) at "/" in Layout {
  <title>"Any Edition Will Do"</title>
  <CatalogScreen query={edit @query} scope={edit @scope}/>
}

view Lost(error: CallError) at else in Layout {
  <title>"Not found"</title>
  <div class="empty"><h1>{error.message}</h1><a href="/">"Browse the catalog"</a></div>
}
