// The made-up collection. It's put together when the page is built, so a mistake stops the build.
import ../rules/catalog { Catalog, Work, WorkId }
import ./children
import ./crime
import ./entries
import ./fiction
import ./nonfiction
import ./speculative

const stock = crime.stock + speculative.stock + fiction.stock + children.stock + nonfiction.stock

pub const library: Catalog = entries.build_catalog(stock) catch _ {
  panic("the collection repeats an id, binds a work twice, or binds one that it doesn't have")
}

pub fn works_with_ids(ids: [WorkId]) -> List<Work> {
  ids.flat_map(id => library.works.filter(work => work.id == id))
}

pub fn title_of(id: Str) -> Text {
  library.works.first_where(work => work.id == id)?.title else panic("there's no such work")
}
