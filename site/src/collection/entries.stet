// A short way to write the collection down, and the code that turns it into a catalog.
import text_search
import ../rules/catalog {
  Branch, Catalog, Edition, Format, Language, SeriesPlace, Shelf, Volume, Whereabouts, Work,
}

pub data Holding { branch: Branch, whereabouts: Whereabouts, reservations: u16 }

pub data Printing {
  format: Format,
  year: Int,
  holdings: List<Holding>,
  language: Language = :english,
  title: Text? = none,
}

pub data Book { title: Text, year: Int, blurb: Text, editions: List<Printing> }
pub data Omnibus { title: Text, contents: List<Text>, edition: Printing }

// Books that are shelved together. If they're a series, they're numbered in the order given.
pub data Entry {
  author: Text,
  shelf: Shelf,
  series: Text? = none,
  subjects: List<Text> = [],
  books: List<Book> = [],
  omnibuses: List<Omnibus> = [],
}

pub fn shelved(branch: Branch, queue: u16 = 0) -> Holding {
  Holding { branch, whereabouts: :on_shelf, reservations: queue }
}

pub fn due(branch: Branch, in_days: i16, queue: u16 = 0) -> Holding {
  Holding { branch, whereabouts: :on_loan(in_days), reservations: queue }
}

pub fn edition(format: Format, year: Int, take holdings: List<Holding>) -> Printing {
  Printing { format, year, holdings }
}

pub fn translation(language: Language, title: Str, year: Int, holding: Holding) -> Printing {
  Printing { format: :paperback, year, holdings: [holding], language, title }
}

pub fn build_catalog(entries: [Entry]) -> Catalog {
  var built = Catalog()
  for entry in entries {
    for index, book in entry.books {
      built.add_work(work_of(entry, book, index + 1))
      for printing in book.editions { stock(edit built, entry, book.title, [book.title], printing) }
    }

    for omnibus in entry.omnibuses {
      stock(edit built, entry, omnibus.title, omnibus.contents, omnibus.edition)
    }
  }

  built
}

fn work_of(entry: Entry, book: Book, number: Int) -> Work {
  Work {
    id: slug(book.title),
    title: book.title,
    author: entry.author,
    year: book.year,
    subjects: entry.subjects,
    series: entry.series.map(name => SeriesPlace { name, number }),
    blurb: book.blurb,
  }
}

fn stock(edit built: Catalog, entry: Entry, title: Str, contents: [Text], printing: Printing) {
  printed = Edition {
    title: printing.title else title,
    works: contents.map(each => slug(each)),
    format: printing.format,
    language: printing.language,
    year: printing.year,
    shelf: special_shelf(printing.format, printing.language) else entry.shelf,
    shelf_mark: shelf_mark(entry.author),
  }

  // Readers' browsers save these ids, so they mustn't change when other editions are added.
  for index, holding in printing.holdings {
    built.add_volume(Volume {
      id: "{slug(printed.title)}/{printed.format.name}/{printed.year}/{index + 1}",
      edition: printed,
      branch: holding.branch,
      whereabouts: holding.whereabouts,
      reservations: holding.reservations,
    })
  }
}

table special_shelf(format: Format, language: Language) -> Shelf? {
  :audiobook   | _        => :audiobooks
  :large_print | _        => :large_print
  _            | :english => none
  _            | _        => :languages
}

fn shelf_mark(author: Str) -> Text {
  plain = text_search.fold(author)
  surname = plain.cut_last(' ').1 else plain
  surname.first_bytes(3).upper_ascii()
}

fn slug(title: Str) -> Text {
  text_search.fold(title).replace("'", "").replace(",", "").replace(":", "").replace(" ", "-")
}

expect shelf_mark("Inés Márquez") == "MAR" and shelf_mark("Anthologies") == "ANT"
expect slug("The Pilot’s Widow") == "the-pilots-widow"
