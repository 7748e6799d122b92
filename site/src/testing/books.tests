// A few of the collection's works and copies, for tests that compare what's saved with a model.

// These share an omnibus, and the last is on a shelf by itself too.
pub table Book | id: Str            | title: Str {
  ledger       | "the-salt-ledger"  | "The Salt Ledger"
  water        | "low-water"        | "Low Water"
  widow        | "the-pilots-widow" | "The Pilot’s Widow"
}

pub fn ids_of(books: [Book]) -> List<Text> {
  Set.of(books.map(book => "{book.id}")).keys().sorted()
}

pub table Holding | id: Str                                    | title: Str {
  omnibus         | "the-tide-office-omnibus/paperback/2008/1" | "The Tide Office Omnibus"
  single          | "the-pilots-widow/paperback/2004/2"        | "The Pilot’s Widow"
}

pub fn Holding.has(self, book: Book) -> Bool { self == :omnibus or book == :widow }

// Each of these is the only copy that's ever suggested for its work.
pub table Loaned | id: Str                          | title: Str {
  bonded         | "a-bonded-death/hardback/2009/1" | "A Bonded Death"
  soup           | "soup-mostly/hardback/2023/1"    | "Soup, Mostly"
}
