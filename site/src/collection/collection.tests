import ../rules/listings { list_works }
import ../rules/search { find }
import ../rules/ticks { Ticks }

test "a series is numbered in order, and its omnibus contains its books" {
  low_water = library.works.first_where(work => work.id == "low-water")
  expect low_water?.series?.number == 2 and low_water?.author == "Odile Marchand"

  omnibus =
    library.volumes.first_where(volume => volume.id == "the-tide-office-omnibus/paperback/2008/1")
  expect omnibus?.edition.works == ["the-salt-ledger", "low-water", "the-pilots-widow"]
}

test "large print and translations have shelves of their own" {
  volumes = library.volumes.filter(volume => volume.contains("the-salt-ledger"))
  expect volumes.map(volume => "{volume.edition.shelf.name}").join(" ")
    == "crime crime crime large_print languages crime crime"
}

// The proofs begin at `library`, and so do the page tests' own answers.
test "every copy reaches the catalog with the edition, branch, loan and queue that were entered" {
  printings = stock.flat_map(entry => {
    entry.books.flat_map(book => book.editions) + entry.omnibuses.map(omnibus => omnibus.edition)
  })

  entered = printings.flat_map(printing => printing.holdings.map(it => {
    (printing.format, printing.language, it.branch, it.whereabouts, it.reservations)
  }))

  expect entered == library.volumes.map(it => {
    (it.edition.format, it.edition.language, it.branch, it.whereabouts, it.reservations)
  })
}

test "the library has a copy of every work" {
  expect library.works.all(work => library.volumes.any(volume => volume.contains(work.id)))
}

test "each link by subject, author or series finds exactly the works that have it" {
  listed = list_works(library, Ticks {})
  for work in library.works {
    expect find(listed, work.author, :author) == listed.filter(it => it.work.author == work.author)
    for subject in work.subjects {
      expect find(listed, subject, :subject) == listed.filter(it => it.work.subjects.has(subject))
    }

    place = work.series else continue
    expect find(listed, place.name, :series)
      == listed.filter(it => it.work.series?.name == place.name)
  }
}
