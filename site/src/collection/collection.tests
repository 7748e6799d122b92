test "a series is numbered in order, and its omnibus contains its books" {
  low_water = library.works.first_where(work => work.id == "low-water")
  expect low_water?.series?.number == 2 and low_water?.author == "Odile Marchand"

  omnibus =
    library.volumes.first_where(volume => volume.id == "the-tide-office-omnibus/paperback/2008/1")
  expect omnibus?.edition.works == ["the-salt-ledger", "low-water", "the-pilots-widow"]
}

test "large print and translations have shelves of their own" {
  volumes = library.volumes.filter(volume => volume.contains("the-salt-ledger"))
  expect volumes.map(volume => "{volume.edition.shelf.name}").join(" ")
    == "crime crime crime large_print languages crime crime"
}

test "the library has a copy of every work" {
  expect library.works.all(work => library.volumes.any(volume => volume.contains(work.id)))
}
