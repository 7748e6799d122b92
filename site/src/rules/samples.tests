// Small works and volumes for the rules' tests.
import sim
import ./catalog { Branch, Catalog, Edition, Format, Language, Shelf, Volume, Work }

pub fn work(id: Str) -> Work { Work { id, title: id, author: "Anon", year: 2000 } }

// `works` has the ids of the works that are bound in the volume, with spaces between them.
pub fn volume(
  id: Str,
  works: Str,
  branch: Branch = :central,
  due_in: i16? = none,
  reservations: u16 = 0,
  format: Format = :paperback,
  language: Language = :english,
  shelf: Shelf = :fiction,
  shelf_mark: Str = "ANO",
) -> Volume {
  Volume {
    id,
    edition: Edition {
      title: works,
      works: works.words().list().map(word => "{word}"),
      format,
      language,
      year: 2000,
      shelf,
      shelf_mark,
    },
    branch,
    whereabouts: if due_in is some(days) { :on_loan(days) } else { :on_shelf },
    reservations,
  }
}

pub fn catalog_of(works: Str, volumes: [Volume]) -> Catalog {
  var made = Catalog()
  for id in works.words() { made.add_work(work(id)) }
  for each in volumes { made.add_volume(each) }
  made
}

// Generated shelves draw on only five works, so that their volumes often overlap.
pub type Letter = a | b | c | d | e
pub data Sketch { works: List<Letter>, branch: Branch }

pub fn ids_of(letters: [Letter]) -> List<Text> {
  Set.of(letters.map(letter => "{letter.name}")).keys()
}

pub fn volumes_from(sketches: [Sketch]) -> List<Volume> {
  List.filled_by(sketches.size, i => {
    volume("{i}", ids_of(sketches[i].works.first_items(3)).join(" "), branch: sketches[i].branch)
  })
}

// Generated lists are mostly short, so this draws shelves that leave the planner many options.
pub fn draw_shelves() -> List<Volume> {
  List.filled_by(9, i => {
    letters = List.filled_by(1 + Sim.below(3), _ => Letter.all[Sim.below(5)])
    volume(
      "{i}",
      ids_of(letters).join(" "),
      branch: Branch.all[Sim.below(4)],
      reservations: if Sim.below(8) == 0 { 1 } else { 0 },
    )
  })
}

// A trip's effort is its stops, then its volumes, and then the works that are bound in them.
pub fn effort(trip: [Volume], visited: [Branch] = []) -> (Int, Int, Int) {
  stops = Branch.all.count(branch => visited.has(branch) or trip.any(it => it.branch == branch))
  (stops, trip.size, trip.flat_map(it => it.edition.works).size)
}

pub fn is_in_any(volumes: [Volume], id: Str) -> Bool { volumes.any(it => it.edition.works.has(id)) }

pub fn every_subset(volumes: [Volume]) -> List<List<Volume>> {
  var subsets: List<List<Volume>> = [[]]
  for next in volumes { subsets += subsets.map(subset => subset + [next]) }
  subsets
}
