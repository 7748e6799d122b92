// The children’s shelves.
import ./entries { Book, Entry, Omnibus, due, edition, shelved, translation }

pub const stock: List<Entry> = [
  Entry {
    author: "Bea Tolliver",
    shelf: :children,
    series: "Mole and Magpie",
    subjects: ["Children", "Animals"],
    books: [
      Book {
        title: "Mole Borrows a Ladder",
        year: 1994,
        blurb: "He has never been up before, and he’d like to see what the fuss is about.",
        editions: [
          edition(:hardback, 1994, [due(:central, 6), shelved(:orchard)]),
          edition(:paperback, 2005, [shelved(:millbrook)]),
          translation(:french, "Taupe emprunte une échelle", 1999, shelved(:central)),
        ],
      },
      Book {
        title: "Magpie Gives It Back",
        year: 1996,
        blurb: "It takes all day, and a wheelbarrow.",
        editions: [
          edition(:hardback, 1996, [due(:saltgate, -12)]),
          edition(:paperback, 2005, [due(:central, 4)]),
        ],
      },
      Book {
        title: "Mole and Magpie Stay Up",
        year: 1999,
        blurb: "Two friends set out to learn where the dark comes from.",
        editions: [edition(:paperback, 2006, [due(:saltgate, 10), shelved(:orchard)])],
      },
    ],
    omnibuses: [
      Omnibus {
        title: "The Big Book of Mole and Magpie",
        contents: ["Mole Borrows a Ladder", "Magpie Gives It Back", "Mole and Magpie Stay Up"],
        edition: edition(:audiobook, 2010, [shelved(:central)]),
      },
    ],
  },
  Entry {
    author: "Samir Haddad",
    shelf: :children,
    series: "The Lost Property Club",
    subjects: ["Children", "Mystery"],
    books: [
      Book {
        title: "One Left Boot",
        year: 2017,
        blurb: "Four children resolve to return everything in the school’s lost property box.",
        editions: [
          edition(:paperback, 2017, [due(:central, 15), shelved(:saltgate)]),
          edition(:audiobook, 2019, [shelved(:millbrook)]),
          translation(:spanish, "Una bota izquierda", 2020, shelved(:orchard)),
        ],
      },
      Book {
        title: "The Umbrella That Came Back",
        year: 2018,
        blurb: "They’ve returned it three times now.",
        editions: [edition(:paperback, 2018, [due(:saltgate, 9), due(:millbrook, 1, queue: 1)])],
      },
      Book {
        title: "Nobody’s Trombone",
        year: 2021,
        blurb: "The name on the case belongs to a pupil who starts next year.",
        editions: [
          edition(:hardback, 2021, [due(:central, 19, queue: 1)]),
          edition(:paperback, 2022, [due(:orchard, 5)]),
        ],
      },
    ],
  },
]
