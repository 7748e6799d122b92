// General fiction, and the anthologies that bind several authors together.
import ./entries { Book, Entry, Omnibus, due, edition, shelved, translation }

pub const stock: List<Entry> = [
  Entry {
    author: "Inés Barragán",
    shelf: :fiction,
    series: "The Glassmakers",
    subjects: ["Historical", "Families"],
    books: [
      Book {
        title: "Sand and Ash",
        year: 1987,
        blurb: "In 1790, a widow keeps the furnace lit by signing her dead husband’s name.",
        editions: [
          edition(:hardback, 1989, [shelved(:millbrook)]),
          edition(:paperback, 1995, [due(:central, 8)]),
          edition(:large_print, 1998, [shelved(:orchard)]),
          translation(:spanish, "Arena y ceniza", 1987, shelved(:central)),
        ],
      },
      Book {
        title: "The Color of Cobalt",
        year: 1991,
        blurb: "Two sisters inherit one recipe, half each.",
        editions: [
          edition(:paperback, 1996, [due(:saltgate, 6)]),
          edition(:large_print, 1999, [shelved(:central)]),
          translation(:spanish, "El color del cobalto", 1991, due(:central, 4)),
        ],
      },
      Book {
        title: "What the Furnace Kept",
        year: 1996,
        blurb: "The last of the family comes home to sell the works, and finds it still warm.",
        editions: [translation(:spanish, "Lo que guardó el horno", 1996, shelved(:saltgate))],
      },
    ],
  },
  Entry {
    author: "Wanda Sobol",
    shelf: :fiction,
    subjects: ["Romance", "Railways", "Novellas"],
    books: [
      Book {
        title: "The Connection at Kutno",
        year: 1978,
        blurb: "Two strangers miss the same train every Thursday, less and less by accident.",
        editions: [
          edition(:paperback, 1984, [due(:central, 5, queue: 1)]),
          translation(:polish, "Przesiadka w Kutnie", 1978, shelved(:millbrook)),
        ],
      },
      Book {
        title: "Left Luggage",
        year: 1982,
        blurb: "A cloakroom attendant falls for the owner of a suitcase that nobody collects.",
        editions: [
          edition(:paperback, 1986, [shelved(:saltgate)]),
          edition(:audiobook, 2011, [shelved(:central)]),
          translation(:polish, "Przechowalnia", 1982, due(:central, 2)),
        ],
      },
    ],
  },
  Entry {
    author: "Callum Strachan",
    shelf: :fiction,
    subjects: ["The sea", "Families"],
    books: [
      Book {
        title: "The Last Ferry Is at Four",
        year: 2016,
        blurb: "An island of sixty people votes on whether to leave, and it’s a tie.",
        editions: [
          edition(:hardback, 2016, [shelved(:saltgate)]),
          edition(:paperback, 2017, [shelved(:central), due(:millbrook, 9)]),
          edition(:large_print, 2018, [due(:orchard, 12)]),
          translation(:french, "Le Dernier Bac", 2019, due(:central, 7)),
        ],
      },
      Book {
        title: "Weather Permitting",
        year: 2025,
        blurb: "For thirty years she has read the shipping forecast. Tonight she adds a line.",
        editions: [
          edition(:hardback, 2025, [due(:central, 14, queue: 5), due(:saltgate, 2, queue: 6)]),
          edition(:large_print, 2025, [due(:millbrook, 10, queue: 1)]),
        ],
      },
    ],
  },
  Entry {
    author: "Philippa Nwosu",
    shelf: :fiction,
    subjects: ["Humor", "Romance"],
    books: [
      Book {
        title: "Minutes of the Previous Meeting",
        year: 2019,
        blurb: "A love story, as recorded by the secretary of an allotment society.",
        editions: [
          edition(:hardback, 2019, [due(:millbrook, 7)]),
          edition(:paperback, 2020, [shelved(:central, queue: 2), shelved(:orchard)]),
          edition(:audiobook, 2020, [shelved(:saltgate)]),
        ],
      },
      Book {
        title: "Any Other Business",
        year: 2022,
        blurb: "The society has a wedding to plan, and no quorum.",
        editions: [
          edition(:paperback, 2023, [due(:central, 3, queue: 1), due(:millbrook, -2, queue: 1)]),
        ],
      },
    ],
  },
  Entry {
    author: "Anthologies",
    shelf: :fiction,
    omnibuses: [
      Omnibus {
        title: "Three for a Winter Night",
        contents: ["The Upstairs Tenant", "Mrs Ansty’s Bell", "The Vicar Regrets"],
        edition: edition(:hardback, 1979, [shelved(:central)]),
      },
      Omnibus {
        title: "Waiting Rooms: Short Novels",
        contents: ["The Connection at Kutno", "Left Luggage", "Please Hold"],
        edition: edition(:paperback, 2023, [due(:saltgate, 16)]),
      },
    ],
  },
]
