// The science fiction and fantasy shelves.
import ./entries { Book, Entry, Omnibus, due, edition, shelved, translation }

pub const stock: List<Entry> = [
  Entry {
    author: "Tunde Akinola",
    shelf: :speculative,
    series: "The Slow Ships",
    subjects: ["Science fiction", "Families"],
    books: [
      Book {
        title: "A Long Way to Morning",
        year: 2006,
        blurb: "The ninth generation aboard the Patience learns that the eighth turned the ship around.",
        editions: [
          edition(:hardback, 2006, [due(:central, 20)]),
          edition(:paperback, 2007, [shelved(:saltgate), due(:millbrook, 2)]),
          edition(:audiobook, 2012, [due(:central, 9, queue: 1)]),
          translation(:polish, "Daleko do świtu", 2010, shelved(:millbrook)),
        ],
      },
      Book {
        title: "The Orchard Deck",
        year: 2008,
        blurb: "One apple tree is left, and two decks have a claim to it.",
        editions: [edition(:paperback, 2009, [due(:central, 16, queue: 1), due(:millbrook, 6)])],
      },
      Book {
        title: "Turnover",
        year: 2011,
        blurb: "Halfway there, the engines must fire again. Nobody alive has heard them.",
        editions: [
          edition(:paperback, 2012, [due(:central, 10, queue: 2)]),
          edition(:large_print, 2013, [due(:orchard, 3)]),
        ],
      },
      Book {
        title: "Landfall, Eventually",
        year: 2024,
        blurb: "They have arrived, and most of them would rather not get out.",
        editions: [
          edition(:hardback, 2024, [
            due(:central, 8, queue: 4),
            due(:saltgate, 15, queue: 3),
            due(:millbrook, 3, queue: 4),
          ]),
          edition(:audiobook, 2024, [due(:central, 6)]),
        ],
      },
    ],
    omnibuses: [
      Omnibus {
        title: "The Slow Ships: Outbound",
        contents: ["A Long Way to Morning", "The Orchard Deck"],
        edition: edition(:hardback, 2014, [shelved(:millbrook)]),
      },
      Omnibus {
        title: "The Slow Ships: Midway",
        contents: ["The Orchard Deck", "Turnover"],
        edition: edition(:paperback, 2016, [shelved(:millbrook)]),
      },
    ],
  },
  Entry {
    author: "Maren Lindqvist",
    shelf: :speculative,
    series: "The Cartographer’s Guild",
    subjects: ["Fantasy", "Maps"],
    books: [
      Book {
        title: "Here Be Nothing",
        year: 2013,
        blurb: "An apprentice leaves a village off the map by mistake. By morning it’s gone.",
        editions: [
          edition(:hardback, 2013, [due(:central, 1)]),
          edition(:paperback, 2014, [due(:saltgate, 9, queue: 1), shelved(:orchard)]),
          translation(:spanish, "Aquí no hay nada", 2016, shelved(:saltgate)),
        ],
      },
      Book {
        title: "The Folded Coast",
        year: 2015,
        blurb: "Two ports a thousand miles apart share a crease, and the smugglers have noticed.",
        editions: [
          edition(:paperback, 2016, [shelved(:central), due(:millbrook, 12)]),
          edition(:audiobook, 2017, [shelved(:saltgate)]),
        ],
      },
      Book {
        title: "True North, False North",
        year: 2019,
        blurb: "The guild splits over which way is up, and the rivers take sides.",
        editions: [
          edition(:hardback, 2019, [due(:central, 18, queue: 1)]),
          edition(:paperback, 2020, [due(:saltgate, 4, queue: 2)]),
        ],
      },
    ],
    omnibuses: [
      Omnibus {
        title: "The Complete Atlas",
        contents: ["Here Be Nothing", "The Folded Coast", "True North, False North"],
        edition: edition(:hardback, 2022, [due(:central, 11)]),
      },
    ],
  },
  Entry {
    author: "Edith Crake",
    shelf: :speculative,
    subjects: ["Ghosts", "Novellas"],
    books: [
      Book {
        title: "The Upstairs Tenant",
        year: 1931,
        blurb: "The rent arrives every Friday. The house has only one floor.",
        editions: [
          edition(:hardback, 1931, [due(:central, 13, queue: 2)]),
          translation(:french, "Le Locataire du dessus", 1958, shelved(:saltgate)),
        ],
      },
      Book {
        title: "Mrs Ansty’s Bell",
        year: 1934,
        blurb: "A retired housemaid goes on being rung for.",
        editions: [],
      },
    ],
  },
  Entry {
    author: "Joon-ho Baek",
    shelf: :speculative,
    subjects: ["Science fiction", "Novellas", "Humor"],
    books: [
      Book {
        title: "Please Hold",
        year: 2021,
        blurb: "Humanity makes first contact, and is told that its call is important.",
        editions: [
          edition(:paperback, 2021, [due(:central, 0), due(:saltgate, 14, queue: 1)]),
          edition(:audiobook, 2022, [shelved(:orchard)]),
        ],
      },
    ],
  },
]
