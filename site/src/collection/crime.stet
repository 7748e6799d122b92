// The crime shelves.
import ./entries { Book, Entry, Omnibus, due, edition, shelved, translation }

pub const stock: List<Entry> = [
  Entry {
    author: "Odile Marchand",
    shelf: :crime,
    series: "The Tide Office",
    subjects: ["Mystery", "The sea"],
    books: [
      Book {
        title: "The Salt Ledger",
        year: 1998,
        blurb: "A harbor auditor finds a ship that has paid its dues for nine years after sinking.",
        editions: [
          edition(:hardback, 1998, [due(:central, 12, queue: 2)]),
          edition(:paperback, 2001, [due(:saltgate, 4, queue: 1), due(:millbrook, 17)]),
          edition(:large_print, 2003, [shelved(:orchard)]),
          translation(:french, "Le Registre du sel", 2002, shelved(:central)),
        ],
      },
      Book {
        title: "Low Water",
        year: 2000,
        blurb: "The lowest tide in a century uncovers a car, and Agnes Pell knows who reported it stolen.",
        editions: [
          edition(:hardback, 2000, [due(:central, 9, queue: 1)]),
          edition(:paperback, 2002, [due(:saltgate, 15)]),
          edition(:audiobook, 2015, [shelved(:central)]),
        ],
      },
      Book {
        title: "The Pilot’s Widow",
        year: 2003,
        blurb: "Three women claim one pension. Each has the same wedding photograph.",
        editions: [
          edition(:paperback, 2004, [due(:central, 2, queue: 1), shelved(:millbrook)]),
          edition(:large_print, 2005, [due(:saltgate, 6)]),
        ],
      },
      Book {
        title: "A Bonded Death",
        year: 2009,
        blurb: "The warehouse was sealed by customs in March. The man inside died in June.",
        editions: [
          edition(:hardback, 2009, [due(:central, 5), due(:saltgate, 11, queue: 2)]),
          edition(:large_print, 2010, [shelved(:millbrook)]),
        ],
      },
    ],
    omnibuses: [
      Omnibus {
        title: "The Tide Office Omnibus",
        contents: ["The Salt Ledger", "Low Water", "The Pilot’s Widow"],
        edition: edition(:paperback, 2008, [shelved(:central), due(:orchard, 8)]),
      },
    ],
  },
  Entry {
    author: "Devika Rao",
    shelf: :crime,
    series: "Inspector Kamath",
    subjects: ["Mystery", "Railways"],
    books: [
      Book {
        title: "The Night Mail to Hubli",
        year: 2011,
        blurb: "Forty passengers board the sleeper, and forty-one get off.",
        editions: [
          edition(:paperback, 2012, [due(:central, 3), due(:saltgate, 19, queue: 1)]),
          edition(:audiobook, 2014, [shelved(:millbrook)]),
          translation(:spanish, "El correo nocturno", 2015, due(:central, 10)),
        ],
      },
      Book {
        title: "Unreserved",
        year: 2014,
        blurb: "A ticket inspector who never forgets a face meets one that he last saw at a funeral.",
        editions: [
          edition(:hardback, 2014, [shelved(:central, queue: 1)]),
          edition(:paperback, 2015, [due(:millbrook, 13)]),
        ],
      },
      Book {
        title: "Monsoon Timetable",
        year: 2018,
        blurb: "Every alibi depends on a train that, for once, ran on time.",
        editions: [
          edition(:hardback, 2018, [shelved(:saltgate)]),
          edition(:paperback, 2019, [due(:central, 7)]),
          edition(:large_print, 2019, [shelved(:orchard)]),
        ],
      },
    ],
    omnibuses: [
      Omnibus {
        title: "Kamath: The First Two Cases",
        contents: ["The Night Mail to Hubli", "Unreserved"],
        edition: edition(:hardback, 2017, [shelved(:orchard)]),
      },
    ],
  },
  Entry {
    author: "Hugh Pettifer",
    shelf: :crime,
    subjects: ["Mystery", "Humor", "Gardens"],
    books: [
      Book {
        title: "Death Among the Marrows",
        year: 1957,
        blurb: "The village show has a body in the produce tent, and the judging must go on.",
        editions: [
          edition(:hardback, 1957, [due(:central, -6)]),
          edition(:paperback, 1989, [due(:millbrook, 14)]),
          edition(:large_print, 1994, [shelved(:saltgate), shelved(:orchard)]),
        ],
      },
      Book {
        title: "The Vicar Regrets",
        year: 1961,
        blurb: "Twelve parishioners receive a polite apology for a murder that hasn’t happened yet.",
        editions: [
          edition(:paperback, 1990, [shelved(:saltgate)]),
          edition(:audiobook, 2008, [due(:central, 1)]),
        ],
      },
    ],
  },
]
