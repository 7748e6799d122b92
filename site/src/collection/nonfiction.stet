// The nonfiction shelves.
import ./entries { Book, Entry, Omnibus, due, edition, shelved, translation }

pub const stock: List<Entry> = [
  Entry {
    author: "Ruth Ellery",
    shelf: :nonfiction,
    subjects: ["Nature", "Memoir", "Animals"],
    books: [
      Book {
        title: "A Year of Mud",
        year: 1972,
        blurb: "Twelve months on an estuary, by someone who meant to stay a weekend.",
        editions: [
          edition(:hardback, 1972, [due(:saltgate, 11)]),
          edition(:paperback, 2004, [due(:central, 3, queue: 1)]),
          edition(:large_print, 2006, [shelved(:millbrook)]),
        ],
      },
      Book {
        title: "The Heron’s Hours",
        year: 1976,
        blurb: "What one bird does all day, and what it does to the person watching.",
        editions: [
          edition(:paperback, 2004, [due(:millbrook, 20)]),
          edition(:audiobook, 2018, [shelved(:orchard)]),
        ],
      },
    ],
    omnibuses: [
      Omnibus {
        title: "The Estuary Notebooks",
        contents: ["A Year of Mud", "The Heron’s Hours"],
        edition: edition(:hardback, 2012, [shelved(:saltgate)]),
      },
    ],
  },
  Entry {
    author: "Gideon Voss",
    shelf: :nonfiction,
    subjects: ["History", "Maps", "The sea"],
    books: [
      Book {
        title: "Islands That Weren’t",
        year: 2010,
        blurb: "Twenty places that were charted, claimed and fought over without existing.",
        editions: [
          edition(:hardback, 2010, [shelved(:central)]),
          edition(:paperback, 2012, [due(:saltgate, 5)]),
          translation(:polish, "Wyspy, których nie było", 2014, shelved(:central)),
        ],
      },
      Book {
        title: "The Same Time Everywhere",
        year: 2020,
        blurb: "How the world agreed on what o’clock it was, and the ports that held out.",
        editions: [
          edition(:hardback, 2020, [due(:central, 12, queue: 1)]),
          edition(:audiobook, 2021, [due(:saltgate, 2)]),
        ],
      },
    ],
  },
  Entry {
    author: "Mei-Lin Carrow",
    shelf: :nonfiction,
    subjects: ["Cooking", "Gardens"],
    books: [
      Book {
        title: "Too Many Zucchini",
        year: 2015,
        blurb: "Ninety recipes for August, and a list of neighbors who haven’t been asked yet.",
        editions: [edition(:hardback, 2015, [shelved(:millbrook), due(:orchard, 9)])],
      },
      Book {
        title: "Soup, Mostly",
        year: 2023,
        blurb: "A winter’s suppers from one pot and whatever the frost has left.",
        editions: [
          edition(:hardback, 2023, [due(:central, 6, queue: 2), due(:millbrook, 13, queue: 2)]),
          edition(:large_print, 2024, [due(:saltgate, 13)]),
        ],
      },
    ],
  },
]
