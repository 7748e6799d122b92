import unicode
import ./catalog { SeriesPlace }
import ./samples { volume, work }

fn sample_works() -> List<Work> {
  [
    Work { ..work("a"), title: "The Keeper’s Art", author: "Zoë Marsh", subjects: ["Islands"] },
    Work {
      ..work("b"),
      title: "Marsh Light",
      author: "Ian Stewart",
      subjects: ["Islands", "Ghosts"],
    },
    Work {
      ..work("c"),
      title: "Reeds",
      author: "Ian Stewart",
      series: SeriesPlace { name: "Marsh Tales", number: 1 },
    },
  ]
}

fn found(query: Str, scope: Scope) -> Text {
  listings = sample_works().map(each => {
    Listing {
      work: each,
      volumes: if each.id == "c" { [volume("1", "Juncos")] } else { [] },
      best: none,
    }
  })

  find(listings, query, scope).map(listing => listing.work.id).join("")
}

test "a scope limits where the words are looked for" {
  expect found("marsh", :anything) == "abc"
  expect found("marsh", :author) == "a"
  expect found("marsh", :title) == "b"
  expect found("marsh", :series) == "c"
  expect found("marsh", :subject) == ""
  expect found("islands", :subject) == "ab"
}

test "every word has to begin a word, in any order" {
  expect found("stewart, ian", :author) == "bc"
  expect found("isl stew", :anything) == "b"
  expect found("art", :anything) == "a"
}

test "case, accents and apostrophes don't matter, and a blank search finds everything" {
  expect found("ZOE keeper's", :anything) == "a"
  expect found("“keeper’s art”", :title) == "a"
  expect found("  ", :series) == "abc"
}

test "a space that can't be seen is a space like any other" {
  space = each("\u{200b}", "\u{feff}", "\u{2060}", "\u{2028}", "\u{85}", "\u{a0}")
  expect found(space, :anything) == "abc"
  expect found("{space}ian{space}stewart{space}", :author) == "bc"
}

test "each mark of punctuation parts two words, and by itself finds everything" {
  mark = each(",", ".", ":", ";", "!", "?", "-", "–", "&", "\"")
  expect found("light{mark}marsh", :title) == "b" and found(mark, :title) == "abc"
}

test "every mark and symbol in Unicode parts two words, unless it's typed for an apostrophe" {
  for code in 0..0x2_0000 {
    mark = Char.of(u32(code)) else continue
    if not unicode.is_punctuation_or_symbol(mark) { continue }
    is_apostrophe = text_search.fold("{mark}") is "'" | "`" | "´"
    expect words_of("{mark}a{mark}b{mark}").join(" ") == if is_apostrophe { "ab" } else { "a b" }
  }
}

test "a number or a word in another script isn't taken for punctuation" {
  expect found(each("1984", "море", "海"), :anything) == ""
}

test "a work is found by the title of one of its editions" {
  expect found("juncos", :title) == "c" and found("juncos", :author) == ""
  expect found("juncos", :anything) == "c"
}

test "each name is suggested once, with its kind" {
  works = sample_works()
  expect suggest(works, "ste", :anything) == [Suggestion { scope: :author, name: "Ian Stewart" }]
  expect suggest(works, "marsh", :anything).map(it => it.name)
    == ["Zoë Marsh", "Marsh Tales", "Marsh Light"]
  expect suggest(works, "marsh", :series).map(it => it.name) == ["Marsh Tales"]
  expect suggest(works, " ", :anything).is_empty()
}
