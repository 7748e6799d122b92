// Finding works by author, subject, series or title.
import text_search
import unicode
import ./catalog { Work }
import ./listings { Listing, is_in_order_of_wait }

const max_suggestions = 8

pub table Scope | label: Str {
  anything      | "Anything"
  author        | "Author"
  subject       | "Subject"
  series        | "Series"
  title         | "Title"
}

pub data Suggestion { scope: Scope, name: Text }

// Case, accents and punctuation don't matter, so "oyelaran" finds "Oyèláràn".
fn words_of(text: Str) -> List<Text> {
  claim if text.is_blank() { result.is_empty() }

  if text.is_blank() { return [] }
  var plain = ""
  for char in text_search.fold(text).chars {
    match char {
      // Some keyboards make it easier to type an accent than an apostrophe.
      '\'' | '`' | '´' => continue
      _ if unicode.is_letter(char) or unicode.is_digit(char) => plain.push_char(char)
      else => plain.add(" ")
    }
  }

  plain.words().list().map(word => "{word}")
}

// A typed word has to begin a word of the text, so that "art" doesn't find "Stewart".
fn has_words(text: Str, typed: [Text]) -> Bool {
  words = words_of(text)
  typed.all(start => words.any(word => word.starts_with(start)))
}

fn names_in(work: Work, scope: Scope) -> List<Text> {
  series: List<Text> = if work.series is some(place) { [place.name] } else { [] }
  match scope {
    :author => [work.author]
    :subject => work.subjects
    :series => series
    :title => [work.title]
    :anything => series + work.subjects + [work.author, work.title]
  }
}

// A work also answers to the titles of its translations, and of the volumes that collect it.
fn is_match(listing: Listing, typed: [Text], scope: Scope) -> Bool {
  if typed.is_empty() { return true }
  var names = names_in(listing.work, scope)
  if scope is :anything | :title { names += listing.volumes.map(volume => volume.edition.title) }
  has_words(names.join(" "), typed)
}

pub fn find(listings: [Listing], query: Str, scope: Scope) -> List<Listing> {
  // A search only leaves listings out, so it can't show a work twice or change how it's marked.
  claim every listing in result { result.count_of(listing) <= listings.count_of(listing) }

  // The rest stay in their order, so what the catalog draws is still sorted by wait.
  claim result == listings.filter(listing => result.has(listing))
  claim if is_in_order_of_wait(listings) { is_in_order_of_wait(result) }

  // No match is left out, and a blank search leaves nothing out.
  claim every listing in listings {
    result.has(listing) == is_match(listing, words_of(query), scope)
  }

  claim if query.is_blank() { result == listings }

  typed = words_of(query)
  listings.filter(listing => is_match(listing, typed, scope))
}

pub fn suggest(works: [Work], query: Str, within: Scope) -> List<Suggestion> {
  typed = words_of(query)
  if typed.is_empty() { return [] }

  var found = Set<Suggestion>()
  for scope in [Scope.author, :series, :subject, :title] {
    if within != :anything and within != scope { continue }
    for name in works.flat_map(work => names_in(work, scope)) {
      if has_words(name, typed) { found.add(Suggestion { scope, name }) }
    }
  }

  found.keys().first_items(max_suggestions).list()
}
