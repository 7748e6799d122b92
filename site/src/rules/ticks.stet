// The formats, languages and branches that a reader has ticked as acceptable.
import ./catalog { Branch, Format, Language, Volume }
import ./lists { set_member }

// An empty list accepts nothing, just as its row of empty boxes suggests.
pub data Ticks {
  formats: List<Format> = [:hardback, :paperback],
  languages: List<Language> = [:english],
  branches: List<Branch> = [:central, :saltgate, :millbrook],
}

pub type Tick = format(Format) | language(Language) | branch(Branch)

pub fn Ticks.everything() -> Ticks {
  claim every tick: Tick { result.has(tick) }

  Ticks { formats: Format.all.list(), languages: Language.all.list(), branches: Branch.all.list() }
}

pub fn Ticks.accepts(self, volume: Volume) -> Bool {
  @formats.has(volume.edition.format)
    and @languages.has(volume.edition.language)
    and @branches.has(volume.branch)
}

pub fn Ticks.has(self, tick: Tick) -> Bool {
  match tick {
    :format(format) => @formats.has(format)
    :language(language) => @languages.has(language)
    :branch(branch) => @branches.has(branch)
  }
}

pub fn Ticks.set(edit self, tick: Tick, is_on: Bool) {
  claim @has(tick) == is_on
  claim every other: Tick { other == tick or @has(other) == old @has(other) }

  match tick {
    :format(format) => set_member(edit @formats, format, is_on)
    :language(language) => set_member(edit @languages, language, is_on)
    :branch(branch) => set_member(edit @branches, branch, is_on)
  }
}

pub fn Ticks.set_all(edit self, changed: [Tick], is_on: Bool) {
  claim every tick: Tick {
    @has(tick) == if changed.has(tick) { is_on } else { old @has(tick) }
  }

  for tick in changed { @set(tick, is_on) }
}

// Returns the boxes that would have to be ticked for the volume to be acceptable.
pub fn Ticks.missing_for(self, volume: Volume) -> List<Tick> {
  claim every tick: Tick {
    result.has(tick)
      == (not @has(tick) and match tick {
        :format(format) => format == volume.edition.format
        :language(language) => language == volume.edition.language
        :branch(branch) => branch == volume.branch
      })
  }

  needed = [
    Tick.format(volume.edition.format),
    :language(volume.edition.language),
    :branch(volume.branch),
  ]
  needed.filter(tick => not @has(tick))
}

pub fn Tick.label(self) -> Str {
  match self {
    :format(format) => format.label
    :language(language) => language.label
    :branch(branch) => branch.label
  }
}
