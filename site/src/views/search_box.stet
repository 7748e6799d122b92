import widgets/combobox
import ../collection/collection { library }
import ../rules/search { Scope, suggest }

pub view SearchBox(edit query: Text, edit scope: Scope) {
  <div class="search" role="search">
    <combobox.Combobox
      aria-label="Search"
      placeholder="Author, subject, series or title"
      no_options=""
      text={@query}
      options={suggest(library.works, @query, @scope)}
      on.input={@query = value}
      on.pick={(@query, @scope) = (value.name, value.scope)}
    >
      view row(suggestion) {
        <span class="suggestion">
          "{suggestion.name} "<small class="muted">{suggestion.scope.label}</small>
        </span>
      }
    </combobox.Combobox>
    <select aria-label="Search by" value={edit @scope}>
      for option in Scope.all { <option value={option.name}>{option.label}</option> }
    </select>
  </div>
}

pub view SearchLink(scope: Scope, name: Str, ...a) {
  <a href="/?query={name}&scope={scope.name}" ...>{name}</a>
}
