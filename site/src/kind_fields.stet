// The two fields in which kinds are chosen, and the search that they share.
import editing { Draft }
import unicode
import widgets/combobox { Option }
import ../../src/kinds { ListedKind }

const not_listed = "That isn't on the list."

// A listing's own kind. The form is sent the id of the kind whose whole name is in the field,
// whether that was picked or typed, and is stopped by any other words.
pub view KindField(kinds: [ListedKind]) {
  var typed = ""
  live matches = kind_options(kinds, @typed)
  live chosen_id = @matches.first_where(it => search_key(it.label) == search_key(@typed))?.value
  live problem = if @matches.is_empty() { not_listed } else { "Choose a kind from the list." }

  <div>
    <label>
      "Kind"
      // In a SearchableSelect, Enter would send the form once a whole name is typed.
      <combobox.Combobox
        name="kind_id"
        text={@typed}
        options={@matches}
        mode={:auto_highlight}
        placeholder="Type to search"
        no_options={not_listed}
        required
        form-value={@chosen_id else ""}
        form-problem={if @chosen_id is none and not @typed.is_empty() { @problem }}
        on.input={@typed = value}
        on.pick={@typed = value.label}
      >
        view row(option) { {option.label} }
      </combobox.Combobox>
    </label>
    <small class="hint">
      "This can't be changed later. If yours is missing, ask the secretary."
    </small>
  </div>
}

// The kinds that a plant is to be crossed with. Each has to be picked, and the form is stopped
// while other words are in the field.
pub view WantedField(edit wanted: Draft<List<Text>>, kinds: [ListedKind]) {
  live chosen = (@wanted.value() else []).map(id => Option {
    value: id,
    label: kinds.first_where(kind => kind.id == id)?.name else "",
  })

  var typed = ""
  live matches = kind_options(kinds, @typed)
  live problem = if @matches.is_empty() {
    not_listed
  } else {
    "Pick that kind from the list, or clear what you've typed."
  }

  <div>
    <label for="wanted">"Kinds to cross it with"</label>
    <combobox.MultiSelect
      id="wanted"
      chosen={@chosen}
      options={@matches}
      placeholder="Type to search"
      no_options={if @matches.is_empty() { not_listed } else { "You've already chosen that." }}
      form-part={edit @wanted}
      form-problem={if not @typed.is_blank() { @problem }}
      on.search={@typed = value}
      on.change={@wanted.set(value.map(option => option.value))}
    />
  </div>
}

// Gives the current kinds whose names contain what was typed. A whole name comes first, since
// that's the one that Enter picks.
fn kind_options(kinds: [ListedKind], typed: Str) -> List<Option> {
  sought = search_key(typed)
  kinds
    .filter(kind => not kind.is_retired and search_key(kind.name).contains(sought))
    .sorted_by(kind => search_key(kind.name) != sought)
    .map(kind => Option { value: kind.id, label: kind.name })
}

fn search_key(text: Str) -> Text { unicode.fold_simple(unicode.trim(text)) }
