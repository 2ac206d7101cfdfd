// The pieces that show an orchid, whether it's listed for its pollen or its flower.
import unicode
import widgets/combobox { Option }
import ../../src/kinds { Kind, Orchid }
import ./bloom { Bloom }

pub fn full_name(orchid: Orchid) -> Text {
  if orchid.label.is_blank() { orchid.kind } else { "{orchid.kind} ‘{orchid.label}’" }
}

pub view OrchidName(orchid: Orchid) {
  <span class="orchid-name">
    <span class="kind-name">{orchid.kind}</span>
    if not orchid.label.is_blank() { " ‘{orchid.label}’" }
  </span>
}

// The top of a listing's own screen, with its buttons as children.
pub view ListingHeader(orchid: Orchid, subtitle: view(), children: view()) {
  <title>{full_name(orchid)}</title>
  <header class="listing-header">
    <Bloom color={orchid.color}/>
    <hgroup>
      <h1><OrchidName orchid={orchid}/></h1>
      <p class="row">subtitle()</p>
    </hgroup>
    <div class="row">children()</div>
  </header>
}

// A card that links to a listing, with its badges as children.
pub view Tile(orchid: Orchid, when: Str, link: Href, children: view()) {
  <li class="card tile">
    <Bloom color={orchid.color}/>
    <div>
      <a class="covering" href={link}><OrchidName orchid={orchid}/></a>
      <p class="when muted">{when}</p>
      <div class="row badges">children()</div>
    </div>
  </li>
}

pub view MatchCount(count: Int) {
  if count > 0 {
    <span class="badge primary matches">{count.with_noun("match", "matches")}</span>
  }
}

pub view WithdrawButton(is_withdrawn: Bool, on.change: Bool) {
  <button on.click={await on.change(not is_withdrawn)}>
    if is_withdrawn { "Put back on the list" } else { "Take off the list" }
  </button>
}

// Gives the current kinds whose names contain what was typed. A whole name comes first, since
// that's the one that Enter picks.
pub fn kind_options(kinds: [Kind], typed: Str) -> List<Option> {
  sought = search_key(typed)
  kinds
    .filter(kind => not kind.is_retired and search_key(kind.name).contains(sought))
    .sorted_by(kind => search_key(kind.name) != sought)
    .map(kind => Option { value: kind.id, label: kind.name })
}

fn search_key(text: Str) -> Text { unicode.fold_simple(unicode.trim(text)) }

pub const not_listed = "That isn't on the list."

// A SearchableSelect highlights nothing once a whole name is typed, so Enter would send the form.
pub view KindField(kinds: [Kind]) {
  var typed = ""
  live matches = kind_options(kinds, @typed)
  live chosen_id = @matches.first_where(it => search_key(it.label) == search_key(@typed))?.value
  live problem = if @matches.is_empty() { not_listed } else { "Choose a kind from the list." }

  <div>
    <label>
      "Kind"
      <combobox.Combobox
        name="kind_id"
        text={@typed}
        options={@matches}
        mode={:auto_highlight}
        placeholder="Type to search"
        no_options={not_listed}
        required
        form-value={@chosen_id else ""}
        form-problem={if @chosen_id is none and not @typed.is_empty() { @problem }}
        on.input={@typed = value}
        on.pick={@typed = value.label}
      >
        view row(option) { {option.label} }
      </combobox.Combobox>
    </label>
    <small class="hint">
      "This can't be changed later. If yours is missing, ask the secretary."
    </small>
  </div>
}
