// The pieces that show an orchid, whether it's listed for its pollen or its flower.
import ../../src/kinds { Orchid }
import ./bloom { Bloom }

pub fn full_name(orchid: Orchid) -> Text {
  if orchid.label.is_blank() { orchid.kind } else { "{orchid.kind} ‘{orchid.label}’" }
}

pub view OrchidName(orchid: Orchid) {
  <span class="orchid-name">
    <span class="kind-name">{orchid.kind}</span>
    if not orchid.label.is_blank() { " ‘{orchid.label}’" }
  </span>
}

// The top of a listing's own screen, with its buttons as children.
pub view ListingHeader(orchid: Orchid, subtitle: view(), children: view()) {
  <title>{full_name(orchid)}</title>
  <header class="listing-header">
    <Bloom color={orchid.color}/>
    <hgroup>
      <h1><OrchidName orchid={orchid}/></h1>
      <p class="row">subtitle()</p>
    </hgroup>
    <div class="row">children()</div>
  </header>
}

// A card that links to a listing, with its badges as children.
pub view Tile(orchid: Orchid, when: Str, link: Href, children: view()) {
  <li class="card tile">
    <Bloom color={orchid.color}/>
    <div>
      <a class="covering" href={link}><OrchidName orchid={orchid}/></a>
      <p class="when muted">{when}</p>
      <div class="row badges">children()</div>
    </div>
  </li>
}

pub view MatchCount(count: Int) {
  if count > 0 {
    <span class="badge primary matches">{count.with_noun("match", "matches")}</span>
  }
}

pub view WithdrawButton(is_withdrawn: Bool, on.change: Bool) {
  <button on.click={await on.change(not is_withdrawn)}>
    if is_withdrawn { "Put back on the list" } else { "Take off the list" }
  </button>
}
