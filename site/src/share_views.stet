// Showing shares, and choosing them. The member's own share always comes first.
import icons { Icon }
import widgets/dialog
import ../../share/shares { Division, Percent }
import ../../src/stages { Side }

// Turns the donor's share into this side's own. It also turns that back.
pub fn own_percent(side: Side, donor_percent: Percent) -> Percent {
  if side is :donor { donor_percent } else { 100 - donor_percent }
}

// Returns this side's seedlings, and then the other's.
pub fn own_first(side: Side, growers: Int, donors: Int) -> (Int, Int) {
  if side is :donor { (donors, growers) } else { (growers, donors) }
}

view ShareFigures(side: Side, partner: Str, donor_percent: Percent) {
  live own = own_percent(side, donor_percent)

  <div class="shares">
    <p class="share"><b>"{@own}%"</b>" for you"</p>
    <p class="share"><b>"{100 - @own}%"</b>" for {partner}"</p>
  </div>
}

pub view ShareBar(side: Side, partner: Str, donor_percent: Percent) {
  <ShareFigures side={side} partner={partner} donor_percent={donor_percent}/>
  <div class="bar" aria-hidden="true">
    <div style.width="{own_percent(side, donor_percent)}%"></div>
  </div>
}

// An odd number, so that the example shows where an odd seedling goes.
const example_count = 25

pub view Example(side: Side, partner: Str, donor_percent: Percent) {
  live division = shares.divide(example_count, donor_percent)
  live counts = own_first(side, @division.grower, @division.donor)

  <p class="example muted">
    "Of {example_count} seedlings, you'd get {@counts.0} and {partner} {@counts.1}. "
    "Any odd one goes to {if side is :grower { "you" } else { partner }}, for growing the mother plant."
  </p>
}

const usual_shares: List<Percent> = [30, 40, 50, 60, 70]

// `on.offer` is given the donor's share.
pub view OfferDialog(
  title: Str,
  side: Side,
  partner: Str,
  donor_percent: Percent,
  on.offer: Percent,
  on.close,
) {
  var own: Percent = own_percent(side, donor_percent)
  live offered = own_percent(side, @own)

  <dialog.Dialog aria-label={title} on.close={on.close()}>
    <form on.submit={await on.offer(@offered)}>
      <h2>{title}</h2>
      <p>"How would you like to share the seedlings?"</p>
      <ShareFigures side={side} partner={partner} donor_percent={@offered}/>
      <input type="range" aria-label="Your share" min="0" max="100" value={edit @own}/>
      <div class="segmented" role="group" aria-label="Usual shares">
        for usual in usual_shares {
          <button type="button" aria-pressed={@own == usual} on.click={@own = usual}>
            "{usual}/{100 - usual}"
          </button>
        }
      </div>
      <Example side={side} partner={partner} donor_percent={@offered}/>
      <footer>
        <button type="button" on.click={on.close()}>"Cancel"</button>
        <button class="primary">"Send offer"</button>
      </footer>
    </form>
  </dialog.Dialog>
}

// The most seedlings that are drawn one by one.
const most_drawn = 120

pub view SeedlingShares(side: Side, partner: Str, division: Division) {
  live counts = own_first(side, division.grower, division.donor)
  live is_drawn = division.grower + division.donor <= most_drawn

  <div class="trays">
    <Tray
      count={@counts.0}
      owner="you"
      is_drawn={@is_drawn}
      has_odd_one={division.has_odd_one and side is :grower}
    />
    <Tray
      count={@counts.1}
      owner={partner}
      is_drawn={@is_drawn}
      has_odd_one={division.has_odd_one and side is :donor}
    />
  </div>
}

view Tray(count: Int, owner: Str, is_drawn: Bool, has_odd_one: Bool) {
  <div class="tray">
    <p class="count"><b>{count.with_commas()}</b>" for {owner}"</p>
    if is_drawn {
      <div class="sprouts" aria-hidden="true">
        for i in 1..=count {
          <Icon name={icons.sprout} class.odd-one={has_odd_one and i == count}/>
        }
      </div>
    }
    if has_odd_one { <small>"That includes the odd one."</small> }
  </div>
}
