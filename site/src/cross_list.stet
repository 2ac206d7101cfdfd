// Lists of a member's crosses.
import ../../src/crosses { ShownCross }
import ./batch_words { to_collect }
import ./cross_screen { CrossName, Parents }
import ./cross_words { has_bad_dates, headline, is_my_move, partner_notice, whose }
import ./share_views { own_first, own_percent }
import ./shell { Shell }

view CrossesScreen() at "/crosses" in Shell {
  live mine = await Server.crosses.mine()

  <title>"Crosses"</title>
  <header>
    <hgroup>
      <h1>"Crosses"</h1>
      <p>"Only you and the other person can see each of these."</p>
    </hgroup>
  </header>
  if @mine.is_empty() {
    <p class="empty">
      "A cross starts when you ask for pollen or offer some, or when someone asks you."
    </p>
  }
  <CrossList title="Your move" crosses={@mine.filter(cross => is_my_move(cross))}/>
  <CrossList
    title="Under way"
    crosses={@mine.filter(cross => not is_my_move(cross) and not cross.is_finished)}
  />
  <CrossList title="Finished" crosses={@mine.filter(cross => cross.is_finished)}/>
}

// Draws nothing if there are no crosses.
pub view CrossList(title: Str, crosses: [ShownCross]) {
  if not crosses.is_empty() {
    <section aria-label={title}>
      <h2>{title}</h2>
      <ul class="crosses">
        for cross in crosses key cross.terms.id { <CrossRow cross={cross}/> }
      </ul>
    </section>
  }
}

view CrossRow(cross: ShownCross) {
  <li class="card cross">
    <Parents cross={cross}/>
    <div class="about">
      <a class="covering" href="/crosses/{cross.terms.id}"><CrossName cross={cross}/></a>
      <p class="muted">"{whose(cross)} · {own_share(cross)}"</p>
    </div>
    if partner_notice(cross) is some(notice) { <span class="badge warning">{notice}</span> }
    if has_bad_dates(cross) and cross.warning is some(warning) {
      <span class="badge warning">{warning}</span>
    }
    <span class="badge" class.primary={is_my_move(cross)}>{headline(cross)}</span>
  </li>
}

fn own_share(cross: ShownCross) -> Text {
  division =
    cross.division else return "{own_percent(cross.side, cross.terms.donor_percent)}% for you"
  (own, _) = own_first(cross.side, division.grower, division.donor)
  (total, left) = ("{own.with_noun("seedling", "seedlings")} for you", to_collect(cross))
  if left == 0 { return total }
  if cross.side is :donor { return "{total}, {left.with_commas()} still to collect" }
  "{total} · {cross.partner} has {left.with_commas()} still to collect"
}
