// A donor's own pollen.
import icons { Icon }
import time { Date }
import ../../share/calendar
import ../../src/crosses
import ../../src/listings { Storage }
import ../../src/pollen { ListedPollen }
import ../../src/society
import ../../src/suggestions
import ./cross_list { CrossList }
import ./orchid { ListingHeader, MatchCount, Tile, WithdrawButton }
import ./shell { Shell }
import ./suggestion_lists { SuggestedPlants }

pub table storage_name(storage: Storage) -> Str {
  :fridge  => "Fridge"
  :freezer => "Freezer"
  :room    => "Room temperature"
}

view MyPollenScreen() at "/pollen" in Shell {
  live mine = await Server.pollen.mine()
  live available = @mine.filter(listed => listed.status is :available)
  live past = @mine.filter(listed => listed.status is not :available)

  <title>"My pollen"</title>
  <header>
    <hgroup>
      <h1>"My pollen"</h1>
      <p>"It's suggested to growers whose flowers open by its use-by date."</p>
    </hgroup>
    <a class="button primary" href="/pollen/new"><Icon name={icons.plus}/>"List pollen"</a>
  </header>
  if @mine.is_empty() { <p class="empty">"You haven't listed any pollen yet."</p> }
  if not @available.is_empty() { <PollenTiles pollen={@available}/> }
  if not @past.is_empty() {
    <section><h2>"No longer suggested"</h2><PollenTiles pollen={@past}/></section>
  }
}

pub view PollenTiles(pollen: [ListedPollen]) {
  live counts = Server.suggestions.counts()

  <ul class="tiles">
    for listed in pollen {
      <Tile
        orchid={listed.orchid}
        when="Use by {calendar.written(listed.details.use_by)}"
        link="/pollen/{listed.id}"
      >
        <PollenBadge listed={listed}/>
        <MatchCount count={@counts?.get(listed.id) else 0}/>
      </Tile>
    }
  </ul>
}

pub view PollenBadge(listed: ListedPollen) {
  match listed.status {
    :available => <span class="badge">
      "{listed.portions_left.with_noun("portion", "portions")} left"
    </span>
    :all_promised => <span class="badge success">"All promised"</span>
    :expired => <span class="badge warning">"Expired"</span>
    :withdrawn => <span class="badge">"Off the list"</span>
  }
}

view PollenScreen(id: Text) at "/pollen/{id}" in Shell {
  live listed = await Server.pollen.one(id)
  live my_crosses = await Server.crosses.mine()
  live found = await Server.suggestions.for_pollen(id)
  live today = await Server.society.today()

  <ListingHeader orchid={@listed.orchid}>
    view subtitle() { "Your pollen" <PollenBadge listed={@listed}/> }
    <WithdrawButton
      is_withdrawn={@listed.status is :withdrawn}
      on.change={await Server.pollen.set_withdrawn(id, value)}
    />
    <a class="button" href="/pollen/{id}/edit">"Edit"</a>
  </ListingHeader>
  <PollenFacts listed={@listed} today={@today}/>
  <CrossList title="Its crosses" crosses={@my_crosses.filter(cross => cross.pollen_id == id)}/>
  if @listed.status is :available { <SuggestedPlants found={@found} today={@today}/> }
}

view PollenFacts(listed: ListedPollen, today: Date) {
  live details = listed.details

  <dl class="card facts">
    <div><dt>"Portions left"</dt><dd>"{listed.portions_left} of {@details.portions}"</dd></div>
    <div>
      <dt>"Use by"</dt>
      <dd>
        {calendar.written(@details.use_by)}
        if @details.use_by >= today { ", {calendar.how_soon(@details.use_by, today)}" }
      </dd>
    </div>
    <div><dt>"Kept in"</dt><dd>{storage_name(@details.storage)}</dd></div>
    if not @details.area.is_blank() { <div><dt>"Collect from"</dt><dd>{@details.area}</dd></div> }
    if not @details.notes.is_blank() {
      <div class="notes"><dt>"Notes"</dt><dd>{@details.notes}</dd></div>
    }
  </dl>
}
