// A grower's own plants.
import icons { Icon }
import locale
import time { Date }
import ../../share/calendar
import ../../src/crosses
import ../../src/plants { ListedPlant }
import ../../src/society
import ../../src/suggestions
import ./cross_list { CrossList }
import ./orchid { ListingHeader, MatchCount, Tile, WithdrawButton }
import ./shell { Shell }
import ./suggestion_lists { SuggestedDonors }

pub fn is_looking(listed: ListedPlant) -> Bool { listed.status is :in_bud | :in_flower }

pub fn flowering(listed: ListedPlant) -> Text {
  calendar.written_span(listed.details.opens, listed.details.closes)
}

view MyPlantsScreen() at "/plants" in Shell {
  live mine = await Server.plants.mine()
  live today = await Server.society.today()
  live looking = @mine.filter(listed => is_looking(listed))
  live past = @mine.filter(listed => not is_looking(listed))

  <title>"My plants"</title>
  <header>
    <hgroup>
      <h1>"My plants"</h1>
      <p>"Post a plant in bud to see whose pollen will last until it opens."</p>
    </hgroup>
    <a class="button primary" href="/plants/new"><Icon name={icons.plus}/>"Post a plant"</a>
  </header>
  if @mine.is_empty() { <p class="empty">"You haven't posted any plants yet."</p> }
  if not @looking.is_empty() { <PlantTiles plants={@looking} today={@today}/> }
  if not @past.is_empty() {
    <section><h2>"No longer looking"</h2><PlantTiles plants={@past} today={@today}/></section>
  }
}

pub view PlantTiles(plants: [ListedPlant], today: Date) {
  live counts = Server.suggestions.counts()

  <ul class="tiles">
    for listed in plants {
      <Tile orchid={listed.orchid} when={flowering(listed)} link="/plants/{listed.id}">
        <PlantBadge listed={listed} today={today}/>
        <MatchCount count={@counts?.get(listed.id) else 0}/>
      </Tile>
    }
  </ul>
}

pub view PlantBadge(listed: ListedPlant, today: Date) {
  match listed.status {
    :in_bud => <span class="badge">"Opens {calendar.how_soon(listed.details.opens, today)}"</span>
    :in_flower => <span class="badge success">"In flower"</span>
    :over => <span class="badge">"Finished flowering"</span>
    :withdrawn => <span class="badge">"Off the list"</span>
  }
}

view PlantScreen(id: Text) at "/plants/{id}" in Shell {
  live listed = await Server.plants.one(id)
  live my_crosses = await Server.crosses.mine()
  live found = await Server.suggestions.for_plant(id)
  live today = await Server.society.today()

  <ListingHeader orchid={@listed.orchid}>
    view subtitle() {
      "Your plant" <PlantBadge listed={@listed} today={@today}/>
    }
    <WithdrawButton
      is_withdrawn={@listed.status is :withdrawn}
      on.change={await Server.plants.set_withdrawn(id, value)}
    />
    <a class="button" href="/plants/{id}/edit">"Edit"</a>
  </ListingHeader>
  <dl class="card facts">
    <div><dt>"In flower"</dt><dd>{flowering(@listed)}</dd></div>
    <div><dt>"To cross with"</dt><dd>{locale.list(@listed.wanted, :disjunction)}</dd></div>
    if not @listed.details.notes.is_blank() {
      <div class="notes"><dt>"Notes"</dt><dd>{@listed.details.notes}</dd></div>
    }
  </dl>
  <CrossList title="Its crosses" crosses={@my_crosses.filter(cross => cross.plant_id == id)}/>
  if is_looking(@listed) { <SuggestedDonors found={@found} today={@today}/> }
}
