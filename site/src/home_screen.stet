// A member's first screen: what's waiting for them, and what they have listed.
import icons { Icon }
import ../../share/direction { contained }
import ../../src/account
import ../../src/crosses
import ../../src/kinds
import ../../src/plants
import ../../src/pollen
import ../../src/society
import ./cross_list { CrossList }
import ./cross_words { is_my_move, is_waiting_for_me }
import ./plant_screens { PlantTiles, is_looking }
import ./pollen_screens { PollenTiles }
import ./shell { Shell }
import ./welcome { HowItWorks }

view HomeScreen() at "/" in Shell {
  live name = await Server.account.my_name()
  live today = await Server.society.today()
  live my_crosses = await Server.crosses.mine()
  live my_plants = await Server.plants.mine()
  live my_pollen = await Server.pollen.mine()
  live waiting = @my_crosses.filter(cross => is_waiting_for_me(cross))
  live looking = @my_plants.filter(listed => is_looking(listed))
  live available = @my_pollen.filter(listed => listed.status is :available)

  <header>
    <hgroup>
      <h1>"Hello, {contained(@name)}"</h1>
      <p>
        match @waiting.size {
          0 => "Nothing is waiting for you today."
          1 => "One cross is waiting for you."
          count => "{count} crosses are waiting for you."
        }
      </p>
    </hgroup>
    <div class="row">
      <a class="button" href="/pollen/new"><Icon name={icons.plus}/>"List pollen"</a>
      <a class="button primary" href="/plants/new"><Icon name={icons.plus}/>"Post a plant"</a>
    </div>
  </header>
  <NoKindsAlert/>
  <CrossList title="Your move" crosses={@waiting.filter(cross => is_my_move(cross))}/>
  <CrossList title="Check the dates" crosses={@waiting.filter(cross => not is_my_move(cross))}/>
  if not @looking.is_empty() {
    <section><h2>"Your plants"</h2><PlantTiles plants={@looking} today={@today}/></section>
  }
  if not @available.is_empty() {
    <section><h2>"Your pollen"</h2><PollenTiles pollen={@available}/></section>
  }
  if @looking.is_empty() and @available.is_empty() {
    <div class="card stack"><h2>"How it works"</h2><HowItWorks/></div>
  }
}

// Nobody can list anything on a new server, until the secretary has added some kinds.
view NoKindsAlert() {
  live all_kinds = Server.kinds.list()

  if @all_kinds is some(listed) and listed.all(kind => kind.is_retired) {
    <p class="alert warning">
      <span>
        "Nothing can be listed until the secretary adds to the "
        <a href="/kinds">"kinds of orchid"</a>
        "."
      </span>
    </p>
  }
}
