// What a visitor sees.
import ../../src/state { Color }
import ./bloom { Bloom }
import ./sign_in { SignInForm }

const spray: List<Color> = [:pink, :magenta, :yellow, :violet, :white]

pub view Welcome() {
  <main class="welcome">
    <div class="stack">
      <div class="spray">
        for color in spray key color { <Bloom color={color}/> }
      </div>
      <h1>"Pollen for My Orchid"</h1>
      <p class="lead">
        "Your orchid is about to flower. Somewhere in Singapore, the right pollen is in someone's fridge."
      </p>
      <HowItWorks/>
    </div>
    <SignInForm/>
  </main>
}

pub view HowItWorks() {
  <ol class="how">
    <li><b>"Post a plant in bud,"</b>" or list the pollen that you've saved."</li>
    <li><b>"Meet your match."</b>" You're only shown pollen that lasts until the flower opens."</li>
    <li><b>"Agree on shares,"</b>" and the seedlings are divided for you when they're counted."</li>
  </ol>
}
