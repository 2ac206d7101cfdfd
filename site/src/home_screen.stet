// A member's first screen.
import ../../src/account
import ./shell { Shell }
import ./welcome { HowItWorks }

view HomeScreen() at "/" in Shell {
  live name = await Server.account.my_name()

  <h1>"Hello, {@name}"</h1>
  <HowItWorks/>
}
