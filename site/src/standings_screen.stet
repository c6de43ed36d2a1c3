// The first screen.
import ../../src/account
import ./getting_started { GettingStarted }
import ./layout { Shell }

view Home() at "/" in Shell {
  live me = await Server.account.me()

  <h1>"Standings"</h1>
  if @me.is_coordinator { <GettingStarted/> }
}
