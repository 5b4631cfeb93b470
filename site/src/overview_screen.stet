// The first screen.
import ../../src/account
import ./layout { Shell }
import ./welcome { Welcome }

view OverviewScreen() at "/" in Shell {
  live me = await Server.account.me()

  if @me.sees_bill { <h1>"Overview"</h1> } else { <Welcome me={@me}/> }
}
