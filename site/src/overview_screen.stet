// The first screen.
import ../../src/account
import ./layout { Shell }
import ./settings_screen { StartForm }

view OverviewScreen() at "/" in Shell {
  live me = await Server.account.me()

  <h1>"Overview"</h1>
  if not @me.has_books and @me.role is :facility_manager { <StartForm/> }
}
