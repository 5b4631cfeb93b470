// What the first screen shows until there are figures for this person to see.
import icons { Icon }
import widgets/dialog
import ../../src/account { Me }
import ../../src/sample
import ./settings_screen { StartForm }

pub view Welcome(me: Me) {
  <hgroup>
    <h1>"Welcome to Helium Credit"</h1>
    <p>"Labs share the helium bill by what each lost, so those that return their gas pay less."</p>
  </hgroup>
  if me.role is :facility_manager {
    <div class="main-and-aside"><StartForm/><SampleOffer/></div>
  } else {
    <div class="empty">
      <Icon name={icons.hourglass}/>
      <p>
        if me.has_books {
          "The facility manager hasn't given you a lab yet."
        } else {
          "The facility manager is still setting things up."
        }
      </p>
    </div>
  }
}

view SampleOffer() {
  fn load() {
    detail =
      "It can't be removed. For real books, start the server again with an empty data folder."
    if await dialog.confirm("Load the sample?", detail, accept: "Load it") {
      await Server.sample.load()
    }
  }

  <section class="card stack">
    <h2>"Just looking?"</h2>
    <p class="muted">
      "Fill this server with a made-up year for five labs. Last month is left for you to finish and close."
    </p>
    <button on.click={await load()}>"Load a sample institute"</button>
  </section>
}
