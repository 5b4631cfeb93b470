// The books' settings: the form that starts them, and the screen that changes them.
import editing { Draft }
import locale
import router
import time
import widgets/toasts
import ../../src/books { Settings }
import ./layout { Shell }
import ./parts { Field }

view SettingsScreen() at "/settings" in Shell {
  live saved = await Server.books.settings()
  var draft = Draft.of(@saved)

  <title>"Settings"</title>
  <hgroup>
    <h1>"Settings"</h1>
    <p>"The first month and the currency are fixed once a month has been closed."</p>
  </hgroup>
  <form
    class="card short-form"
    edits={edit @draft}
    key={1}
    on.submit={
      await Server.books.update(form)
      toasts.show("The settings have been saved.", kind: :success)
    }
  >
    <SettingsFields draft={edit @draft}/>
    <footer><button class="primary">"Save settings"</button></footer>
  </form>
}

pub view StartForm() {
  var suggested = Settings {
    first_month: (locale.local_date(Clock.now()) else time.date(Clock.now())).year_month(),
    currency: "EUR",
    time_zone: locale.zone_name() else "UTC",
  }

  var draft = Draft<Settings>.blank().preset((edit new) => new.set(@suggested))

  <form
    class="card"
    edits={edit @draft}
    key={1}
    on.submit={
      await Server.books.start(form)
      router.push("/labs")
    }
  >
    <h2>"Set up your facility"</h2>
    <SettingsFields draft={edit @draft}/>
    <footer><button class="primary">"Start the books"</button></footer>
  </form>
}

view SettingsFields(edit draft: Draft<Settings>) {
  <Field
    label="First month to bill"
    type="month"
    placeholder="YYYY-MM"
    value={edit @draft.first_month}
    required
  />
  <Field label="Currency" hint="Such as EUR, USD or CHF." value={edit @draft.currency} required/>
  <Field
    label="Time zone"
    hint="This decides when a new month begins."
    value={edit @draft.time_zone}
    required
  />
}
