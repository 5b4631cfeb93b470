// Where a lab enters its meters' readings for one month.
import editing { Draft }
import widgets/toasts
import ../../share/months { month_before, month_name }
import ../../src/logbook { Logbook, MeterMonth }
import ../../src/readings
import ./parts { Field }
import ./show

pub view Readings(book: Logbook) {
  <section class="card stack" aria-label="Gas returned">
    <hgroup>
      <h2>"Gas returned"</h2>
      <p>"Read each meter as the month ends, on {show.day(book.month.last_day())}."</p>
    </hgroup>
    if book.meters.is_empty() {
      <p class="empty">"This lab has no meter this month, so all that it uses counts as lost."</p>
    }
    for meter in book.meters { <MeterReading book={book} meter={meter}/> }
  </section>
}

view MeterReading(book: Logbook, meter: MeterMonth) {
  <article class="meter">
    <header class="row">
      <h3>{meter.name}</h3>
      if meter.entered is some(entered) {
        <small class="muted end">"Entered by {show.signature(entered)}"</small>
      } else if book.today > book.month.last_day() {
        <span class="badge warning end">"Reading missing"</span>
      }
    </header>
    if meter.start is some(start) {
      <div class="meter-figures">
        <dl><dt>"At the start"</dt><dd>{show.gas(start)}</dd></dl>
        if book.is_open {
          <ReadingForm book={book} meter={meter}/>
        } else if meter.entry.dial is some(dial) {
          <dl><dt>"At the end"</dt><dd>{show.gas(dial)}</dd></dl>
        }
        <dl class="returned">
          <dt>"Returned"</dt>
          <dd>
            if meter.entry.dial is some(dial) { "{show.gas(dial - start)}" } else { "–" }
          </dd>
        </dl>
      </div>
    } else {
      <p class="muted">
        "This follows on from the reading for {month_name(month_before(book.month))}."
      </p>
    }
    if meter.is_early and book.is_open {
      <p class="alert warning">
        "This was read before the month's end. Update it then, to be credited in full."
      </p>
    }
  </article>
}

view ReadingForm(book: Logbook, meter: MeterMonth) {
  var draft = Draft.of(meter.entry)

  <form
    class="reading-form"
    edits={edit @draft}
    key="{meter.id} {book.month}"
    on.submit={
      await Server.readings.enter(book.lab_id, meter.id, book.month, form)
      toasts.show("The reading has been saved.", kind: :success)
    }
  >
    <Field
      label="At the end (m³)"
      class="dial"
      inputmode="decimal"
      autocomplete="off"
      value={edit @draft.dial}
    />
    <button aria-label="Save {meter.name}">"Save"</button>
  </form>
}
