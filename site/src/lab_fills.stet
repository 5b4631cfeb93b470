// Where a lab enters the liquid that it took in one month.
import calls
import editing { Draft }
import time { YearMonth }
import extra/data_table
import widgets/toasts
import ../../share/months { month_name }
import ../../src/fills { FillDetails, ListedFill }
import ../../src/logbook { Logbook }
import ./parts { DeleteButton, EditButton, Field, FormButtons, FormDialog, one_page }
import ./show

pub view Fills(book: Logbook) {
  live columns = [
    data_table.column("details.date", "Date"),
    data_table.column("details.liters", "Amount"),
    data_table.column("details.note", "For", cell_class: "wrap"),
    data_table.column("entered_by", "Entered by", cell_class: "wrap"),
    data_table.actions_column("Actions", width: 96),
  ]
  var query = one_page
  live table =
    data_table.table(book.fills, fill => fill.id, @columns, @query, on.query: @query = value)
  var edited_id: Text? = none

  <section class="card stack" aria-label="Liquid taken">
    <header class="row">
      <h2>"Liquid taken"</h2>
      <strong class="sum end">{show.liters(book.fills.sum(fill => fill.details.liters))}</strong>
    </header>
    if book.fills.is_empty() {
      <p class="muted">"No fills have been entered for {month_name(book.month)}."</p>
    } else {
      <data_table.Table table={@table} label="Fills">
        view cell(fill, field) {
          match field {
            "details.date" => "{show.day(fill.details.date)}"
            "details.liters" => <Amount details={fill.details} ran_out={fill.ran_out}/>
            "actions" => if book.is_open {
              <FillButtons fill={fill} on.edit={@edited_id = fill.id}/>
            }
            else => "{@table.cell_text(fill, field)}"
          }
        }
      </data_table.Table>
    }
    if book.is_open { <NewFillForm book={book}/> }
  </section>
  if book.fills.first_where(fill => fill.id == @edited_id) is some(edited) {
    <FillDialog fill={edited} limit={book.fill_limit} on.close={@edited_id = none}/>
  }
}

pub view Amount(details: FillDetails, ran_out: YearMonth?) {
  <div>
    {show.liters(details.liters)}
    if details.months > 1 {
      <small class="muted fine-print">
        "for {details.months} months"
        if ran_out is some(month) { ", ran out in {month_name(month)}" }
      </small>
    }
  </div>
}

view FillButtons(fill: ListedFill, on.edit) {
  live decision = calls.deciding_on(fill)
  live what = "the {show.liters(fill.details.liters)} of {show.day(fill.details.date)}"

  <span class="row-buttons">
    <EditButton what={@what} on.click={on.edit()}/>
    <DeleteButton what={@what} on.confirm={await Server.fills.delete(@decision.seen)}/>
  </span>
}

view NewFillForm(book: Logbook) {
  // The toast names the month, since a fill that's dated in another won't appear on this screen.
  fn add(details: FillDetails) {
    await Server.fills.add(book.lab_id, details)
    month = month_name(details.date.year_month())
    toasts.show("Added {show.liters(details.liters)} to {month}.", kind: :success)
  }

  <form
    class="entry-form"
    on.submit={
      // allow(unchecked-edit): This form only adds, and suggests today's date.
      await add(form)
      form.reset()
    }
  >
    <Field
      label="Taken on"
      name="date"
      type="date"
      value={if book.today.year_month() == book.month { "{book.today}" } else { "" }}
      required
    />
    <Field label="Liters" name="liters" inputmode="decimal" autocomplete="off" required/>
    <Field
      label="Lasts (months)"
      hint="Up to {book.fill_limit}"
      name="months"
      inputmode="numeric"
      autocomplete="off"
      value="1"
      required
    />
    <Field label="Instrument or note" name="note"/>
    <button class="primary">"Add fill"</button>
  </form>
}

view FillDialog(fill: ListedFill, limit: Int, on.close) {
  var draft = Draft.of(fill.details)

  <FormDialog title="Edit fill" on.close={on.close()}>
    <form
      edits={edit @draft}
      key={fill.id}
      on.submit={
        await Server.fills.update(fill.lab_id, fill.details.date.year_month(), fill.id, form)
        on.close()
      }
    >
      <div class="pair">
        <Field label="Day" type="date" value={edit @draft.date} required/>
        <Field label="Liters taken" inputmode="decimal" value={edit @draft.liters} required/>
      </div>
      <Field
        label="Months that it lasts"
        hint="This counts the month of its date. The lab's limit is {limit.with_noun("month", "months")}."
        inputmode="numeric"
        value={edit @draft.months}
        required
      />
      <Field label="Note" value={edit @draft.note}/>
      <FormButtons submit="Save fill" on.cancel={on.close()}/>
    </form>
  </FormDialog>
}
