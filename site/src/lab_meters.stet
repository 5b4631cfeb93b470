// A lab's meters, which the facility manager adds and retires.
import calls
import editing { Draft }
import icons { Icon }
import extra/data_table
import ../../share/months { month_name }
import ../../src/logbook { Logbook }
import ../../src/meters { ListedMeter }
import ./parts { DeleteButton, EditButton, Field, FormButtons, FormDialog, MonthOptions, one_page }
import ./show

pub view Meters(book: Logbook) {
  live listed = Server.meters.list(book.lab_id)
  live columns = [
    data_table.column("details.name", "Meter"),
    data_table.column("details.first_month", "First month"),
    data_table.column("details.last_month", "Last month"),
    data_table.column("details.start", "Starting reading"),
    data_table.actions_column("Actions", width: 96),
  ]
  var query = one_page
  live table =
    data_table.table(@listed, meter => meter.id, @columns, @query, on.query: @query = value)
  var is_adding = false
  var edited_id: Text? = none

  <section class="card stack">
    <header class="row">
      <hgroup>
        <h2>"Gas return meters"</h2>
        <p>
          "If a meter is replaced or reset, give it a last month, and add a new one from that month."
        </p>
      </hgroup>
      if book.may_set_up_meters {
        <button class="primary end" on.click={@is_adding = true}>
          <Icon name={icons.plus}/> "Add a meter"
        </button>
      }
    </header>
    <data_table.Table
      table={@table}
      label="Meters"
      empty="With no meter, all that this lab uses counts as lost."
    >
      view cell(meter, field) {
        match field {
          "details.first_month" => "{month_name(meter.details.first_month)}"
          "details.last_month" => "{meter.details.last_month.map(month_name) else "Still in use"}"
          "details.start" => "{show.gas(meter.details.start)}"
          "actions" => if book.may_set_up_meters {
            <MeterButtons meter={meter} on.edit={@edited_id = meter.id}/>
          }
          else => "{meter.details.name}"
        }
      }
    </data_table.Table>
  </section>
  if @is_adding {
    <MeterDialog book={book} meter={none} on.close={@is_adding = false}/>
  }
  if (@listed else []).first_where(meter => meter.id == @edited_id) is some(edited) {
    <MeterDialog book={book} meter={edited} on.close={@edited_id = none}/>
  }
}

view MeterButtons(meter: ListedMeter, on.edit) {
  live decision = calls.deciding_on(meter)

  <span class="row-buttons">
    <EditButton what={meter.details.name} on.click={on.edit()}/>
    <DeleteButton
      what={meter.details.name}
      on.confirm={await Server.meters.delete(@decision.seen)}
    />
  </span>
}

view MeterDialog(book: Logbook, meter: ListedMeter?, on.close) {
  var draft = Draft.of(meter?.details)

  <FormDialog title={if meter is none { "New meter" } else { "Edit meter" }} on.close={on.close()}>
    <form
      edits={edit @draft}
      key={meter?.id}
      on.submit={
        if meter is some(saved) {
          await Server.meters.update(book.lab_id, saved.id, form)
        } else {
          _ = await Server.meters.add(book.lab_id, form)
        }
        on.close()
      }
    >
      <Field
        label="Name"
        hint="Such as its room or its serial number."
        value={edit @draft.name}
        required
      />
      <div class="pair">
        <div class="field">
          <label>
            "First month"
            <select value={edit @draft.first_month} required>
              <option value="">"Choose…"</option>
              <MonthOptions choices={book.months}/>
            </select>
          </label>
        </div>
        <div class="field">
          <label>
            "Last month"
            <select value={edit @draft.last_month}>
              <option value="">"Still in use"</option>
              <MonthOptions choices={book.months}/>
            </select>
          </label>
        </div>
      </div>
      <Field
        label="Starting reading (m³)"
        hint="What it showed when its first month began, or when it was fitted."
        inputmode="decimal"
        value={edit @draft.start}
        required
      />
      <FormButtons submit="Save meter" on.cancel={on.close()}/>
    </form>
  </FormDialog>
}
