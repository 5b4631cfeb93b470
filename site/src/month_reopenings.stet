// Each time that a month was reopened, and what that did to the labs' charges.
import extra/data_table
import ../../src/corrections { Correction, Reopened }
import ./parts { one_page }
import ./show

pub view Reopenings(reopenings: List<Reopened>) {
  if not reopenings.is_empty() {
    <section class="card stack" aria-label="Reopenings">
      <h2>"Reopenings"</h2>
      for i, reopened in reopenings key i {
        <article class="reopening">
          <p>"Reopened by {show.signature(reopened.signed)}: {reopened.reason}"</p>
          if reopened.correction is some(correction) {
            <CorrectionTable correction={correction} label="Reopening {i + 1}"/>
          } else {
            <small class="muted">"The bill that this took back wasn't kept."</small>
          }
        </article>
      }
    </section>
  }
}

view CorrectionTable(correction: Correction, label: Str) {
  live columns = columns_for(correction)
  var query = one_page
  live table = data_table.table(
    correction.labs,
    lab => lab.lab_id,
    @columns,
    @query,
    default_sort: "name",
    on.query: @query = value,
  )

  <data_table.Table table={@table} label={label} empty="No lab was charged.">
    view cell(lab, field) {
      new_currency = correction.new_currency else ""
      match field {
        "old_total" => "{show.money(lab.old_total, correction.old_currency)}"
        "new_total" => "{show.money(lab.new_total, new_currency)}"
        "difference" => <strong>{show.difference(lab.difference, new_currency)}</strong>
        else => {
          "{lab.name}"
          if lab.former_name is some(former) { <span class="muted">" (was {former})"</span> }
        }
      }
    }
  </data_table.Table>
  if correction.new_currency is some(currency) and currency != correction.old_currency {
    <small class="muted">
      "The currency changed from {correction.old_currency} to {currency}, so no difference is shown."
    </small>
  }
}

fn columns_for(correction: Correction) -> List<data_table.Column> {
  var columns: List<data_table.Column> = [
    data_table.column("name", "Lab", cell_class: "wrap"),
    data_table.column("old_total", "Old bill"),
  ]
  if correction.new_currency is some(currency) {
    columns.push(data_table.column("new_total", "New bill"))
    if currency == correction.old_currency {
      columns.push(data_table.column("difference", "Difference"))
    }
  }

  columns
}
