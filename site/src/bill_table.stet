// The table that shows how one month's costs are shared.
import fields
import extra/data_table
import ../../share/report { Report, Row }
import ../../share/units { Liters, Money }
import ./parts { RateBar, one_page }
import ./show

// A Row with a field for each column, so that the table can sort by it.
data Figures {
  lab_id: Text,
  name: Text,
  taken: Liters,
  credited: Liters?,
  lost: Liters?,
  rate: F64?,
  helium: Money?,
  recycling: Money?,
  total: Money?,
  excess: Liters = 0,
}

Figures is fields.Fields

fn lab_figures(row: Row) -> Figures {
  Figures {
    lab_id: row.lab_id,
    name: row.lab_name,
    taken: row.taken,
    credited: row.recovery?.credited,
    lost: row.recovery?.lost(),
    rate: row.rate(),
    helium: row.charge?.helium,
    recycling: row.charge?.recycling,
    total: row.charge?.total(),
    excess: row.recovery?.excess() else 0,
  }
}

fn totals(month: Report) -> Figures {
  Figures {
    lab_id: "",
    name: "All labs",
    taken: month.taken(),
    credited: month.credited(),
    lost: month.lost(),
    rate: month.rate(),
    helium: month.costs.helium,
    recycling: month.costs.recycling,
    total: month.costs.total(),
  }
}

// The labs in `linked_ids` get a link to their logbooks.
pub view BillTable(shown: Report, linked_ids: List<Text>) {
  live columns = [
    data_table.column("name", "Lab", cell_class: "wrap"),
    data_table.column("taken", "Taken"),
    data_table.column("credited", "Credited"),
    data_table.column("lost", "Lost"),
    data_table.column("rate", "Recovery"),
    data_table.column("helium", "New helium"),
    data_table.column("recycling", "Recycling"),
    data_table.column("total", "Total"),
  ]
  var query = one_page
  live table = data_table.table(
    shown.rows.map(lab_figures),
    lab => lab.lab_id,
    @columns,
    @query,
    on.query: @query = value,
  )

  <data_table.Table
    table={@table}
    label="Charges"
    class="bill"
    empty="No lab has a meter or a fill this month."
  >
    view body() {
      for index, row in @table.page key row.id {
        <data_table.TableRow table={@table} index={index} row={row}>
          view cell(lab, field) {
            if field == "name" and linked_ids.has(lab.lab_id) {
              <a href="/labs/{lab.lab_id}?month={shown.month}">{lab.name}</a>
            } else {
              <Figure figures={lab} field={field} currency={shown.currency}/>
            }
          }
        </data_table.TableRow>
      }
      if not shown.rows.is_empty() {
        all_labs = data_table.Row { id: "totals", label: "All labs", record: totals(shown) }
        <data_table.TableRow table={@table} index={shown.rows.size} row={all_labs} class="totals">
          view cell(sums, field) {
            <Figure figures={sums} field={field} currency={shown.currency}/>
          }
        </data_table.TableRow>
      }
    }
  </data_table.Table>
}

view Figure(figures: Figures, field: Str, currency: Str) {
  match field {
    "taken" => "{show.liters(figures.taken)}"
    "credited" => {
      if figures.excess > 0 {
        <span
          class="badge"
          tabindex="0"
          data-tip="It returned {show.liters(figures.excess)} more than it took."
        >
          "Capped"
        </span>
        " "
      }
      "{show.liters(figures.credited)}"
    }
    "lost" => "{show.liters(figures.lost)}"
    "rate" => <RateBar rate={figures.rate}/>
    "helium" => "{show.money(figures.helium, currency)}"
    "recycling" => "{show.money(figures.recycling, currency)}"
    "total" => <strong>{show.money(figures.total, currency)}</strong>
    else => "{figures.name}"
  }
}
