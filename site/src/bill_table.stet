// The table that shows how one month's costs are shared.
import fields
import extra/data_table
import ../../share/report { Report, Row }
import ../../share/units { Liters, Money }
import ./parts { RateBar, one_page }
import ./show

// A Row with a field for each column, so that the table can sort by it.
data Figures {
  lab_id: Text,
  name: Text,
  brought_in: Liters?,
  taken: Liters,
  credited: Liters?,
  carried_on: Liters?,
  lost: Liters?,
  used: Liters?,
  rate: F64?,
  helium: Money?,
  recycling: Money?,
  total: Money?,
  excess: Liters = 0,
  credit_limit_in_words: Text = "",
}

Figures is fields.Fields

fn lab_figures(row: Row) -> Figures {
  Figures {
    lab_id: row.lab_id,
    name: row.lab_name,
    brought_in: row.brought_in.liters(),
    taken: row.taken,
    credited: row.recovery?.credited,
    carried_on: row.recovery?.carried_on,
    lost: row.recovery?.lost(),
    used: row.recovery?.used(),
    rate: row.rate(),
    helium: row.charge?.helium,
    recycling: row.charge?.recycling,
    total: row.charge?.total(),
    excess: row.recovery?.excess() else 0,
    credit_limit_in_words: row.credit_limit_in_words(),
  }
}

fn totals(month: Report) -> Figures {
  Figures {
    lab_id: "",
    name: "All labs",
    brought_in: month.brought_in(),
    taken: month.taken(),
    credited: month.credited(),
    carried_on: month.carried_on(),
    lost: month.lost(),
    used: month.used(),
    rate: month.rate(),
    helium: month.costs.helium,
    recycling: month.costs.recycling,
    total: month.costs.total(),
  }
}

table Column | label: Str {
  brought_in | "Brought in"
  taken      | "Taken"
  credited   | "Credited"
  carried_on | "Carried on"
  lost       | "Lost"
  used       | "Used"
  rate       | "Recovery"
  helium     | "New helium"
  recycling  | "Recycling"
  total      | "Total"
}

// The labs in `linked_ids` get a link to their logbooks.
pub view BillTable(shown: Report, linked_ids: List<Text>) {
  // All ten columns wouldn't fit across a laptop's screen, or a sheet of paper.
  if shown.has_carry() {
    <FigureTable
      shown={shown}
      linked_ids={linked_ids}
      label="Liquid"
      chosen={[:brought_in, :taken, :credited, :carried_on, :lost]}
    />
    <FigureTable
      shown={shown}
      linked_ids={linked_ids}
      label="Charges"
      chosen={[:used, :rate, :helium, :recycling, :total]}
    />
  } else {
    <FigureTable
      shown={shown}
      linked_ids={linked_ids}
      label="Charges"
      chosen={[:taken, :credited, :lost, :rate, :helium, :recycling, :total]}
    />
  }
}

view FigureTable(shown: Report, linked_ids: List<Text>, label: Str, chosen: List<Column>) {
  live columns = [data_table.column("name", "Lab", cell_class: "wrap")]
    + chosen.map(column => data_table.column(column.name, column.label))
  var query = one_page
  live table = data_table.table(
    shown.rows.map(lab_figures),
    lab => lab.lab_id,
    @columns,
    @query,
    on.query: @query = value,
  )

  <data_table.Table
    table={@table}
    label={label}
    class="bill"
    empty="No lab has a meter or a fill this month."
  >
    view body() {
      for index, row in @table.page key row.id {
        <data_table.TableRow table={@table} index={index} row={row}>
          view cell(lab, field) {
            if field == "name" and linked_ids.has(lab.lab_id) {
              <a href="/labs/{lab.lab_id}?month={shown.month}">{lab.name}</a>
            } else {
              <Figure figures={lab} field={field} currency={shown.currency}/>
            }
          }
        </data_table.TableRow>
      }
      if not shown.rows.is_empty() {
        all_labs = data_table.Row { id: "totals", label: "All labs", record: totals(shown) }
        <data_table.TableRow table={@table} index={shown.rows.size} row={all_labs} class="totals">
          view cell(sums, field) {
            <Figure figures={sums} field={field} currency={shown.currency}/>
          }
        </data_table.TableRow>
      }
    }
  </data_table.Table>
}

view Figure(figures: Figures, field: Str, currency: Str) {
  match field {
    "brought_in" => "{show.liters(figures.brought_in)}"
    "taken" => "{show.liters(figures.taken)}"
    "credited" => {
      if figures.excess > 0 {
        <span
          class="badge"
          tabindex="0"
          data-tip="It returned {show.liters(figures.excess)} more than {figures.credit_limit_in_words}."
        >
          "Capped"
        </span>
        " "
      }
      "{show.liters(figures.credited)}"
    }
    "carried_on" => "{show.liters(figures.carried_on)}"
    "lost" => "{show.liters(figures.lost)}"
    "used" => "{show.liters(figures.used)}"
    "rate" => <RateBar rate={figures.rate}/>
    "helium" => "{show.money(figures.helium, currency)}"
    "recycling" => "{show.money(figures.recycling, currency)}"
    "total" => <strong>{show.money(figures.total, currency)}</strong>
    else => "{figures.name}"
  }
}
