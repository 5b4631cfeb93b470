// A table with a row for each month.
import extra/data_table
import ../../share/months { month_name }
import ../../src/history { Summary }
import ./parts { RateBar, StageBadge }
import ./show

// With a `lab_id`, each row leads to that lab's logbook, and otherwise to the month's bill.
pub view HistoryTable(summaries: List<Summary>?, lab_id: Text? = none) {
  live shows_used = (summaries else []).any(it => it.used is some(used) and used != it.taken)
  live columns = [
    data_table.column("month", "Month"),
    data_table.column("stage", "Status"),
    data_table.column("taken", "Taken"),
    data_table.column("used", "Used", hidden: not @shows_used),
    data_table.column("lost", "Lost"),
    data_table.column("rate", "Recovery"),
    data_table.column("total", if lab_id is none { "Costs" } else { "Charge" }),
  ]
  live table = data_table.table(summaries, summary => "{summary.month}", @columns)

  <section class="card stack" aria-label="Months">
    <data_table.Table table={@table} label="Months" empty="There's nothing on record yet.">
      view cell(summary, field) {
        match field {
          "stage" => <StageBadge stage={summary.stage}/>
          "taken" => "{show.liters(summary.taken)}"
          "used" => "{show.liters(summary.used)}"
          "lost" => "{show.liters(summary.lost)}"
          "rate" => <RateBar rate={summary.rate}/>
          "total" => "{show.money(summary.total, summary.currency)}"
          else => {
            if lab_id is some(id) {
              <a class="row-link" href="/labs/{id}?month={summary.month}">
                {month_name(summary.month)}
              </a>
            } else {
              <a class="row-link" href="/months/{summary.month}">{month_name(summary.month)}</a>
            }
          }
        }
      }
    </data_table.Table>
    <data_table.Footer table={@table}/>
  </section>
}
