// How each lab has done over several months.
import fields
import locale
import extra/data_table
import ../../share/report { Report, fraction }
import ../../share/units { Liters, Money }
import ./parts { RateBar, one_page }
import ./show

// This counts only the months for which the lab's figures are known, and only closed months'
// charges. `uncounted` is what it took in the other months.
pub data Standing {
  lab_id: Text,
  name: Text,
  taken: Liters,
  uncounted: Liters,
  used: Liters,
  lost: Liters,
  rate: F64?,
  charged: Money,
}

pub Standing is fields.Fields

pub fn by_lab(year: [Report]) -> List<Standing> {
  // A lab that has been renamed goes by its latest name.
  var names = Map<Text, Text>()
  for month in year {
    for row in month.rows { names[row.lab_id] = row.lab_name }
  }

  var labs = names.map((lab_id, name) => standing_of(year, lab_id, name))
  locale.sort_by(edit labs, lab => lab.name)
  labs
}

fn standing_of(year: [Report], lab_id: Str, name: Str) -> Standing {
  claim result.taken.units + result.uncounted.units
    == year.sum(month => month.row_of(lab_id)?.taken.units else 0)
  claim result.uncounted.units == year.sum(month => {
    if month.row_of(lab_id) is some(row) and row.recovery is none { row.taken.units } else { 0 }
  })

  var taken = Liters(0), uncounted = Liters(0), used = Liters(0), credited = Liters(0)
  var charged = Money(0)
  for month in year {
    row = month.row_of(lab_id) else continue
    recovery = row.recovery else {
      uncounted += row.taken
      continue
    }

    taken += row.taken
    used += recovery.used()
    credited += recovery.credited
    if month.stage is :closed and row.charge is some(final) { charged += final.total() }
  }

  Standing {
    lab_id,
    name,
    taken,
    uncounted,
    used,
    lost: used - credited,
    rate: fraction(credited, used),
    charged,
  }
}

pub view StandingsTable(labs: List<Standing>, currency: Str, linked_ids: List<Text>) {
  live columns = [
    data_table.column("name", "Lab"),
    data_table.column("taken", "Taken"),
    data_table.column("used", "Used", hidden: labs.all(lab => lab.used == lab.taken)),
    data_table.column("lost", "Lost"),
    data_table.column("rate", "Recovery"),
    data_table.column("charged", "Charged"),
  ]
  var query = one_page
  live table = data_table.table(
    labs,
    lab => lab.lab_id,
    @columns,
    @query,
    default_sort: "-rate",
    on.query: @query = value,
  )

  <data_table.Table table={@table} label="Labs by recovery">
    view cell(lab, field) {
      match field {
        "taken" => <Taken lab={lab}/>
        "used" => "{show.liters(lab.used)}"
        "lost" => "{show.liters(lab.lost)}"
        "rate" => <RateBar rate={lab.rate}/>
        "charged" => "{show.money(lab.charged, currency)}"
        "name" if linked_ids.has(lab.lab_id) => <a href="/labs/{lab.lab_id}?tab=history">
          {lab.name}
        </a>
        else => "{lab.name}"
      }
    }
  </data_table.Table>
}

view Taken(lab: Standing) {
  <div>
    {show.liters(lab.taken)}
    if lab.uncounted > 0 {
      <small class="muted fine-print">"{show.liters(lab.uncounted)} more not yet counted"</small>
    }
  </div>
}
