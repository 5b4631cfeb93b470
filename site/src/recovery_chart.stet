// Recovery rates by month. Only the lines are SVG, so the text keeps its size at any width.
import locale
import time { YearMonth }
import ../../share/months { month_name }
import ../../share/report { Report }
import ../../src/account { LabLink }
import ./show

// `rates` has an item for each month, and the line has a gap wherever that's none. `color` picks
// one of the style sheet's, where 0 is the dashed line for all the labs together.
data Series { key id: Text, name: Text, color: Int, rates: List<F64?> }

const color_count = 10

// `index` is the lab's place among those in the chart.
fn lab_series(charted: [Report], lab: LabLink, index: Int) -> Series {
  rates = charted.map(month => month.row_of(lab.id)?.rate())
  Series { id: lab.id, name: lab.name, color: 1 + index % color_count, rates }
}

fn overall_series(charted: [Report]) -> Series {
  Series { id: "all", name: "All labs", color: 0, rates: charted.map(month => month.rate()) }
}

// Drops the latest months if no lab has a rate in them yet.
fn through_last_rate(year: [Report]) -> List<Report> {
  last = year.find_last_where(month => month.rows.any(row => row.rate() is not none)) else return []
  year[..last + 1]
}

// One line can be picked out, which fades the rest. `first_pick` is the id of the one to begin
// with.
pub view RecoveryChart(year: List<Report>, labs: List<LabLink>, first_pick: Text? = none) {
  var picked_id: Text? = first_pick
  live charted = through_last_rate(year)
  live shown_months = @charted.map(month => month.month)
  live lines =
    List.filled_by(labs.size, i => lab_series(@charted, labs[i], i)) + [overall_series(@charted)]
  live has_pick = @lines.any(line => line.id == @picked_id)

  <figure class="chart" class.has-pick={@has_pick}>
    <div class="plot">
      for percent in [0, 25, 50, 75, 100] {
        <div class="gridline" style.bottom="{percent}%"><span>"{percent}%"</span></div>
      }
      for line in @lines {
        <Line line={line} shown_months={@shown_months} is_picked={line.id == @picked_id}/>
      }
    </div>
    <MonthAxis shown_months={@shown_months}/>
    <figcaption class="legend">
      for line in @lines {
        <button
          class="ghost small series-{line.color}"
          aria-pressed={line.id == @picked_id}
          on.click={@picked_id = if @picked_id == line.id { none } else { some(copy line.id) }}
        >
          {line.name}
        </button>
      }
    </figcaption>
  </figure>
}

view Line(line: Series, shown_months: List<YearMonth>, is_picked: Bool) {
  <div class="series series-{line.color}" class.picked={is_picked}>
    <svg viewBox="0 0 100 100" preserveAspectRatio="none" aria-hidden="true">
      <path d={path_through(line.rates)}/>
    </svg>
    for i, month in shown_months key i {
      some(some(rate)) = line.rates.get(i) else continue
      label = "{line.name}, {month_name(month)}: {show.percent(rate)}"
      <span
        class="dot"
        role="img"
        aria-label={label}
        data-tip={label}
        style.left="{across(i, line.rates.size)}%"
        style.top="{down(rate)}%"
      ></span>
    }
  </div>
}

view MonthAxis(shown_months: List<YearMonth>) {
  <div class="month-axis" aria-hidden="true">
    for i, month in shown_months key i {
      <span>
        {locale.month_name(month.month, short: true)}
        if i == 0 or month.month == 1 { <small>"{month.year}"</small> }
      </span>
    }
  </div>
}

// These two give a point's place, in percent of the plot from its top left corner.
fn across(index: Int, count: Int) -> F64 { 100.0 * (F64(index) + 0.5) / F64(count) }
fn down(rate: F64) -> F64 { 100.0 - 100.0 * rate }

fn path_through(rates: [F64?]) -> Text {
  var path = ""
  for i, known in rates {
    rate = known else continue
    pen = if i > 0 and rates[i - 1] is not none { "L" } else { "M" }
    path.add("{pen}{across(i, rates.size).to_fixed(1)},{down(rate).to_fixed(1)}")
  }

  path
}

expect path_through([some(1.0), some(0.25), none, some(0.0)]) == "M12.5,0.0L37.5,75.0M87.5,100.0"
