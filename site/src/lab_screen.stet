// One lab, as its managers and the facility manager see it.
import router
import time { YearMonth }
import widgets/tabs
import ../../share/months { month_name }
import ../../share/report { Report }
import ../../src/account { LabLink }
import ../../src/history
import ../../src/logbook { Logbook }
import ../../src/reports
import ./history_table { HistoryTable }
import ./lab_fills { Fills }
import ./lab_lasting { LastingFills }
import ./lab_meters { Meters }
import ./lab_readings { Readings }
import ./lab_statement { Statement }
import ./layout { Shell }
import ./month_switcher { MonthSwitcher }
import ./recovery_chart { RecoveryChart }

table LabTab | label: Str {
  logbook    | "Logbook"
  history    | "History"
  meters     | "Meters"
}

view LabScreen(
  id: Text,
  month: YearMonth? = none,
  edit tab: LabTab = :logbook,
) at "/labs/{id}" in Shell {
  live book = await Server.logbook.read(id, month)
  live whole_bill = await Server.reports.one(month)

  <title>{@book.lab_name}</title>
  <header>
    <h1>{@book.lab_name}</h1>
    if @tab is :logbook {
      <MonthSwitcher
        month={@book.month}
        choices={@book.months}
        on.pick={router.push("/labs/{id}?month={value}")}
      />
    }
  </header>
  <tabs.Tabs
    id="lab"
    aria-label="This lab"
    items={LabTab.all}
    selected={@tab}
    on.select={@tab = value}
  >
    view label(item) { {item.label} }
  </tabs.Tabs>
  <tabs.Panel id="lab">
    <div class="stack">
      match @tab {
        :logbook => <MonthEntries book={@book} whole_bill={@whole_bill} key="{@book.month}"/>
        :history => <History lab={LabLink { id, name: @book.lab_name }}/>
        :meters => <Meters book={@book}/>
      }
    </div>
  </tabs.Panel>
}

view MonthEntries(book: Logbook, whole_bill: Report) {
  if book.overdue is some(overdue) and overdue != book.month {
    <p class="alert warning">
      <span>
        "A reading for {month_name(overdue)} is missing. "
        <a href="/labs/{book.lab_id}?month={overdue}">"Enter it now"</a>
      </span>
    </p>
  }
  <div class="main-and-aside">
    <div class="stack">
      <Fills book={book}/>
      if not book.lasting.is_empty() { <LastingFills book={book}/> }
      <Readings book={book}/>
    </div>
    <Statement month={whole_bill} lab_id={book.lab_id} lasting={book.lasting}/>
  </div>
}

view History(lab: LabLink) {
  live past_year = Server.reports.past_year()
  live summaries = Server.history.of_lab(lab.id)

  if @past_year is some(year) and year.any(month => month.row_of(lab.id)?.rate() is not none) {
    <section class="card stack" aria-label="Recovery rate">
      <h2>"Recovery rate over the past year"</h2>
      <RecoveryChart year={year} labs={[lab]}/>
    </section>
  }
  <HistoryTable summaries={@summaries} lab_id={lab.id}/>
}
