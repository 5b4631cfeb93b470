// One month: its costs, and how they're shared.
import icons { Icon }
import router
import time { YearMonth }
import ../../share/months { month_name }
import ../../share/report { Report }
import ../../src/account
import ../../src/checklist
import ../../src/costs
import ../../src/reports
import ./bill_sheet { DownloadButton }
import ./bill_table { BillTable }
import ./layout { Shell }
import ./month_closing { Closing }
import ./month_costs { Purchases, Terms }
import ./month_reopenings { Reopenings }
import ./month_switcher { MonthSwitcher }
import ./parts { StageBadge, Stat, Waits }
import ./show

view MonthScreen(month: YearMonth) at "/months/{month}" in Shell {
  live me = await Server.account.me()
  live choices = await Server.reports.month_list()
  live shown = await Server.reports.one(month)
  live entered = await Server.costs.read(month)
  live list = await Server.checklist.read(month)

  <title>{month_name(month)}</title>
  <header>
    <div class="row"><h1>{month_name(month)}</h1><StageBadge stage={@shown.stage}/></div>
    <MonthSwitcher month={month} choices={@choices} on.pick={router.push("/months/{value}")}/>
  </header>
  <Totals shown={@shown}/>
  <Closing shown={@shown} list={@list}/>
  <section class="card stack" aria-label="Who pays what">
    <header class="row">
      <hgroup><h2>"Who pays what"</h2><p class="basis">{basis(@shown)}</p></hgroup>
      // Only final charges can be sent on, so that nobody is billed from an estimate.
      if @shown.stage is :closed {
        <div class="row end screen-only">
          <DownloadButton shown={@shown}/>
          <button on.click={Window.print()}><Icon name={icons.printer}/> "Print"</button>
        </div>
      }
    </header>
    <Waits shown={@shown}/>
    <BillTable shown={@shown} linked_ids={@me.openable_lab_ids}/>
  </section>
  <Reopenings reopenings={@list.reopenings}/>
  <div class="main-and-aside">
    <Purchases entered={@entered}/>
    <Terms entered={@entered}/>
  </div>
}

view Totals(shown: Report) {
  <dl class="stats">
    <Stat
      label="Liquid taken"
      figure={show.liters(shown.taken())}
      note="by {shown.rows.count(row => row.taken > 0).with_noun("lab", "labs")}"
    />
    <Stat
      label="Recovered"
      figure={show.percent(shown.rate())}
      note={
        shown.credited().map(credited => "{show.liters(credited)} credited")
          else "Waiting for readings"
      }
    />
    <Stat
      label="Lost"
      figure={show.liters(shown.lost())}
      note="{show.liters(shown.bought)} bought"
    />
    <Stat
      label="To share"
      figure={show.money(shown.costs.total(), shown.currency)}
      note="New helium and recycling"
    />
  </dl>
}

// Says how this month's charges come about.
fn basis(shown: Report) -> Text {
  Report { costs: to_share, currency, rows, .. } = shown
  verb = show.used_or_taken(shown.has_carry())
  used = if shown.has_carry() { shown.used() } else { shown.taken() }
  if used == some(0) { return "No lab has {verb} any liquid this month." }
  if rows.any(row => row.charge is none) {
    return "The charges appear once every reading and the recycling figures are in."
  }

  recycling = "Recycling comes to {show.price(to_share.recycling, used, currency)} {verb}."
  if shown.lost() is some(lost) and lost > 0 {
    "New helium comes to {show.price(to_share.helium, lost, currency)} lost. {recycling}"
  } else {
    "Nothing was lost, so new helium is shared by use. {recycling}"
  }
}
