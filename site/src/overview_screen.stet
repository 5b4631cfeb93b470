// The first screen: what this person has to do next, and how the labs have done over the past year.
import ../../share/months { month_name }
import ../../share/report { Report, fraction }
import ../../src/account { LabLink, Me }
import ../../src/reminders { ToDo }
import ../../src/reports
import ./layout { Shell }
import ./parts { Stat }
import ./recovery_chart { RecoveryChart }
import ./show
import ./standings { Standing, StandingsTable }
import ./welcome { Welcome }

view OverviewScreen() at "/" in Shell {
  live me = await Server.account.me()
  live year = await Server.reports.past_year()
  live to_do = await Server.reminders.to_do()

  if @year.is_empty() {
    <Welcome me={@me}/>
  } else {
    <Overview me={@me} year={@year} to_do={@to_do}/>
  }
}

view Overview(me: Me, year: List<Report>, to_do: ToDo) {
  live labs = standings.by_lab(year)

  first = year.first() else return

  <header>
    <hgroup><h1>"Helium recovery"</h1><p>"All labs, since {month_name(first.month)}"</p></hgroup>
    if me.labs is [only] {
      <a class="button primary" href="/labs/{only.id}">"Log a fill"</a>
    }
  </header>
  <Reminders me={me} to_do={to_do}/>
  <YearTotals labs={@labs} year={year} currency={first.currency}/>
  <section class="card stack" aria-label="Recovery rate">
    <hgroup>
      <h2>"Recovery rate"</h2>
      <p>
        "The share of each lab's liquid that came back as gas. Choose a lab to pick out its line."
      </p>
    </hgroup>
    if @labs.all(lab => lab.rate is none) {
      <p class="empty">"The chart begins once a lab has entered a month's fills and readings."</p>
    } else {
      <RecoveryChart
        year={year}
        labs={@labs.map(lab => LabLink { id: lab.lab_id, name: lab.name })}
        first_pick={me.labs.first()?.id}
      />
      <StandingsTable labs={@labs} currency={first.currency} linked_ids={me.openable_lab_ids}/>
    }
  </section>
}

view Reminders(me: Me, to_do: ToDo) {
  if me.openable_lab_ids.is_empty() {
    <p class="alert primary reminder">
      <span>"Next, add each lab and its meters, and invite its manager."</span>
      <a href="/labs">"Add the labs"</a>
    </p>
  }
  for owed in to_do.readings {
    <p class="alert warning reminder">
      <span>"{owed.lab_name} still owes a meter reading for {month_name(owed.month)}."</span>
      <a href="/labs/{owed.lab_id}?month={owed.month}">"Enter the reading"</a>
    </p>
  }
  if to_do.to_close is some(due) {
    state = if due.is_ready { "is ready to close" } else { "has ended, and isn't complete yet" }
    <p class="alert primary reminder">
      <span>"{month_name(due.month)} {state}."</span>
      <a href="/months/{due.month}">"Go to the month"</a>
    </p>
  }
}

view YearTotals(labs: List<Standing>, year: List<Report>, currency: Str) {
  live used = labs.sum(lab => lab.used)
  live lost = labs.sum(lab => lab.lost)
  live verb = show.used_or_taken(year.any(month => month.has_carry()))
  live closed_count = year.count(month => month.stage is :closed)

  <dl class="stats">
    <Stat
      label="Recovery rate"
      figure={show.percent(fraction(@used - @lost, @used))}
      note="of {show.liters(@used)} {@verb}"
    />
    <Stat label="Recovered" figure={show.liters(@used - @lost)} note="came back for reuse"/>
    <Stat label="Lost" figure={show.liters(@lost)} note="had to be replaced"/>
    <Stat
      label="Charged"
      figure={show.money(labs.sum(lab => lab.charged), currency)}
      note="in {@closed_count.with_noun("closed month", "closed months")}"
    />
  </dl>
}
