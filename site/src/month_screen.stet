// One month: its costs, and how they're shared.
import time { YearMonth }
import ../../share/months { month_name }
import ../../src/costs
import ./layout { Shell }
import ./month_costs { Purchases, Terms }

view MonthScreen(month: YearMonth) at "/months/{month}" in Shell {
  live entered = await Server.costs.read(month)

  <title>{month_name(month)}</title>
  <header><h1>{month_name(month)}</h1></header>
  <div class="main-and-aside">
    <Purchases entered={@entered}/>
    <Terms entered={@entered}/>
  </div>
}
