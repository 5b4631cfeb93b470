// A lab's charge for one month, with each step that leads to it.
import ../../share/bill { Charge, Recovery }
import ../../share/months { month_name }
import ../../share/report { Report }
import ../../share/units { Liters, Money }
import ../../src/fills { FillDetails }
import ../../src/run_outs { LastingFill }
import ./lab_lasting { ran_out_this_month }
import ./parts { Entry, StageBadge, Waits }
import ./show

// `lasting` comes from the lab's logbook, since its allowance isn't on the bill.
pub view Statement(month: Report, lab_id: Str, lasting: List<LastingFill>) {
  live row = month.row_of(lab_id)

  <section class="card stack statement" aria-label="Statement">
    <header class="row">
      <hgroup>
        <h2>"Statement"</h2>
        <p>
          {month_name(month.month)}
          if @row?.account_code is some(code) and not code.is_blank() { " · {code}" }
        </p>
      </hgroup>
      <span class="end"><StageBadge stage={month.stage}/></span>
    </header>
    <Gauge rate={@row?.rate()}/>
    if @row?.recovery is some(recovery) {
      <Balance month={month} recovery={recovery} lasting={lasting}/>
      if @row?.charge is some(charge) {
        <Charges month={month} recovery={recovery} charge={charge}/>
      } else {
        <p class="muted">
          "The charge appears once every lab's readings and the month's costs are in."
        </p>
      }
    } else if @row is none {
      <p class="muted">"This lab has no part in this month's bill."</p>
    } else if @row?.brought_in is some(:known(brought_in)) {
      if brought_in > 0 {
        <dl class="ledger"><Entry label="Brought in" figure={show.liters(brought_in)}/></dl>
      }
      <p class="muted">"Enter this month's readings to see how much came back."</p>
    }
    <Waits shown={month}/>
    <a class="screen-only" href="/months/{month.month}">"See the whole bill"</a>
  </section>
}

// Half a ring, in which the part that was recovered is drawn over the part that was lost.
view Gauge(rate: F64?) {
  <div class="gauge" class.unknown={rate is none}>
    <svg viewBox="0 0 100 52" aria-hidden="true">
      <path class="lost" d="M6,51A44,44 0 0 1 94,51"/>
      <path
        class="recovered"
        d="M6,51A44,44 0 0 1 94,51"
        pathLength="100"
        stroke-dasharray="{(100.0 * (rate else 0.0)).to_fixed(1)} 100"
      />
    </svg>
    <p><strong>{show.percent(rate)}</strong><small class="muted">"recovered"</small></p>
  </div>
}

view Balance(month: Report, recovery: Recovery, lasting: List<LastingFill>) {
  live is_plain = recovery.brought_in == 0 and lasting.all(ran_out_this_month)

  <dl class="ledger">
    if not @is_plain {
      <Entry label="Brought in" figure={show.liters(recovery.brought_in)}/>
    }
    <Entry label="Taken" figure={show.liters(recovery.taken)}/>
    <Entry
      label="Returned"
      working="{show.gas(recovery.gas)} ÷ {show.factor(month.factor)}"
      figure={show.liters(recovery.returned)}
    />
    if not @is_plain {
      <CarryingSteps recovery={recovery} lasting={lasting}/>
    } else if recovery.excess() > 0 {
      <Entry
        label="Credited"
        working="No more than was taken"
        figure={show.liters(recovery.credited)}
      />
    }
    <Entry class="total" label="Lost" figure={show.liters(recovery.lost())}/>
    if not @is_plain {
      <Entry label="Used" working="Credited plus lost" figure={show.liters(recovery.used())}/>
    }
  </dl>
}

view CarryingSteps(recovery: Recovery, lasting: List<LastingFill>) {
  Recovery { brought_in, taken, credited, carried_on, .. } = recovery
  held = brought_in + taken

  <Entry
    label="Credited"
    working="Up to the {show.liters(held)} brought in and taken"
    figure={show.liters(credited)}
  />
  <div>
    <dt>"Allowance"</dt>
    <dd>{show.liters(lasting.sum(fill => fill.allowance))}</dd>
    for fill in lasting { <dd class="working">{allowance_working(fill)}</dd> }
    if lasting.is_empty() { <dd class="working">"No fill lasts beyond this month"</dd> }
  </div>
  <Entry
    label="Carried on"
    working="The {show.liters(held - credited)} not credited, up to the allowance"
    figure={show.liters(carried_on)}
  />
}

fn allowance_working(fill: LastingFill) -> Text {
  FillDetails { date, liters, months, .. } = fill.details
  if ran_out_this_month(fill) { return "{show.day(date)}: {show.liters(liters)} ran out" }
  "{show.day(date)}: {show.liters(liters)} × {fill.months_left} of {months} months left = {show.liters(fill.allowance)}"
}

view Charges(month: Report, recovery: Recovery, charge: Charge) {
  live verb = show.used_or_taken(month.has_carry())
  live by_use = "{show.liters(recovery.used())} of {show.liters(month.used())} {@verb}"
  live by_loss = "{show.liters(recovery.lost())} of {show.liters(month.lost())} lost"

  currency = month.currency

  <dl class="ledger">
    <Entry
      label="New helium"
      working="{show.money(month.costs.helium, currency)} × {if month.lost() == some(0) { @by_use } else { @by_loss }}"
      figure={show.money(charge.helium, currency)}
    />
    <Entry
      label="Recycling"
      working="{show.money(month.costs.recycling, currency)} × {@by_use}"
      figure={show.money(charge.recycling, currency)}
    />
    <Entry
      class="total"
      label={if month.stage is :closed { "Charge" } else { "Charge so far" }}
      figure={show.money(charge.total(), currency)}
    />
  </dl>
  <Saving month={month} used={recovery.used()} paid={charge.helium}/>
}

// Compares what the lab pays for new helium with what it would if that were shared by use.
view Saving(month: Report, used: Liters, paid: Money) {
  all_used = month.used() else return
  by_use = month.costs.helium.mul_div_decimal(used, all_used, :half_up) else return
  difference = show.money((by_use - paid).abs(), month.currency)

  // A difference of one cent can come from rounding alone.
  if by_use - paid > 0.01 {
    <p class="alert success saving">"That's {difference} less than if labs paid by use alone."</p>
  } else if paid - by_use > 0.01 {
    <p class="alert saving">"That's {difference} more than if labs paid by use alone."</p>
  }
}
