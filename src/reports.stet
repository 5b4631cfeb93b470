// The figures that everyone who shares the bill may see.
import time { YearMonth }
import server/backend { Now, User }
import ../share/bill { Bill, Line, Recovery }
import ../share/months { month_before }
import ../share/report { Report, Row, Stage }
import ./access
import ./calendar
import ./carrying { Carries }
import ./costs
import ./invariants { has_begun }
import ./ledger
import ./ledger_lemmas
import ./state { State }
import ./tally

export query month_list(user: User, db: State, now: Now) -> List<YearMonth> {
  access.check_shares_bill(db, user)
  calendar.all_months(db, now)
}

// With no month, this gives the present one.
export query one(user: User, db: State, now: Now, wanted: YearMonth?) -> Report {
  access.check_shares_bill(db, user)
  month = wanted else calendar.present_month(db, now)
  calendar.check_in_books(db, now, month)
  report_for(db, now, month)
}

// The present month and the twelve before it, oldest first. It's empty if there's nothing that this
// user may see yet.
export query past_year(user: User, db: State, now: Now) -> List<Report> {
  if db.books is none or not access.shares_bill(db, user) { return [] }
  all_months = calendar.all_months(db, now)
  in_order(db, now, all_months[max(0, all_months.size - 13)..])
}

// An open month hands what it carries on to the next, so a long run of them is only worked through
// once.
pub fn in_order(db: State, now: Moment, run: [YearMonth]) -> List<Report> {
  var found = List<Report>(), brought = Carries.nothing()
  var last_open: YearMonth? = none
  for month in run {
    invariant if last_open is some(earlier) {
      not db.is_closed(earlier) and brought.come_into(db, earlier)
    }

    if not db.is_closed(month) {
      earlier = month_before(month)
      brought = if last_open == earlier and has_begun(db, earlier) {
        carrying.carried_from(db, earlier, brought)
      } else {
        carrying.brought_into(db, month)
      }

      last_open = month
    }

    found.push(report_with(db, now, month, brought))
  }

  found
}

pub fn report_for(db: State, now: Moment, month: YearMonth) -> Report {
  claim if succeeds { result.month == month }
  claim if succeeds and db.closings.row(month) is some(closing) { shows(result, closing.bill) }
  claim if succeeds and not db.is_closed(month) and tally.complete_bill(db, month) is some(bill) {
    shows(result, bill)
  }

  report_with(db, now, month, carrying.brought_into(db, month))
}

// A closed month has its bill, and makes no use of `brought`.
fn report_with(db: State, now: Moment, month: YearMonth, brought: Carries) -> Report {
  proved require db.is_closed(month) or brought.come_into(db, month)

  // An open month brings in what the one before carried on, and shows what the next will bring in.
  claim if succeeds and not db.is_closed(month) {
    every row in result.rows {
      row.brought_in.liters()?.units == ledger.brought_in(db, row.lab_id, month)
        and if row.recovery is some(recovery) {
          row.brought_in == :known(recovery.brought_in)
            and ledger.of(db).carries_on(row.lab_id, month, recovery.brought_in.units)
              == recovery.carried_on.units
        }
    }
  }

  complete = if db.is_closed(month) {
    db.closings.get(month)?.bill
  } else {
    tally.bill_with(db, month, brought)
  }

  factor = complete?.factor else costs.working_factor(db, month)
  rows = complete?.lines.map(billed_row) else tally.rows(db, month, factor, brought)
  proof ledger_lemmas.own_factor_comes_first(ledger.of(db), month)
  prove if not db.is_closed(month) { factor == ledger.of(db).factor(month) }
  prove every row in rows {
    if not db.is_closed(month) and row.recovery is some(recovery) {
      ledger.of(db).gives_recovery(row.lab_id, month, factor, recovery)
    }
  }

  prove every row in rows {
    if not db.is_closed(month) and row.recovery is some(recovery) {
      ledger.of(db).carries_on(row.lab_id, month, recovery.brought_in.units)
        == recovery.carried_on.units
    }
  } by {
    if row.recovery is some(shown) {
      ledger_lemmas.carries_on_as_shown(ledger.of(db), row.lab_id, month, shown)
    }
  }

  Report {
    month,
    stage: stage_of(db, now, month, is_complete: complete is not none),
    currency: calendar.started_books(db).currency,
    costs: complete?.costs else tally.costs_so_far(db, month),
    bought: complete?.bought else tally.bought(db, month),
    factor,
    rows,
  }
}

// Whether a report has this bill's figures, with each lab's beside its own name.
pub spec fn shows(report: Report, bill: Bill) -> Bool {
  report.costs == bill.costs
    and report.bought == bill.bought
    and report.factor == bill.factor
    and report.rows.size == bill.lines.size
    and every i, line in bill.lines {
      row = report.rows[i]
      row.lab_id == line.lab_id
        and row.lab_name == line.lab_name
        and row.account_code == line.account_code
        and row.brought_in == :known(line.recovery.brought_in)
        and row.taken == line.recovery.taken
        and row.recovery == line.recovery
        and row.charge == line.charge
    }
}

fn stage_of(db: State, now: Moment, month: YearMonth, is_complete: Bool) -> Stage {
  if db.is_closed(month) { return :closed }
  if month == calendar.present_month(db, now) { return :running }
  if is_complete and db.follows_closed_months(month) { :ready } else { :waiting }
}

fn billed_row(line: Line) -> Row {
  Line { lab_id, lab_name, account_code, recovery, charge } = line
  Recovery { brought_in, taken, .. } = recovery
  Row { lab_id, lab_name, account_code, brought_in: :known(brought_in), taken, recovery, charge }
}
