// A line for every month, newest first, for the whole institute or for one lab.
import fields
import time { YearMonth }
import server/backend { Now, User }
import ../share/report { Report, Stage }
import ../share/units { Liters, Money }
import ./access
import ./calendar
import ./reports
import ./state { State }

pub data Summary {
  month: YearMonth,
  stage: Stage,
  taken: Liters,
  used: Liters?,
  lost: Liters?,
  rate: F64?,
  total: Money?,
  currency: Text,
}

pub Summary is fields.Fields

export query of_institute(user: User, db: State, now: Now) -> List<Summary> {
  access.check_shares_bill(db, user)
  newest_first(db, now).map(whole => summary_of(whole))
}

// This leaves out the months in which the lab had no part.
export query of_lab(user: User, db: State, now: Now, lab_id: Text) -> List<Summary> {
  lab = access.lab(db, user, lab_id)
  newest_first(db, now).filter_map(whole => {
    row = try whole.row_of(lab.id)
    some(Summary {
      ..summary_of(whole),
      taken: row.taken,
      used: row.recovery?.used(),
      lost: row.recovery?.lost(),
      rate: row.rate(),
      total: row.charge?.total(),
    })
  })
}

fn newest_first(db: State, now: Moment) -> List<Report> {
  reports.in_order(db, now, calendar.all_months(db, now)).reversed()
}

fn summary_of(whole: Report) -> Summary {
  Summary {
    month: whole.month,
    stage: whole.stage,
    taken: whole.taken(),
    used: whole.used(),
    lost: whole.lost(),
    rate: whole.rate(),
    total: whole.costs.total(),
    currency: whole.currency,
  }
}
