// The warnings before closing. None stops a month from closing, but each is often a sign of a
// mistake.
import time { YearMonth }
import server/backend { User }
import ../share/months { day_name, month_name, months_ahead }
import ../share/report { Report, Row }
import ./access { OwnLab }
import ./fills { FillDetails }
import ./readings
import ./run_outs { LastingFill }
import ./state { State }

// All of a month's warnings that this user may see, in the order that they're shown.
pub fn about(db: State, user: User, report: Report) -> List<Text> {
  var found: List<Text?> = [unfinished_month_warning(report), purchases_warning(report)]
  for row in report.rows {
    found.push(no_meter_warning(db, row, report.month))
    found.push(extra_gas_warning(row))
  }

  // The day of a reading and a mark are parts of a lab's logbook, so other labs aren't told.
  for lab_id in access.openable_lab_ids(db, user) {
    lab = access.lab(db, user, lab_id)
    found.push(early_reading_warning(db, lab, report.month))
    for fill in run_outs.lasting(db, lab, report.month) {
      found.push(mark_warning(lab, fill, report.month))
    }
  }

  found.filter_map(warning => copy warning)
}

fn unfinished_month_warning(report: Report) -> Text? {
  if report.stage is not :running { return none }
  "The month isn't over, and labs can't add to it once it's closed."
}

// With nothing lost, purchases are shared by use, so there's nothing to warn of.
fn purchases_warning(report: Report) -> Text? {
  lost = try report.lost()
  if lost == 0 { return none }
  if report.bought == 0 {
    return "Helium was lost, but no purchases have been entered."
  }

  if report.bought <= lost * 2 { return none }
  "Only {lost} L was lost, and the labs that lost it pay for all {report.bought} L bought."
}

fn no_meter_warning(db: State, row: Row, month: YearMonth) -> Text? {
  used = try row.recovery?.used()
  if used == 0 or not db.meters_in_use(row.lab_id, month).is_empty() { return none }
  verb = if row.has_carry() { "used" } else { "took" }
  "{row.lab_name} {verb} {used} L and had no meter in use, so all of it counts as lost."
}

fn extra_gas_warning(row: Row) -> Text? {
  excess = try row.recovery?.excess()
  if excess <= 0 { return none }
  "{row.lab_name} returned {excess} L more than {row.credit_limit_in_words()}. The extra earns no credit."
}

fn early_reading_warning(db: State, lab: OwnLab, month: YearMonth) -> Text? {
  is_early = db.meters_of(lab.id).any(((key, _)) => readings.is_early(db, lab, key.1, month))
  if not is_early { return none }
  "{lab.saved.name} read a meter well before the month's end."
}

// A mark moves a loss into its month, which can shift costs to the other labs in later ones.
fn mark_warning(lab: OwnLab, fill: LastingFill, month: YearMonth) -> Text? {
  if not fill.ran_out_this_month() { return none }
  FillDetails { date, liters, .. } = fill.details
  last = months_ahead(month, fill.months_left)
  "{lab.saved.name} has a fill marked as run out: the {liters} L of {day_name(date)}, which was due to last through {month_name(last)}."
}
