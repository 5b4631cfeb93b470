// Each lab's gas return meters.
import calls { Edit, Seen }
import fields
import time { YearMonth }
import server/backend { Now, Staff, Tx, User }
import ../share/months { month_name }
import ./access
import ./calendar
import ./state { Dial, Meter, Name, Reading, ReadingKey, State }

pub data MeterDetails {
  name: Name,
  start: Dial,
  first_month: YearMonth,
  last_month: YearMonth? = none,
}

pub data ListedMeter { key id: Text, lab_id: Text, details: MeterDetails }

pub MeterDetails is fields.Fields
pub ListedMeter is fields.Fields

export query list(user: User, db: State, lab_id: Text) -> List<ListedMeter> {
  lab = access.lab(db, user, lab_id)
  db.meters_of(lab.id).map(((id, meter)) => ListedMeter { id, lab_id, details: details_of(meter) })
}

export mutation add(
  _: Staff,
  edit db: State,
  edit tx: Tx,
  lab_id: Text,
  details: MeterDetails,
) -> Text {
  _ = db.lab(lab_id)
  id = tx.new_id()
  save(edit db, tx.now, lab_id, id, details)
  id
}

export mutation update(
  _: Staff,
  edit db: State,
  now: Now,
  lab_id: Text,
  id: Text,
  change: Edit<MeterDetails>,
) -> MeterDetails {
  details = change.over(details_of(db.meter(lab_id, id)))
  save(edit db, now, lab_id, id, details)
  details
}

export mutation delete(_: Staff, edit db: State, seen: Seen<ListedMeter>) {
  ListedMeter { id, lab_id, .. } = seen.value
  seen.check_unchanged(ListedMeter { id, lab_id, details: details_of(db.meter(lab_id, id)) })
  if db.readings.count_under((lab_id, id)) > 0 {
    fail calls.invalid("A meter that has readings can't be deleted. Give it a last month instead.")
  }

  check_spares_closed_months(db, lab_id, id, none)
  db.meters.remove((lab_id, id))
}

fn details_of(meter: Meter) -> MeterDetails {
  Meter { name, start, first_month, last_month } = meter
  MeterDetails { name, start, first_month, last_month }
}

fn save(edit db: State, now: Moment, lab_id: Str, id: Str, details: MeterDetails) {
  MeterDetails { name, start, first_month, last_month } = details
  calendar.check_in_books(db, now, first_month)
  if last_month is some(last) {
    calendar.check_in_books(db, now, last)
    if last < first_month {
      fail calls.invalid("The last month can't be before the first.", field: "last_month")
    }
  }

  meter = Meter { name, start, first_month, last_month }
  check_spares_closed_months(db, lab_id, id, meter)
  check_fits_readings(meter, db.readings.all().under((lab_id, id)).to_list())
  db.meters.put((lab_id, id), meter)
}

fn check_spares_closed_months(db: State, lab_id: Str, id: Str, changed: Meter?) {
  if db.closed_month_upset_by(db.meters.get((lab_id, id)), changed) is some(month) {
    fail calendar.closed_refusal(month)
  }
}

fn check_fits_readings(meter: Meter, readings: [(ReadingKey, Reading)]) {
  ((_, _, first_month), first) = readings.first() else return
  if meter.first_month != first_month {
    fail calls.invalid("Its readings begin in {month_name(first_month)}.", field: "first_month")
  }

  if meter.start > first.dial {
    fail calls.invalid("That's more than its first reading, of {first.dial} m³.", field: "start")
  }

  if not readings.all(((key, _)) => meter.is_in_use(key.2)) {
    fail calls.invalid("It has a reading from after that month.", field: "last_month")
  }
}
