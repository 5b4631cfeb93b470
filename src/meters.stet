// Each lab's gas return meters.
import calls { Edit, Seen }
import fields
import time { YearMonth }
import server/backend { Now, Staff, Tx, User }
import ../share/months { month_name }
import ./access { OwnLab }
import ./calendar
import ./dials { Meter }
import ./invariants
import ./state { Dial, Name, State }

pub data MeterDetails {
  name: Name,
  start: Dial,
  first_month: YearMonth,
  last_month: YearMonth? = none,
}

pub data ListedMeter { key id: Text, lab_id: Text, details: MeterDetails }

pub MeterDetails is fields.Fields
pub ListedMeter is fields.Fields

export query list(user: User, db: State, lab_id: Text) -> List<ListedMeter> {
  lab = access.lab(db, user, lab_id)
  db.meters_of(lab.id).map(((key, _)) => listed(db, lab, key.1))
}

export mutation add(
  staff: Staff,
  edit db: State,
  edit tx: Tx,
  lab_id: Text,
  details: MeterDetails,
) -> Text {
  lab = access.lab_for_staff(db, staff, lab_id)
  id = tx.new_id()
  save(edit db, tx.now, lab, id, details)
  id
}

export mutation update(
  staff: Staff,
  edit db: State,
  now: Now,
  lab_id: Text,
  id: Text,
  change: Edit<MeterDetails>,
) -> MeterDetails {
  lab = access.lab_for_staff(db, staff, lab_id)
  details = change.over(listed(db, lab, id).details)
  save(edit db, now, lab, id, details)
  details
}

export mutation delete(staff: Staff, edit db: State, seen: Seen<ListedMeter>) {
  ListedMeter { id, lab_id, .. } = seen.value
  seen.check_unchanged(listed(db, access.lab_for_staff(db, staff, lab_id), id))
  if db.readings.count_under((lab_id, id)) > 0 {
    fail calls.invalid("A meter that has readings can't be deleted. Give it a last month instead.")
  }

  check_spares_closed_months(db, lab_id, id, none)
  db.meters.remove((lab_id, id))
}

fn listed(db: State, lab: OwnLab, id: Str) -> ListedMeter {
  meter = db.meter(lab.id, id)
  Meter { name, first_month, last_month, .. } = meter
  start = lab.first_dial(db, id) else panic("the meter was just found")
  ListedMeter { id, lab_id: lab.id, details: MeterDetails { name, start, first_month, last_month } }
}

pub fn save(edit db: State, now: Moment, lab: OwnLab, id: Str, details: MeterDetails) {
  claim if succeeds and invariants.hold(old db) and (old db).labs.row(lab.id) is not none {
    invariants.hold(db)
  }

  MeterDetails { name, start, first_month, last_month } = details
  calendar.check_in_books(db, now, first_month)
  if last_month is some(last) {
    calendar.check_in_books(db, now, last)
    if last < first_month {
      fail calls.invalid("The last month can't be before the first.", field: "last_month")
    }
  }

  meter = Meter(name, start, first_month, last_month)
  check_spares_closed_months(db, lab.id, id, meter)
  check_fits_readings(db, lab, id, meter, start)
  db.meters.put((lab.id, id), meter)
}

fn check_spares_closed_months(db: State, lab_id: Str, id: Str, changed: Meter?) {
  if db.closed_month_upset_by(db.meters.get((lab_id, id)), changed) is some(month) {
    fail calendar.closed_refusal(month)
  }
}

fn check_fits_readings(db: State, lab: OwnLab, id: Str, meter: Meter, start: Dial) {
  keys = db.readings.all().under((lab.id, id)).keys()
  (_, _, first_month) = keys.first() else return
  if meter.first_month != first_month {
    fail calls.invalid("Its readings begin in {month_name(first_month)}.", field: "first_month")
  }

  if lab.dial_at_end(db, id, first_month) is some(first) and start > first {
    fail calls.invalid("That's more than its first reading, of {first} m³.", field: "start")
  }

  if not keys.all(key => meter.is_in_use(key.2)) {
    fail calls.invalid("It has a reading from after that month.", field: "last_month")
  }
}
