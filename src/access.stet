// Who may see and do what. An export that's only for facility managers takes `Staff`. Every other
// one asks this module, and doesn't test the user itself.
import calls
import time { YearMonth }
import server/backend { Staff, User }
import server/private_rows { Reader }
import ../share/months { months_back }
import ../share/units { CubicMeters, Liters }
import ./allowance_proof
import ./dials
import ./ledger
import ./roles { Role }
import ./state { Dial, Fill, FillKey, Lab, RunOut, Stamp, State, spent_age }

pub fn runs_facility(user: User) -> Bool { user.role >= Role.facility_manager.rank }

// Those who share the bill may see all of it: the costs, and every lab's totals and charge.
pub fn check_shares_bill(db: State, user: User) {
  claim succeeds == shares_bill(db, user)

  if not shares_bill(db, user) {
    fail calls.forbidden("You haven't been given a lab yet. Ask the facility manager.")
  }
}

pub fn shares_bill(db: State, user: User) -> Bool {
  claim result
    == (user.role >= Role.facility_manager.rank
      or any (_, saved) in db.labs.entries() { saved.manager_ids.has(user.id) })

  runs_facility(user) or not db.labs_of(user.id).is_empty()
}

// A lab whose logbook the caller may read and write. Only the next two functions can make one.
pub check OwnLab { pub readonly id: Text, pub readonly saved: Lab, reader: Reader }
  where reader.owner == id

pub fn lab(db: State, user: User, id: Str) -> OwnLab {
  claim succeeds
    == (db.labs.get(id) is some(found)
      and (user.role >= Role.facility_manager.rank or found.manager_ids.has(user.id)))
  claim if succeeds { result.id == id and result.reader.owner == id }

  if db.labs.get(id) is some(saved) and may_open(user, saved) {
    return OwnLab { id, saved, reader: private_rows.read_as(id) }
  }

  fail calls.not_found("That isn't one of your labs.")
}

pub fn lab_for_staff(db: State, _: Staff, id: Str) -> OwnLab {
  claim if succeeds { result.id == id and result.reader.owner == id }

  OwnLab { id, saved: db.lab(id), reader: private_rows.read_as(id) }
}

// By name.
pub fn openable_lab_ids(db: State, user: User) -> List<Text> {
  db.labs_by_name().filter(((_, saved)) => may_open(user, saved)).map(((id, _)) => copy id)
}

fn may_open(user: User, saved: Lab) -> Bool {
  runs_facility(user) or saved.manager_ids.has(user.id)
}

pub fn OwnLab.fill(self, db: State, month: YearMonth, id: Str) -> Fill? {
  stored = try db.fills.get((@id, month, id))
  stored.read(@reader)
}

// `filled` is the fill's own month.
pub fn OwnLab.run_out(self, db: State, filled: YearMonth, id: Str) -> RunOut? {
  stored = try db.run_outs.get((@id, filled, id))
  stored.read(@reader)
}

// What a meter showed at the beginning of its first month.
pub fn OwnLab.first_dial(self, db: State, meter_id: Str) -> Dial? {
  dials.start_of(db, @reader, meter_id)
}

pub fn OwnLab.dial_at_start(self, db: State, meter_id: Str, month: YearMonth) -> Dial? {
  dials.at_start(db, @reader, meter_id, month)
}

pub fn OwnLab.dial_at_end(self, db: State, meter_id: Str, month: YearMonth) -> Dial? {
  dials.at_end(db, @reader, meter_id, month)
}

pub fn OwnLab.reading_stamp(self, db: State, meter_id: Str, month: YearMonth) -> Stamp? {
  dials.entered(db, @reader, meter_id, month)
}

// The bill needs each lab's totals, and these three give away nothing else about its logbook.
pub fn total_taken(db: State, lab_id: Str, month: YearMonth) -> Liters {
  claim result.units == ledger.of(db).taken(lab_id, month)

  var total = Liters(0)
  for (_, stored) in db.fills_of(lab_id, month) {
    fill = stored.read(private_rows.read_as(lab_id)) else panic("a fill is saved under its owner")
    total += fill.liters
  }

  total
}

// The most that the lab may carry on. Other labs aren't shown this, but only what it does carry on.
pub fn total_allowance(db: State, lab_id: Str, month: YearMonth) -> Liters {
  claim result.units == ledger.of(db).allowance(lab_id, month)

  var total = Liters(0)
  for age in 0..spent_age {
    invariant total.units == allowance_proof.allowance_under_age(ledger.of(db), lab_id, month, age)

    filled = months_back(month, age)
    proof allowance_proof.allowance_grows_by_month(ledger.of(db), lab_id, month, filled)
    total += allowance_from_month(db, lab_id, filled, month)
  }

  proof allowance_proof.older_fills_add_nothing(ledger.of(db), lab_id, month)
  total
}

fn allowance_from_month(db: State, lab_id: Str, filled: YearMonth, month: YearMonth) -> Liters {
  proved require filled.months_until(month) >= 0
  claim result.units == allowance_proof.allowance_from_month(ledger.of(db), lab_id, filled, month)

  var total = Liters(0)
  own = db.fills_of(lab_id, filled)
  for at, (key, stored) in own {
    invariant total.units == own[..at].sum(entry => ledger.of(db).allowance_from(entry, month))

    fill = stored.read(private_rows.read_as(lab_id)) else panic("a fill is saved under its owner")
    part = fill.allowance(filled.months_until(month))
    prove ledger.months_in(stored) == fill.months and ledger.liters_in(stored) == fill.liters.units
    prove part.units == ledger.unmarked_allowance(stored, filled, month)
    if part > 0 and not has_run_out(db, key, month) { total += part }
  }

  total
}

fn has_run_out(db: State, key: FillKey, month: YearMonth) -> Bool {
  stored = db.run_outs.get(key) else return false
  mark = stored.read(private_rows.read_as(key.0)) else panic("a mark is saved under its owner")
  mark.month <= month
}

// This is none while a reading is missing.
pub fn total_gas(db: State, lab_id: Str, month: YearMonth) -> CubicMeters? {
  claim (result is not none) == ledger.of(db).is_read(lab_id, month)
  claim if result is some(gas) { gas.units == ledger.of(db).gas(lab_id, month) }

  reader = private_rows.read_as(lab_id)
  var total = CubicMeters(0)
  for ((_, meter_id), _) in db.meters_in_use(lab_id, month) {
    start = try dials.at_start(db, reader, meter_id, month)
    end = try dials.at_end(db, reader, meter_id, month)
    total += end - start
  }

  total
}
