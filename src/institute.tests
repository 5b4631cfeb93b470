// The small institute in which most scenes take place.
import calls { Edit, ExportCall, Seen }
import time { YearMonth }
import server/scenarios { TestClient }
import ./account { signed_in }
import ./books { Settings }
import ./costs { PurchaseDetails, TermsEntry }
import ./fills { FillDetails }
import ./labs { LabDetails }
import ./logbook { Logbook }
import ./meters { MeterDetails }
import ./people { invited }
import ./readings { ReadingEntry }
import ./state { Cost, Dial, FillMonths, Volume }
import ./closing
import ./reports
import ./checklist
import ./run_outs

// A scene begins on March 1, 2027.
pub const january = YearMonth { year: 2027, month: 1 }
pub const february = YearMonth { year: 2027, month: 2 }
pub const march = YearMonth { year: 2027, month: 3 }

// A lab, its meter, which starts January at 1,000 m³, and a client for its manager.
pub data Team { id: Text, meter_id: Text, manager: TestClient }

pub data Institute { facility: TestClient, nmr: Team, epr: Team }

// Ann manages the NMR lab, and Bo the EPR lab.
pub fn Institute.new() -> Institute {
  facility = signed_in("admin")
  start_books(facility)
  Institute {
    facility,
    nmr: add_team(facility, "NMR", "ann"),
    epr: add_team(facility, "EPR", "bo"),
  }
}

// NMR takes 300 L and loses 20, so it owes €1,600. EPR takes 100 L and loses 60, and owes €3,200.
pub fn Institute.complete_january(self) {
  @nmr.add_fill(january, 180)
  @nmr.add_fill(january, 120)
  @nmr.enter_reading(january, 1_210)
  @epr.add_fill(january, 100)
  @epr.enter_reading(january, 1_030)
  @enter_costs(january, helium: 4_000, recycling: 800)
}

// The call from a screen that shows the month as it is now.
pub fn Institute.close_call(self, month: YearMonth) -> ExportCall<()> {
  Server.closing.close(Seen.of(@facility.send(Server.reports.one(month))))
}

pub fn Institute.close(self, month: YearMonth) { @facility.send(@close_call(month)) }

pub fn Institute.retire_meter(self, team: Team, last_month: YearMonth?) {
  saved = copy @facility.send(Server.meters.list(team.id))[0].details
  change = Edit.of(saved, MeterDetails { ..saved, last_month })
  _ = @facility.send(Server.meters.update(team.id, team.meter_id, change))
}

// The factor is 0.75 m³ per liter.
pub fn Institute.enter_costs(self, month: YearMonth, helium: Cost, recycling: Cost) {
  purchase = PurchaseDetails { supplier: "Boreal", liters: 100, cost: helium }
  @facility.send(Server.costs.add_purchase(month, purchase))
  blank = TermsEntry { recycling_cost: none, factor: none }
  terms = TermsEntry { recycling_cost: recycling, factor: 0.75 }
  _ = @facility.send(Server.costs.set_terms(month, Edit.of(blank, terms)))
}

pub fn start_books(facility: TestClient, first_month: YearMonth = january) {
  settings = Settings { first_month, currency: "EUR", time_zone: "UTC" }
  facility.send(Server.books.start(settings))
}

// There's no recycling cost, so a month with no other entries can then close.
pub fn enter_terms(facility: TestClient, month: YearMonth) {
  blank = TermsEntry { recycling_cost: none, factor: none }
  terms = TermsEntry { recycling_cost: 0, factor: 0.75 }
  _ = facility.send(Server.costs.set_terms(month, Edit.of(blank, terms)))
}

pub fn close(facility: TestClient, month: YearMonth) {
  facility.send(Server.closing.close(Seen.of(facility.send(Server.reports.one(month)))))
}

pub fn reopen(facility: TestClient, month: YearMonth) {
  closed = facility.send(Server.checklist.read(month)).closed else panic("it's closed")
  facility.send(Server.closing.reopen(month, Seen.of(closed), "A typo"))
}

// The call from a facility manager's screen, which shows the lab as it is now.
pub fn limit_call(
  facility: TestClient,
  team: Team,
  fill_limit: FillMonths,
) -> ExportCall<LabDetails> {
  all_labs = facility.send(Server.labs.list())
  saved = all_labs.first_where(lab => lab.id == team.id)?.details else panic("it's listed")
  Server.labs.update(team.id, Edit.of(saved, LabDetails { ..saved, fill_limit }))
}

pub fn set_limit(facility: TestClient, team: Team, fill_limit: FillMonths) {
  _ = facility.send(limit_call(facility, team, fill_limit))
}

pub fn add_team(facility: TestClient, name: Str, manager_name: Str) -> Team {
  (manager, manager_id) = invited(manager_name)
  details = LabDetails { name, account_code: "K-{name}", manager_ids: [manager_id] }
  id = facility.send(Server.labs.add(details))
  meter = MeterDetails { name: "{name} hall", start: 1_000, first_month: january }
  Team { id, meter_id: facility.send(Server.meters.add(id, meter)), manager }
}

// Another institute, in which only Alpha has a meter and a manager. The others are just labs' ids.
pub data Trio { facility: TestClient, alpha: Team, beta: Text, gamma: Text }

// In January, Alpha and Beta each take 100 L, and Alpha's meter passes 60 m³ at 0.75 m³ per liter.
// 120 L are bought for €1,200, and recycling costs €200.
pub fn Trio.new() -> Trio {
  facility = signed_in("admin")
  start_books(facility)
  trio = Trio {
    facility,
    alpha: add_team(facility, "Alpha", "ann"),
    beta: facility.send(Server.labs.add(LabDetails { name: "Beta" })),
    gamma: facility.send(Server.labs.add(LabDetails { name: "Gamma" })),
  }

  for lab_id in [trio.alpha.id, trio.beta] { trio.add_fill(lab_id, 100) }
  trio.alpha.enter_reading(january, 1_060)
  purchase = PurchaseDetails { supplier: "Boreal", liters: 120, cost: 1_200 }
  facility.send(Server.costs.add_purchase(january, purchase))
  trio.set_recycling_cost(200)
  trio
}

pub fn Trio.add_fill(self, lab_id: Text, liters: Volume) {
  @facility.send(Server.fills.add(lab_id, FillDetails { date: january.first_day(), liters }))
}

pub fn Trio.add_meter(self, lab_id: Text, passing: Dial) {
  meter = MeterDetails { name: "Cellar", start: 0, first_month: january }
  team = Team {
    id: lab_id,
    meter_id: @facility.send(Server.meters.add(lab_id, meter)),
    manager: @facility,
  }

  team.enter_reading(january, passing)
}

pub fn Trio.set_recycling_cost(self, recycling_cost: Cost) {
  saved = @facility.send(Server.costs.read(january)).terms
  change = Edit.of(saved, TermsEntry { recycling_cost, factor: 0.75 })
  _ = @facility.send(Server.costs.set_terms(january, change))
}

pub fn Team.logbook(self, month: YearMonth) -> Logbook {
  @manager.send(Server.logbook.read(@id, month))
}

// The call from a screen that shows no reading yet.
pub fn Team.first_reading(self, month: YearMonth, dial: Dial) -> ExportCall<ReadingEntry> {
  Server.readings.enter(
    @id,
    @meter_id,
    month,
    Edit.of(ReadingEntry { dial: none }, ReadingEntry { dial }),
  )
}

// Replaces whatever reading there is.
pub fn Team.enter_reading(self, month: YearMonth, dial: Dial?) {
  change = Edit.of(@logbook(month).meters[0].entry, ReadingEntry { dial })
  _ = @manager.send(Server.readings.enter(@id, @meter_id, month, change))
}

pub fn Team.add_fill(self, month: YearMonth, liters: Volume, months: FillMonths = 1) {
  @manager.send(Server.fills.add(@id, FillDetails { date: month.first_day(), liters, months }))
}

// These two are calls from the month's logbook as it is now, for the first fill that it lists.
pub fn Team.mark_call(self, month: YearMonth) -> ExportCall<()> {
  Server.run_outs.mark(@id, month, Seen.of(@logbook(month).lasting[0]))
}

pub fn Team.undo_call(self, month: YearMonth) -> ExportCall<()> {
  Server.run_outs.undo(@id, month, Seen.of(@logbook(month).lasting[0]))
}

pub fn Team.mark(self, month: YearMonth) { @manager.send(@mark_call(month)) }
pub fn Team.undo(self, month: YearMonth) { @manager.send(@undo_call(month)) }
