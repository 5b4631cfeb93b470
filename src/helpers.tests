// The steps that scenes share. institute.tests has the books that they start from, and main.tests
// has `play`, which runs one.
//
// A helper whose name ends in `_call` returns the call that a screen would make now, without
// sending it. That's for a test that sends it late, as someone else, or in a race.
import calls { Edit, ExportCall, Seen }
import tasks
import test_tabs { BrowserTab }
import time { YearMonth }
import server/scenarios {
  Checkpoint, Reply, TestClient, anonymous, as_user, becomes_true, checkpoint, last_as_reply,
}
import ../share/units { CubicMeters, Factor }
import ./account
import ./books { Settings }
import ./checklist
import ./closing
import ./costs { PurchaseDetails, TermsEntry }
import ./fills { FillDetails }
import ./labs { LabDetails }
import ./logbook { Logbook }
import ./meters { MeterDetails }
import ./people
import ./readings { ReadingEntry }
import ./reports
import ./reset
import ./roles { Role }
import ./run_outs
import ./state { Cost, Dial, FillMonths, Volume }

// A scene begins on March 1, 2027.
pub const january = YearMonth { year: 2027, month: 1 }
pub const february = YearMonth { year: 2027, month: 2 }
pub const march = YearMonth { year: 2027, month: 3 }
pub const quarter = [january, february, march]

// Returns the code in the newest mail to them, which starts with that or with a link that ends in
// it.
pub fn mailed_code(name: Str, since: Checkpoint) -> Text {
  to_them: Text = "MAIL {name.lower_ascii()}@example.com"
  expect becomes_true(20s, () => not since.outgoing_calls(to_them).is_empty())
  line = copy last_as_reply(since.outgoing_calls(to_them)).body.lines()[0]
  Text(line.cut('#').1 else line)
}

// The settings in `play` add an admin, who is `signed_in("admin")`.
pub fn signed_in(name: Str) -> TestClient {
  signing_in = Server.account.sign_in("{name}@example.com", "a-password")
  as_user(name).with_login(anonymous().post_call(signing_in))
}

pub fn sign_in_by_form(tab: BrowserTab, name: Str, password: Str) {
  tab.type("Email", "{name}@example.com")
  tab.type("Password", password)
  tab.click("Sign in")
}

// Returns someone whom the facility manager has invited, and their account's id.
pub fn invited(name: Str, role: Role = :lab_manager) -> (TestClient, Text) {
  (admin, since) = (signed_in("admin"), checkpoint())
  _ = admin.send(Server.people.invite(name, "{name}@example.com", role))
  anonymous().send(Server.reset.set_password(mailed_code(name, since), "a-password"))
  (signed_in(name), id_of(admin, name))
}

pub fn id_of(staff: TestClient, name: Str) -> Text {
  everyone = staff.send(Server.people.list())
  copy (everyone.first_where(it => it.email == "{name}@example.com") else panic("not listed")).id
}

pub fn start_books(facility: TestClient, first_month: YearMonth = january) {
  settings = Settings { first_month, currency: "EUR", time_zone: "UTC" }
  facility.send(Server.books.start(settings))
}

// Replaces whatever terms the month has.
pub fn set_terms(
  facility: TestClient,
  month: YearMonth,
  recycling_cost: Cost?,
  factor: Factor? = 0.75,
) {
  saved = facility.send(Server.costs.read(month)).terms
  change = Edit.of(saved, TermsEntry { recycling_cost, factor })
  _ = facility.send(Server.costs.set_terms(month, change))
}

pub fn buy(facility: TestClient, month: YearMonth, liters: Volume, cost: Cost) {
  purchase = PurchaseDetails { supplier: "Boreal", liters, cost }
  facility.send(Server.costs.add_purchase(month, purchase))
}

pub fn close_call(facility: TestClient, month: YearMonth) -> ExportCall<()> {
  Server.closing.close(Seen.of(facility.send(Server.reports.one(month))))
}

pub fn close(facility: TestClient, month: YearMonth) { facility.send(close_call(facility, month)) }

pub fn reopen(facility: TestClient, month: YearMonth) {
  closed = facility.send(Server.checklist.read(month)).closed else panic("it's closed")
  facility.send(Server.closing.reopen(month, Seen.of(closed), "A typo"))
}

pub fn edit_lab_call(
  facility: TestClient,
  lab_id: Text,
  change: fn(edit LabDetails),
) -> ExportCall<LabDetails> {
  all_labs = facility.send(Server.labs.list())
  saved = all_labs.first_where(lab => lab.id == lab_id)?.details else panic("it's listed")
  var edited = copy saved
  change(edit edited)
  Server.labs.update(lab_id, Edit.of(saved, edited))
}

pub fn edit_lab(facility: TestClient, lab_id: Text, change: fn(edit LabDetails)) {
  _ = facility.send(edit_lab_call(facility, lab_id, change))
}

// A lab, the meter that its readings go to if it has one, and whoever keeps its logbook.
pub data Team { id: Text, meter_id: Text = "", manager: TestClient }

// The lab has a manager of its own, and a meter that starts January at 1,000 m³.
pub fn add_team(facility: TestClient, name: Str, manager_name: Str) -> Team {
  (manager, manager_id) = invited(manager_name)
  details = LabDetails { name, account_code: "K-{name}", manager_ids: [manager_id] }
  id = facility.send(Server.labs.add(details))
  meter = MeterDetails { name: "{name} hall", start: 1_000, first_month: january }
  Team { id, meter_id: facility.send(Server.meters.add(id, meter)), manager }
}

// The lab has no meter, and the facility manager keeps its logbook.
pub fn add_lab(facility: TestClient, details: LabDetails) -> Team {
  Team { id: facility.send(Server.labs.add(details)), manager: facility }
}

// Returns the same team, with its readings going to the new meter.
pub fn add_meter(
  facility: TestClient,
  team: Team,
  first_month: YearMonth,
  start: Dial = 0,
) -> Team {
  meter = MeterDetails { name: "Cellar", start, first_month }
  Team { ..team, meter_id: facility.send(Server.meters.add(team.id, meter)) }
}

pub fn retire_meter(facility: TestClient, team: Team, last_month: YearMonth) {
  all_meters = facility.send(Server.meters.list(team.id))
  saved = all_meters.first_where(it => it.id == team.meter_id)?.details else panic("it's listed")
  change = Edit.of(saved, MeterDetails { ..saved, last_month })
  _ = facility.send(Server.meters.update(team.id, team.meter_id, change))
}

pub fn Team.logbook(self, month: YearMonth) -> Logbook {
  @manager.send(Server.logbook.read(@id, month))
}

// The call from a screen that shows no reading yet.
pub fn Team.first_reading_call(self, month: YearMonth, dial: Dial) -> ExportCall<ReadingEntry> {
  Server.readings.enter(
    @id,
    @meter_id,
    month,
    Edit.of(ReadingEntry { dial: none }, ReadingEntry { dial }),
  )
}

// Replaces whatever reading there is.
pub fn Team.enter_reading(self, month: YearMonth, dial: Dial?) {
  book = @logbook(month)
  saved = book.meters.first_where(meter => meter.id == @meter_id)?.entry else panic("it's in use")
  change = Edit.of(saved, ReadingEntry { dial })
  _ = @manager.send(Server.readings.enter(@id, @meter_id, month, change))
}

pub fn Team.add_fill(self, month: YearMonth, liters: Volume, months: FillMonths = 1) {
  @manager.send(Server.fills.add(@id, FillDetails { date: month.first_day(), liters, months }))
}

// In these four, `at` is the fill's place among the lasting fills that the month's logbook lists.
pub fn Team.mark_call(self, month: YearMonth, at: Int = 0) -> ExportCall<()> {
  Server.run_outs.mark(@id, month, Seen.of(@logbook(month).lasting[at]))
}

pub fn Team.undo_call(self, month: YearMonth, at: Int = 0) -> ExportCall<()> {
  Server.run_outs.undo(@id, month, Seen.of(@logbook(month).lasting[at]))
}

pub fn Team.mark(self, month: YearMonth, at: Int = 0) { @manager.send(@mark_call(month, at)) }
pub fn Team.undo(self, month: YearMonth, at: Int = 0) { @manager.send(@undo_call(month, at)) }

// Enters the readings that come to these liters in each month from January on, for the meter that
// `add_team` gives and a factor of 0.75.
pub fn read_as_liquid(team: Team, returns: [Int]) {
  for at, month in quarter[..returns.size] {
    team.enter_reading(month, CubicMeters.units(100_000 + 75 * returns[..=at].sum()))
  }
}

// Sends two calls at once, and returns their replies. The scene is played several times, with the
// server's work in different orders. Either call may be refused, but neither may get a 500.
pub fn race(first: fn() -> Reply, second: fn() -> Reply) -> List<Reply> {
  replies =
    simulate(only: [], () => tasks.map_index(2, i => if i == 0 { first() } else { second() }))
  expect replies.all(reply => reply.status() < 500)
  replies
}
