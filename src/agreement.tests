// Takes drawn steps on the real server and in the plain books. They have to allow the same steps,
// so a server that refused too much would fail, and then show the same figures.
import calls { Edit, ExportCall, Seen }
import time { YearMonth }
import server/scenarios { TestClient, kill, start }
import ../share/units { CubicMeters, Liters, Money }
import ./account { Signature }
import ./checklist
import ./closing
import ./corrections { Reopened }
import ./costs { PurchaseDetails }
import ./fills { FillDetails, ListedFill }
import ./helpers { Team, close_call, edit_lab_call, january, quarter, set_terms }
import ./institute { Institute }
import ./main { play }
import ./meters { ListedMeter, MeterDetails }
import ./plain_books { PlainBooks, PlainFill, PlainMeter, Span }
import ./readings { ReadingEntry }
import ./reports
import ./run_outs { LastingFill }
import ./state { FillMonths }

type Lab = Int where 0 <= it <= 1
type Month = Int where 0 <= it <= 2
type Pick = Int where 0 <= it <= 3
type Amount = Int where 1 <= it <= 90
type Lasting = Int where 1 <= it <= 4
type Who = own_manager | facility_manager | other_manager
data Drawn { start: Pick, first: Month, last: Month? }

type Step =
  | add_fill(Who, Lab, Month, Amount, Lasting)
  | edit_fill(Who, Lab, Month, to: Month, Amount, Lasting?)
  | delete_fill(Who, Lab, Month)
  | mark(Who, Lab, filled: Month, Month)
  | undo(Who, Lab, filled: Month, Month)
  | quench_and_edit(Lab, Month, Amount, to: Month, Lasting?)
  | set_limit(Who, Lab, Lasting)
  | read(Who, meter: Pick, Month, Amount?)
  | add_meter(Lab, Drawn)
  | edit_meter(Pick, Drawn)
  | delete_meter(Pick)
  | buy(Month, Amount)
  | close(Month)
  | reopen(Month)
  | catch_up_and_close
  | correct(Lab, Amount)
  | crash

type Steps = List<Step> where it.size <= 24

data Run { facility: TestClient, teams: List<Team>, books: PlainBooks }

fn Run.new() -> Run {
  Institute { facility, nmr, epr } = Institute()
  for month in quarter { set_terms(facility, month, recycling_cost: 1, factor: 0.5) }
  var run = Run { facility, teams: [epr, nmr], books: PlainBooks {} }
  for lab in 0..2 {
    span = Span { start: 1_000, first: 0, last: none }
    run.books.meters.push(PlainMeter { lab, id: run.teams[lab].meter_id, span })
    run.take_step(:set_limit(:facility_manager, lab, 3))
  }

  run
}

fn Run.take_step(edit self, step: Step) {
  match step {
    :add_fill(who, lab, month, liters, months) => {
      fill = PlainFill { lab, month, liters, months }
      is_allowed = who is not :other_manager and @books.add_fill(fill)
      attempt(@client(who, lab), Server.fills.add(@teams[lab].id, details_of(fill)), is_allowed)
    }
    :edit_fill(who, lab, month, to, liters, months) => {
      (listed, was) = @first_fill(lab, month) else return
      now = PlainFill { lab, month: to, liters, months: months else was.months }
      is_allowed = who is not :other_manager and @books.replace_fill(was, now)
      change = Edit.of(listed.details, details_of(now))
      call = Server.fills.update(listed.lab_id, quarter[month], listed.id, change)
      attempt(@client(who, lab), call, is_allowed)
    }
    :delete_fill(who, lab, month) => {
      (listed, was) = @first_fill(lab, month) else return
      is_allowed = who is not :other_manager and @books.replace_fill(was, none)
      attempt(@client(who, lab), Server.fills.delete(Seen.of(listed)), is_allowed)
    }
    :mark(who, lab, filled, month) => {
      (listed, fill) = @first_fill(lab, filled) else return
      is_allowed = who is not :other_manager and @books.mark(fill, month)
      call = Server.run_outs.mark(listed.lab_id, quarter[month], @seen_in(month, lab, listed))
      attempt(@client(who, lab), call, is_allowed)
    }
    :undo(who, lab, filled, month) => {
      (listed, fill) = @first_fill(lab, filled) else return
      is_allowed = who is not :other_manager and @books.undo(fill, month)
      call = Server.run_outs.undo(listed.lab_id, quarter[month], @seen_in(month, lab, listed))
      attempt(@client(who, lab), call, is_allowed)
    }
    :quench_and_edit(lab, month, amount, to, months) => {
      @take_step(:add_fill(:own_manager, lab, month, amount, 3))
      @take_step(:mark(:own_manager, lab, month, min(month + amount % 2, 2)))
      @take_step(:edit_fill(:own_manager, lab, month, to, amount, months))
    }
    :set_limit(who, lab, limit) => {
      call = edit_lab_call(@facility, @teams[lab].id, details => details.fill_limit = limit)
      if who is :facility_manager {
        @books.limits[lab] = limit
        _ = @facility.send(call)
      } else {
        expect @client(who, lab).send(call) fails e and e.kind is :forbidden
      }
    }
    :read(who, at, month, amount) => @read(who, at, month, amount.map(gas => 995 + gas))
    :add_meter(lab, drawn) => {
      span = span_of(drawn)
      call = Server.meters.add(@teams[lab].id, meter_details(span))
      if not @books.may_add_meter(span) { return attempt(@facility, call, false) }
      @books.meters.push(PlainMeter { lab, id: @facility.send(call), span })
    }
    :edit_meter(at, drawn) => {
      listed = @listed_meter(at) else return
      change = Edit.of(listed.details, meter_details(span_of(drawn)))
      is_allowed = @books.edit_meter(at, span_of(drawn))
      attempt(@facility, Server.meters.update(listed.lab_id, listed.id, change), is_allowed)
    }
    :delete_meter(at) => {
      listed = @listed_meter(at) else return
      is_allowed = @books.delete_meter(at)
      attempt(@facility, Server.meters.delete(Seen.of(listed)), is_allowed)
    }
    :buy(month, cost) => {
      details = PurchaseDetails { supplier: "Boreal", liters: 10, cost: Money(cost) }
      is_allowed = @books.buy(month, cost)
      attempt(@facility, Server.costs.add_purchase(quarter[month], details), is_allowed)
    }
    :close(month) => {
      is_allowed = @books.close(month)
      attempt(@facility, close_call(@facility, quarter[month]), is_allowed)
    }
    :reopen(month) => {
      closed = @facility.send(Server.checklist.read(quarter[month])).closed
      seen = Seen.of(closed else Signature { name: "", at: Moment.epoch() })
      is_allowed = @books.reopen(month)
      attempt(@facility, Server.closing.reopen(quarter[month], seen, "A typo"), is_allowed)
    }
    :catch_up_and_close => @catch_up_and_close()
    :correct(lab, amount) => {
      if @books.closed == 0 { @catch_up_and_close() }
      month = Month.of(@books.closed - 1) else return
      @take_step(:reopen(month))
      @take_step(:add_fill(:own_manager, lab, month, amount, 1 + amount % @books.limits[lab]))
      @take_step(:buy(month, amount))
      @take_step(:close(month))
    }
    :crash => {
      kill()
      start([])
    }
  }
}

// Chance alone would seldom get a month closed.
fn Run.catch_up_and_close(edit self) {
  month = Month.of(@books.closed) else return
  for at in 0..@books.meters.size {
    if @books.meters[at].dial_after(month) is none {
      @read(:own_manager, at, month, @books.meters[at].dial_after(month - 1).map(dial => dial + 7))
    }
  }

  for lab in 0..2 {
    @take_step(:add_fill(:own_manager, lab, month, 20 + 5 * lab, min(1 + lab, @books.limits[lab])))
  }

  @take_step(:close(month))
}

fn Run.read(edit self, who: Who, at: Int, month: Int, dial: Int?) {
  meter = copy @books.meters.get(at) else return
  shown = if meter.span.has(month) { meter.dial_after(month) } else { none }
  call = Server.readings.enter(
    @teams[meter.lab].id,
    meter.id,
    quarter[month],
    Edit.of(entry(shown), entry(dial)),
  )
  is_allowed = who is not :other_manager and @books.read(at, month, dial)
  attempt(@client(who, meter.lab), call, is_allowed)
}

fn Run.expect_same_figures(self) {
  for month, shown in @teams[0].manager.send(Server.reports.past_year()) {
    expect (shown.stage is :closed) == (month < @books.closed)
    expect shown.costs.helium == Money(@books.spent[month])
    list = @facility.send(Server.checklist.read(quarter[month]))
    @expect_same_corrections(month, list.reopenings)
    if month >= @books.closed { @expect_marks_named(month, list.warnings) }
    for lab, team in @teams {
      @books.expect_row(lab, month, shown.row_of(team.id), quarter)
      @expect_same_lasting_fills(lab, month)
      has_meter = @books.meters.any(meter => meter.lab == lab and meter.span.has(month))
      figures = @books.figures(lab, month)
      used = figures?.used() else 0
      has_carry = @books.brought_in(lab, month) != some(0) or figures?.carried_on != some(0)
      (name, verb) = (["EPR", "NMR"][lab], if has_carry { "used" } else { "took" })
      named = list.warnings.filter(it => it.starts_with(name) and it.contains("had no meter"))
      expect named.size == (if not has_meter and used > 0 { 1 } else { 0 })
      expect named.all(
        it => it.starts_with("{name} {verb} {Liters.units(used)} L and had no meter")
      )
    }
  }
}

// The facility manager is warned of every mark, and a lab of none but its own.
fn Run.expect_marks_named(self, month: Int, warnings: [Text]) {
  marked = @books.fills.filter(fill => fill.ran_out == month)
  expect about_marks(warnings) == marked.map(mark_warning).sorted()
  for lab, team in @teams {
    expect about_marks(team.manager.send(Server.checklist.read(quarter[month])).warnings)
      == marked.filter(fill => fill.lab == lab).map(mark_warning).sorted()
  }
}

fn about_marks(warnings: [Text]) -> List<Text> {
  warnings.filter(it => it.contains("run out")).sorted()
}

fn mark_warning(fill: PlainFill) -> Text {
  (name, day) = (["EPR", "NMR"][fill.lab], ["Jan 1", "Feb 1", "Mar 1"][fill.month])
  months = ["January", "February", "March", "April", "May", "June"]
  last = months[fill.month..][..fill.months].last() else panic("a fill lasts a month at least")
  "{name} has a fill marked as run out: the {fill.liters}.0 L of {day}, which was due to last through {last} 2027."
}

fn Run.expect_same_lasting_fills(self, lab: Int, month: Int) {
  lasting = copy @teams[lab].logbook(quarter[month]).lasting
  shown = lasting.map(fill => plain_fill(lab, fill.details, fill.ran_out))
  expected = @books.fills.filter(fill => fill.lab == lab and fill.is_listed_in(month))
  expect shown.size == expected.size
  expect shown.all(fill => shown.count(it => it == fill) == expected.count(it => it == fill))
  expect lasting.all(fill => fill.ran_out_this_month() == (fill.ran_out == quarter[month]))
  expect lasting.sum(fill => fill.allowance).units == @books.allowance(lab, month)
}

// Every bill that a month has had was taken back, apart from one that still stands.
fn Run.expect_same_corrections(self, month: Int, reopenings: [Reopened]) {
  bills = @books.bills.filter(bill => bill.month == month)
  expect reopenings.size == bills.size - (if month < @books.closed { 1 } else { 0 })
  for i, reopened in reopenings {
    listed = reopened.correction?.labs else panic("the bill wasn't kept")
    for lab, team in @teams {
      (was, now) = (bills[i].totals[lab], bills.get(i + 1).map(next => next.totals[lab]))
      line = listed.first_where(it => it.lab_id == team.id) else {
        expect was == 0 and (now else 0) == 0
        continue
      }

      expect line.old_total == was and line.new_total == now
      expect line.difference == now.map(total => total - was)
    }
  }
}

// A refusal has to be one that explains itself, and not a broken rule or a panic.
fn attempt<T: Owned>(person: TestClient, call: ExportCall<T>, is_allowed: Bool) {
  if is_allowed {
    _ = person.send(call)
  } else {
    expect person.send(call) fails e and e.kind is :invalid | :not_found
  }
}

fn Run.client(self, who: Who, lab: Int) -> TestClient {
  match who {
    :own_manager => @teams[lab].manager
    :facility_manager => @facility
    :other_manager => @teams[1 - lab].manager
  }
}

fn Run.first_fill(self, lab: Int, month: Int) -> (ListedFill, PlainFill)? {
  listed = copy try @teams[lab].logbook(quarter[month]).fills.first()
  (listed, plain_fill(lab, listed.details, listed.ran_out))
}

fn plain_fill(lab: Int, details: FillDetails, ran_out: YearMonth?) -> PlainFill {
  PlainFill {
    lab,
    month: january.months_until(details.date.year_month()),
    liters: details.liters.to_int(:down),
    months: details.months,
    ran_out: ran_out.map(month => january.months_until(month)),
  }
}

// A caller can make up a line for a fill that the month doesn't list.
fn Run.seen_in(self, month: Int, lab: Int, fill: ListedFill) -> Seen<LastingFill> {
  ListedFill { id, details, ran_out, .. } = fill
  made_up = LastingFill { id, details, months_left: 1, allowance: 0, ran_out, marked_by: none }
  Seen.of(@teams[lab].logbook(quarter[month]).lasting.first_where(it => it.id == id) else made_up)
}

fn Run.listed_meter(self, at: Int) -> ListedMeter? {
  meter = try @books.meters.get(at)
  all_listed = @facility.send(Server.meters.list(@teams[meter.lab].id))
  copy all_listed.first_where(listed => listed.id == meter.id) else panic("the meter is gone")
}

fn details_of(fill: PlainFill) -> FillDetails {
  date = quarter[fill.month].first_day()
  FillDetails { date, liters: Liters(fill.liters), months: FillMonths(fill.months) }
}

fn entry(dial: Int?) -> ReadingEntry { ReadingEntry { dial: dial.map(it => CubicMeters(it)) } }

fn span_of(drawn: Drawn) -> Span {
  Span { start: [1_000, 1_000, 990, 1_010][drawn.start], first: drawn.first, last: drawn.last }
}

fn meter_details(span: Span) -> MeterDetails {
  MeterDetails {
    name: "Hall",
    start: CubicMeters(span.start),
    first_month: quarter[span.first],
    last_month: span.last.map(last => quarter[last]),
  }
}

test "the server allows what the plain books do, and bills as they do" (steps: Steps)
    with scenarios {
  set_time_limit(5m)
  play(() => {
    var run = Run()
    for step in steps {
      run.take_step(step)
      run.expect_same_figures()
    }
  })
}
