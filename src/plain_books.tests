// The books as NOTES.md and README.md describe them, kept in plain lists. Labs and months are
// numbered from 0, and each change returns whether it's allowed. A fill is in whole liters, and
// what's worked out from the fills is in tenths.
import time { YearMonth }
import ../share/bill { Charge }
import ../share/report { Row }
import ../share/units { Money }
import ./tally { share_of }

pub data PlainFill { lab: Int, month: Int, liters: Int, months: Int = 1, ran_out: Int? = none }
pub data Span { start: Int, first: Int, last: Int? }

// `dials` has a reading for each month from the first on.
pub data PlainMeter { lab: Int, id: Text, span: Span, dials: List<Int> = [] }

// A bill that a month was closed with, which has each lab's total.
pub data PlainBill { month: Int, totals: List<Money> }

// The first `closed` months are closed. Recycling costs 1 a month, and the factor is 0.5.
pub data PlainBooks {
  fills: List<PlainFill> = [],
  meters: List<PlainMeter> = [],
  spent: List<Int> = [0, 0, 0],
  limits: List<Int> = [1, 1],
  closed: Int = 0,
  bills: List<PlainBill> = [],
}

pub fn Span.has(self, month: Int) -> Bool { @first <= month and month <= (@last else month) }

pub fn PlainFill.would_last_beyond(self, month: Int) -> Bool {
  covered = List.filled_by(@months, i => @month + i)
  covered.has(month) and covered.has(month + 1)
}

pub fn PlainFill.is_listed_in(self, month: Int) -> Bool {
  @would_last_beyond(month) and month <= (@ran_out else month)
}

pub fn PlainMeter.dial_after(self, month: Int) -> Int? {
  if month == @span.first - 1 { @span.start } else { @dials.get(month - @span.first) }
}

pub fn PlainBooks.add_fill(edit self, fill: PlainFill) -> Bool {
  is_allowed = fill.month >= @closed and fill.months <= @limits[fill.lab]
  if is_allowed { @fills.push(fill) }
  is_allowed
}

pub fn PlainBooks.replace_fill(edit self, was: PlainFill, now: PlainFill?) -> Bool {
  if was.month < @closed or (now?.month else was.month) < @closed { return false }
  if now is some(fill) and fill.months != was.months and fill.months > @limits[fill.lab] {
    return false
  }

  _ = @fills.remove(@position_of(was))
  if now is some(fill) {
    keeps_mark = was.ran_out is some(marked) and fill.would_last_beyond(marked)
    @fills.push(PlainFill { ..fill, ran_out: if keeps_mark { was.ran_out } else { none } })
  }

  true
}

pub fn PlainBooks.mark(edit self, fill: PlainFill, month: Int) -> Bool {
  is_allowed = month >= @closed and fill.is_listed_in(month) and fill.ran_out != month
  if is_allowed { @fills[@position_of(fill)].ran_out = month }
  is_allowed
}

pub fn PlainBooks.undo(edit self, fill: PlainFill, month: Int) -> Bool {
  is_allowed = month >= @closed and fill.ran_out == month
  if is_allowed { @fills[@position_of(fill)].ran_out = none }
  is_allowed
}

fn PlainBooks.position_of(self, fill: PlainFill) -> Int {
  @fills.find(fill) else panic("the server listed a fill that these books don't have")
}

pub fn PlainBooks.read(edit self, at: Int, month: Int, entered: Int?) -> Bool {
  if month < @closed or not @meters[at].span.has(month) { return false }
  edit meter = @meters[at]
  (earlier, later) = (meter.dial_after(month - 1), meter.dial_after(month + 1))
  index = month - meter.span.first
  dial = entered else {
    if later is none { meter.dials.truncate(min(index, meter.dials.size)) }
    return later is none
  }

  if earlier is none or dial < (earlier else 0) or dial > (later else dial) { return false }
  if index < meter.dials.size { meter.dials[index] = dial } else { meter.dials.push(dial) }
  true
}

pub fn PlainBooks.may_add_meter(self, span: Span) -> Bool {
  span.first >= @closed and span.has(span.first)
}

pub fn PlainBooks.edit_meter(edit self, at: Int, span: Span) -> Bool {
  PlainMeter { span: was, dials, .. } = @meters[at]
  fits_readings = dials.is_empty()
    or (span.first == was.first and span.start <= dials[0] and span.has(was.first + dials.size - 1))
  spares_closed = min(span.first, was.first) >= @closed
    or (span.first == was.first
      and span.start == was.start
      and min(span.last else 9, @closed - 1) == min(was.last else 9, @closed - 1))
  is_allowed = span.has(span.first) and fits_readings and spares_closed
  if is_allowed { @meters[at].span = span }
  is_allowed
}

pub fn PlainBooks.delete_meter(edit self, at: Int) -> Bool {
  if not @meters[at].dials.is_empty() { return false }
  _ = @meters.remove(at)
  true
}

pub fn PlainBooks.buy(edit self, month: Int, cost: Int) -> Bool {
  if month >= @closed { @spent[month] += cost }
  month >= @closed
}

pub fn PlainBooks.close(edit self, month: Int) -> Bool {
  if month != @closed or @charge(0, month) is none { return false }
  totals = List.filled_by(2, lab => @charge(lab, month)?.total() else panic("it can close"))
  @bills.push(PlainBill { month, totals })
  @closed += 1
  true
}

pub fn PlainBooks.reopen(edit self, month: Int) -> Bool {
  if month != @closed - 1 { return false }
  @closed -= 1
  true
}

pub fn PlainBooks.taken(self, lab: Int, month: Int) -> Int {
  @fills.filter(fill => fill.lab == lab and fill.month == month).sum(fill => 10 * fill.liters)
}

pub fn PlainBooks.allowance(self, lab: Int, month: Int) -> Int {
  @fills.filter(fill => fill.lab == lab and fill.month <= month).sum(fill => {
    months_left = List.filled_by(fill.months, i => fill.month + i).count(lasting => lasting > month)
    has_run_out = fill.ran_out is some(marked) and marked <= month
    if has_run_out { 0 } else { 10 * fill.liters * months_left / fill.months }
  })
}

fn PlainBooks.returned(self, lab: Int, month: Int) -> Int? {
  var gas = 0
  for meter in @meters.filter(it => it.lab == lab and it.span.has(month)) {
    gas += (try meter.dial_after(month)) - (try meter.dial_after(month - 1))
  }

  20 * gas
}

pub data PlainMonth { credited: Int, carried_on: Int, lost: Int }

pub fn PlainMonth.used(self) -> Int { @credited + @lost }

// This always starts from the first month, and takes no notice of which are closed.
pub fn PlainBooks.brought_in(self, lab: Int, month: Int) -> Int? {
  if month == 0 or @allowance(lab, month - 1) == 0 { return 0 }
  @figures(lab, month - 1)?.carried_on
}

pub fn PlainBooks.figures(self, lab: Int, month: Int) -> PlainMonth? {
  held = (try @brought_in(lab, month)) + @taken(lab, month)
  credited = min(try @returned(lab, month), held)
  carried_on = min(held - credited, @allowance(lab, month))
  PlainMonth { credited, carried_on, lost: held - credited - carried_on }
}

// The earliest missing reading that this month's figures depend on, if it's in an earlier month.
pub fn PlainBooks.waits_for(self, lab: Int, month: Int) -> Int? {
  var earliest: Int? = none
  for earlier in reverse 0..month {
    if @allowance(lab, earlier) == 0 { break }
    if @returned(lab, earlier) is none { earliest = earlier }
  }

  earliest
}

// There are two labs, in order of name.
pub fn PlainBooks.charge(self, lab: Int, month: Int) -> Charge? {
  labs = [try @figures(0, month), try @figures(1, month)]
  (used, lost) = (labs.map(it => it.used()), labs.map(it => it.lost))
  if used.sum() == 0 { return none }
  Charge {
    helium: share_of(Money(@spent[month]), if lost.sum() > 0 { lost } else { used }, lab),
    recycling: share_of(1, used, lab),
  }
}

// A row of the real books has to have the same figures, and be there for just the same labs.
pub fn PlainBooks.expect_row(self, lab: Int, month: Int, found: Row?, calendar: [YearMonth]) {
  has_meter = @meters.any(meter => meter.lab == lab and meter.span.has(month))
  brought_in = @brought_in(lab, month)
  expect (found is not none) == (has_meter or @taken(lab, month) > 0 or brought_in != some(0))
  row = found else return
  expect row.taken.units == @taken(lab, month) and row.brought_in.liters()?.units == brought_in
  if @waits_for(lab, month) is some(unread) {
    expect row.brought_in == :waits_for(calendar[unread])
  }

  expect row.recovery.map(it => PlainMonth {
    credited: it.credited.units,
    carried_on: it.carried_on.units,
    lost: it.lost().units,
  }) == @figures(lab, month)

  expect row.charge == @charge(lab, month)
}
