// What the server saves. rules.stet says how it may change, and access.stet who may see it.
import calls
import time { Date, YearMonth }
import unicode
import server/members
import server/private_rows { Private }
import server/saved_state
import server/store
import ../share/bill { Bill }
import ../share/months { month_before }
import ../share/units { CubicMeters, Factor, Liters, Money }
import ./roles { Role }
import ./rules

// A form shows the message that follows each `where`.
pub type UserName = Text
  where not it.is_blank() and it.char_count() <= 100, "Enter a name of up to 100 characters."

pub type Name = Text
  where not it.is_blank() and it.char_count() <= 60, "Enter a name of up to 60 characters."

pub type AccountCode = Text where it.char_count() <= 30, "Keep the code to 30 characters."

pub type Currency = Text
  where it.size == 3 and it.bytes.all(letter => letter is 'A'..='Z'), "Enter three capital letters."

pub data Books { first_month: YearMonth, currency: Currency, time_zone: Text }

pub data Lab { name: Name, account_code: AccountCode, manager_ids: List<Text> }

// What a meter shows, which is all the gas that has ever gone through it.
pub type Dial = CubicMeters where 0 <= it < 100_000_000, "Enter the m³ that the meter shows."

// `start` is what it showed at the beginning of its first month.
pub data Meter { name: Name, start: Dial, first_month: YearMonth, last_month: YearMonth? }

pub fn Meter.is_in_use(self, month: YearMonth) -> Bool {
  @first_month <= month and (if @last_month is some(last) { month <= last } else { true })
}

// Who did something, and when.
pub data Stamp { user_id: Text, at: Moment }

// What a meter showed at the end of a month.
pub data Reading { dial: Dial, entered: Stamp }

// A lab, one of its meters, and a month.
pub type ReadingKey = (Text, Text, YearMonth)

pub type Volume = Liters where 0 < it <= 100_000, "Enter from 0.1 to 100,000 liters."
pub type Note = Text where it.char_count() <= 200, "Keep this to 200 characters."

// Some liquid that a lab took.
pub data Fill { date: Date, liters: Volume, note: Note, entered: Stamp }

// A lab, a month, and an id.
pub type FillKey = (Text, YearMonth, Text)

pub type Cost = Money where 0 <= it <= 1_000_000_000, "Enter an amount from 0 to 1,000,000,000."

pub data Purchase { supplier: Name, liters: Volume, cost: Cost }

// A month can't close until it has both of these.
pub data Terms { recycling_cost: Cost?, factor: Factor? }

// A closed month keeps its bill, so that no later release can work it out differently.
pub data Closing { bill: Bill, closed: Stamp }

pub type Reason = Text
  where not it.is_blank() and it.char_count() <= 200, "Say why, in up to 200 characters."

pub data Reopening { reason: Reason, reopened: Stamp }

pub type State {
  pub books: Books? = none,
  pub names: store.Table<Text, UserName> = store.Table(),        // by user id
  pub labs: store.Table<Text, Lab> = store.Table(),              // by id
  pub meters: store.Table<(Text, Text), Meter> = store.Table(),  // by lab and id
  pub readings: store.Table<ReadingKey, Reading> = store.Table(),
  pub fills: store.Table<FillKey, Private<Fill>> = store.Table(),
  pub purchases: store.Table<(YearMonth, Text), Purchase> = store.Table(),  // by month and id
  pub terms: store.Table<YearMonth, Terms> = store.Table(),
  pub closings: store.Table<YearMonth, Closing> = store.Table(),
  pub reopenings: store.Table<(YearMonth, Text), Reopening> = store.Table(),  // by month and id
}

pub State is store.Tables

pub fn State.lab(self, id: Str) -> Lab {
  @labs.get(id) else fail calls.not_found("There's no such lab. It may have been deleted.")
}

pub fn State.labs_by_name(self) -> List<(Text, Lab)> {
  @labs.all().to_list().sorted_by(((_, lab)) => unicode.name_key(lab.name))
}

// The labs that this person manages, with their ids.
pub fn State.labs_of(self, user_id: Str) -> List<(Text, Lab)> {
  @labs_by_name().filter(((_, lab)) => lab.manager_ids.has(user_id))
}

pub fn State.meter(self, lab_id: Str, id: Str) -> Meter {
  @meters.get((lab_id, id)) else fail calls.not_found("That meter has been deleted.")
}

pub fn State.meters_of(self, lab_id: Str) -> List<(Text, Meter)> {
  @meters.all().under(lab_id).to_list().map(((key, meter)) => (key.1, meter))
}

pub fn State.meters_in_use(self, lab_id: Str, month: YearMonth) -> List<(Text, Meter)> {
  @meters_of(lab_id).filter(((_, meter)) => meter.is_in_use(month))
}

// What a meter showed as a month began. It's none until the month before has been read.
pub fn State.dial_at_start(self, key: ReadingKey) -> Dial? {
  (lab_id, meter_id, month) = key
  meter = try @meters.get((lab_id, meter_id))
  if month == meter.first_month { return meter.start }
  @readings.get((lab_id, meter_id, month_before(month)))?.dial
}

// The lab and the id of each meter that still needs its reading for this month.
pub fn State.unread_meters(self, month: YearMonth) -> List<(Text, Text)> {
  // A rule and the code that keeps it both call this, so only this claim would notice a slip in it.
  claim result.is_empty() == every key: (Text, Text) {
    if @meters.row(key) is some(meter) and meter.is_in_use(month) {
      @readings.row((key.0, key.1, month)) is not none
    }
  }

  unread = @meters.all().to_list().filter(((key, meter)) => {
    meter.is_in_use(month) and not @readings.has((key.0, key.1, month))
  })

  unread.map(((key, _)) => copy key)
}

pub fn State.has_terms(self, month: YearMonth) -> Bool {
  @terms.get(month) is some(entered)
    and entered.recycling_cost is not none
    and entered.factor is not none
}

pub fn State.is_closed(self, month: YearMonth) -> Bool { @closings.has(month) }

// Whether no month before this one is still open.
pub fn State.follows_closed_months(self, month: YearMonth) -> Bool {
  month == @books?.first_month or @is_closed(month_before(month))
}

// The first closed month that would differ if a meter were added, edited or removed in this way.
pub fn State.closed_month_upset_by(self, was: Meter?, now: Meter?) -> YearMonth? {
  @closings.all().keys().first_where(month => {
    (was?.is_in_use(month) else false) != (now?.is_in_use(month) else false)
      or (was?.first_month == month and was?.start != now?.start)
  })
}

pub const database = saved_state.Database<State>.new()

// Users sign in with an email address that they've shown is theirs. Their session is in a cookie.
pub const store_options: saved_state.Options = saved_state.Options {
  members: members.Options {
    token_transport: :cookie,
    names: :confirmed_emails,
    // This lets a facility manager who leaves be disabled by another.
    top_role: Role.facility_manager.rank,
  },
}

pub State is saved_state.Stored {
  keeps_members = true
  keeps_jobs = true
  staff_role = Role.facility_manager.rank

  // These run after every change, and are proved for every mutation, even one that's added later.
  fn rules(before: State, after: State, edit tx: saved_state.Tx) {
    // A new table won't compile until it's listed here, as a reminder to give it a rule.
    State {
      books: _,
      names: _,
      labs: _,
      meters: _,
      readings: _,
      fills: _,
      purchases: _,
      terms: _,
      closings: _,
      reopenings: _,
    } = after

    runs_facility = tx.role >= Role.facility_manager.rank

    kept_facility = tx.keeps_rule(
      "only a facility manager changes the facility's own records",
      runs_facility or rules.leaves_facility_alone(before, after, tx.user_id),
    )
    proved require kept_facility

    kept_own_labs = tx.keeps_rule(
      "a lab manager changes only their own labs' entries",
      runs_facility or rules.changes_only_own_labs(before, after, tx.user_id),
    )
    proved require kept_own_labs

    kept_closed = tx.keeps_rule(
      "nothing in a closed month changes",
      rules.leaves_closed_months_alone(before, after),
    )
    proved require kept_closed

    kept_readings = tx.keeps_rule(
      "a month can't close with a reading missing",
      rules.closes_with_every_reading(before, after),
    )
    proved require kept_readings

    kept_order = tx.keeps_rule(
      "months close in order, and reopen in reverse",
      rules.closes_in_order(before, after),
    )
    proved require kept_order

    kept_record =
      tx.keeps_rule("every reopening stays on record", rules.records_reopenings(before, after))
    proved require kept_record

    // This one is only checked as each change is made.
    tx.guard_rule(
      "a month closes with the bill that its entries give",
      rules.closes_with_right_bill(before, after),
    )
  }

  // These run after every change too, and on all the rows when a new release starts.
  fn invariants(before: State, after: State, edit checks: saved_state.Checks) {
    checks.guard_rule(
      "a meter never runs backward or skips a month",
      rules.keeps_meters_in_step(before, after),
    )
  }
}
