// The rows that the server saves, apart from meters and readings, which are in dials.stet.
part of state

// A form shows the message that follows each `where`.
pub type UserName = Text
  where not it.is_blank() and it.char_count() <= 100, "Enter a name of up to 100 characters."

pub type Name = Text
  where not it.is_blank() and it.char_count() <= 60, "Enter a name of up to 60 characters."

pub type AccountCode = Text where it.char_count() <= 30, "Keep the code to 30 characters."

pub type Currency = Text
  where it.size == 3 and it.bytes.all(letter => letter is 'A'..='Z'), "Enter three capital letters."

pub data Books { first_month: YearMonth, currency: Currency, time_zone: Text }

// How long a fill lasts, counting the month of its date.
pub type FillMonths = Int where 1 <= it <= 12, "Enter from 1 to 12 months."

// `fill_limit` is the most months that one of its fills can be given.
pub data Lab {
  name: Name,
  account_code: AccountCode,
  manager_ids: List<Text>,
  fill_limit: FillMonths = 1,
}

// What a meter shows, which is all the gas that has ever gone through it.
pub type Dial = CubicMeters where 0 <= it < 100_000_000, "Enter the m³ that the meter shows."

// Who did something, and when.
pub data Stamp { user_id: Text, at: Moment }

// A lab, one of its meters, and a month.
pub type ReadingKey = (Text, Text, YearMonth)

pub type Volume = Liters where 0 < it <= 100_000, "Enter from 0.1 to 100,000 liters."
pub type Note = Text where it.char_count() <= 200, "Keep this to 200 characters."

// Some liquid that a lab took.
pub data Fill { date: Date, liters: Volume, note: Note, entered: Stamp, months: FillMonths = 1 }

// Even a fill of twelve months has none left after the month in which it's this old.
pub const spent_age = 11

// `age` is 0 in the month of the fill's date, 1 in the next, and so on.
pub fn Fill.months_left(self, age: Int) -> Int { max(@months - 1 - age, 0) }

// Whether the fill has begun by this month, and is due to end in a later one.
pub fn Fill.lasts_beyond(self, month: YearMonth) -> Bool {
  claim result == ledger.would_last_beyond(@date.year_month(), @months, month)

  0 <= @date.year_month().months_until(month) < @months - 1
}

// The fill's part of its lab's allowance unless it has run out, rounded down to 0.1 L.
pub fn Fill.allowance(self, age: Int) -> Liters {
  Liters.units(@liters.units * @months_left(age) / @months)
}

// A lab, a month, and an id.
pub type FillKey = (Text, YearMonth, Text)

// The mark on a fill that ran out before it was due to. It has a row of its own, since the fill's
// month may be closed by then.
pub data RunOut { month: YearMonth, marked: Stamp }

pub type Cost = Money where 0 <= it <= 1_000_000_000, "Enter an amount from 0 to 1,000,000,000."

pub data Purchase { supplier: Name, liters: Volume, cost: Cost }

// A month can't close until it has both of these.
pub data Terms { recycling_cost: Cost?, factor: Factor? }

// A closed month keeps its bill, so that no later release can work it out differently.
pub data Closing { bill: Bill, closed: Stamp }

pub type Reason = Text
  where not it.is_blank() and it.char_count() <= 200, "Say why, in up to 200 characters."

// The books' currency can change once no month is closed, so a bill that's kept needs its own.
pub data IssuedBill { bill: Bill, currency: Currency }

// `taken_back` is none for a reopening from before bills were kept.
pub data Reopening { reason: Reason, reopened: Stamp, taken_back: IssuedBill? = none }
