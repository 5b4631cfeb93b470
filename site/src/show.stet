// How the page writes each kind of figure.
import locale
import time
import ../../share/units { CubicMeters, Factor, Liters, Money }
import ../../src/account { Signature }

// This stands for a figure that isn't known yet.
const unknown = "–"

pub fn percent(fraction: F64?) -> Text { locale.percent(fraction else return unknown, decimals: 1) }

pub fn liters(amount: Liters?) -> Text {
  known = amount else return unknown
  "{locale.number(known, decimals: 1)} L"
}

pub fn gas(amount: CubicMeters) -> Text { "{locale.number(amount, decimals: 2)} m³" }

pub fn factor(amount: Factor?) -> Text {
  known = amount else return unknown
  "{locale.number(known, max_decimals: 4)} m³/L"
}

pub fn money(amount: Money?, currency: Str) -> Text {
  locale.money(amount else return unknown, currency, decimals: 2)
}

// A rise or a fall has its sign, and no change has none.
pub fn difference(amount: Money?, currency: Str) -> Text {
  known = amount else return unknown
  sign = if known > 0 { "+" } else if known < 0 { "−" } else { "" }
  "{sign}{money(known.abs(), currency)}"
}

// What `amount` comes to for each liter.
pub fn price(amount: Money, volume: Liters?, currency: Str) -> Text {
  each_liter =
    amount.mul_div_decimal(Liters(1), volume else return unknown, :half_up) else return unknown
  "{money(each_liter, currency)}/L"
}

// Costs and rates go by what was used. Where nothing is carried, that's just what was taken.
pub fn used_or_taken(has_carry: Bool) -> Str {
  if has_carry { "used" } else { "taken" }
}

// This follows the reader's locale. The server doesn't know that, so its warnings use `day_name`.
pub fn day(date: time.Date) -> Text { locale.date(date, :month_and_day) }

pub fn signature(signed: Signature) -> Text { "{signed.name} on {locale.moment_date(signed.at)}" }
