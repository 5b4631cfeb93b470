// How the page writes each kind of figure.
import locale
import time
import ../../share/units { CubicMeters, Liters }
import ../../src/account { Signature }

pub fn liters(amount: Liters) -> Text { "{locale.number(amount, decimals: 1)} L" }
pub fn gas(amount: CubicMeters) -> Text { "{locale.number(amount, decimals: 2)} m³" }

pub fn day(date: time.Date) -> Text { locale.date(date, :month_and_day) }

pub fn signature(signed: Signature) -> Text { "{signed.name} on {locale.moment_date(signed.at)}" }
