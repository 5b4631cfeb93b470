// How the page writes each kind of figure.
import locale
import ../../share/units { CubicMeters }

pub fn gas(amount: CubicMeters) -> Text { "{locale.number(amount, decimals: 2)} m³" }
