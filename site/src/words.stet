// How weights and dates are written, in the reader's language.
import locale
import time
import ../../share/kilos { Kilos }

pub fn kg(weight: Kilos) -> Text { "{locale.number(weight, max_decimals: 1)} kg" }

pub fn day(date: time.Date) -> Text { locale.date(date, :month_and_day) }
