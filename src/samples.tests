// Dates, trips and goods for the tests, all in June 2027. This file has no tests of its own.
import time
import ../share/airports { Airport }
import ../share/goods { Goods, Item }
import ../share/kilos { BagKilos, ParcelKilos }
import ../share/trip { Flight, Trip }

pub fn june(day: Int) -> time.Date { time.Date.of(2027, 6, day) else panic("not in June") }

pub fn hour(hours: Int) -> time.TimeOfDay {
  time.TimeOfDay.of(hours, 0, 0) else panic("no such hour")
}

// A `clock` such as "14:00", on a day in June. It doesn't depend on `Trip.departure`.
pub fn saudi_time(day: Int, clock: Str) -> Moment {
  time.parse("{june(day)}T{clock}:00+03:00") else panic("no such time")
}

// It lands on June 11.
pub fn flight(to: Airport, limit: BagKilos, collects_bag: Bool = true) -> Flight {
  Flight { id: Int(to), number: number_to(to), to, lands_on: june(11), limit, collects_bag }
}

table number_to(airport: Airport) -> Str {
  :cgk => "GA 981"
  :upg => "GA 610"
  else => "GA 100"
}

// It leaves Jeddah on June 10 at 14:00.
pub fn trip_by(bag_weight: BagKilos, flights: [Flight]) -> Trip {
  Trip { bag_weight, leaves_on: june(10), leaves_at: hour(14), flights }
}

pub fn to_jakarta(bag_weight: BagKilos, limit: BagKilos = 30) -> Trip {
  trip_by(bag_weight, [flight(:cgk, limit)])
}

// The bag is collected in Jakarta, and goes on to land in Makassar on June 12, with a limit of 20
// kg. As on the form, the last flight doesn't say that it's collected.
pub fn to_makassar(bag_weight: BagKilos, jakarta_limit: BagKilos = 30) -> Trip {
  onward = Flight { ..flight(:upg, 20, collects_bag: false), lands_on: june(12) }
  trip_by(bag_weight, [flight(:cgk, jakarta_limit), onward])
}

pub fn gifts(weight: ParcelKilos, destination: Airport) -> Goods {
  dates = Item { id: 1, quantity: 3, name: "Box of Ajwa dates" }
  Goods { weight, destination, contents: [dates, Item { id: 2, name: "Prayer mat" }] }
}
