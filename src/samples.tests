// Trips and goods for the tests. A scene starts on March 1, 2027, at 09:00 UTC.
import time
import ../share/airports { Airport }
import ../share/goods { Goods, Item }
import ../share/kilos { BagKilos, ParcelKilos }
import ../share/trip { Flight, Trip }

pub fn march(day: Int) -> time.Date { time.Date.of(2027, 3, day) else panic("not in March") }

pub fn flight(to: Airport, limit: BagKilos, collects_bag: Bool = true) -> Flight {
  Flight { id: Int(to), number: "GA {900 + Int(to)}", to, lands_on: march(5), limit, collects_bag }
}

// It leaves Jeddah on March 4 at 21:30, which is 18:30 UTC.
pub fn trip_by(bag_weight: BagKilos, flights: [Flight]) -> Trip {
  leaves_at = time.TimeOfDay { hour: 21, minute: 30, second: 0, ms: 0 }
  Trip { bag_weight, leaves_on: march(4), leaves_at, flights }
}

// When those trips leave. It's written out, so that it doesn't depend on `Trip.departure`.
pub fn sample_departure() -> Moment { time.parse("2027-03-04T18:30:00Z") else never }

// The limit is 30 kg to Jakarta, where the bag is collected, and then 20 kg to Makassar.
pub fn to_makassar(bag_weight: BagKilos) -> Trip {
  trip_by(bag_weight, [flight(:cgk, 30), flight(:upg, 20)])
}

pub fn gifts(weight: ParcelKilos, destination: Airport) -> Goods {
  dates = Item { id: 1, quantity: 3, name: "Box of Ajwa dates" }
  Goods { weight, destination, contents: [dates, Item { id: 2, name: "Prayer mat" }] }
}
