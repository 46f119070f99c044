// A pilgrim's way home: their bag's own weight, and each flight that it takes.
import time
import ./airports { Airport }
import ./kilos { BagKilos, Kilos }

pub const max_flights = 6

// Saudi Arabia's clocks are this far ahead of UTC all year.
const saudi_offset = 3h

// A day begins in eastern Indonesia no later than at any other airport on the list.
const eastern_indonesia_offset = 9h

pub type FlightNumber = Text
  where not it.is_blank() and it.char_count() <= 10, "Enter a flight number, such as GA 981."

// A flight starts where the one before it landed. Its id only tells a form's rows apart.
pub data Flight {
  key id: Int,
  number: FlightNumber,
  to: Airport,
  lands_on: time.Date,
  limit: BagKilos,
  collects_bag: Bool = false,
}

pub fn Flight.has_landing_day_begun(self, now: Moment) -> Bool {
  now + eastern_indonesia_offset >= @lands_on.start_of_day()
}

pub type Flights = List<Flight> where 1 <= it.size <= max_flights, "Enter from 1 to 6 flights."

pub data Trip {
  bag_weight: BagKilos,
  is_offering: Bool = true,
  origin: Airport = :jed,
  leaves_on: time.Date,
  leaves_at: time.TimeOfDay,
  flights: Flights,
}

pub fn Trip.departure(self) -> Moment { @leaves_on.at(@leaves_at) - saudi_offset }

pub fn Trip.has_left(self, now: Moment) -> Bool { now >= @departure() }

// Flights are counted from 0, and a flight's position is called its leg.
pub fn Trip.start_of(self, leg: Int) -> Airport {
  if leg == 0 { @origin } else { @flights[leg - 1].to }
}

// What's left of a flight's limit after the bag alone. It's negative if the bag is over.
pub fn Trip.allowance_left(self, leg: Int) -> Kilos { @flights[leg].limit - @bag_weight }

// Everyone collects their bag after their last flight, whatever that flight says.
pub fn Trip.collects_after(self, leg: Int) -> Bool {
  leg == @flights.size - 1 or @flights[leg].collects_bag
}

// The last flight that a parcel for `destination` would ride. It's none if the bag is never
// collected there, even if it passes through.
pub fn Trip.last_leg_to(self, destination: Airport) -> Int? {
  claim if result is some(last) { 0 <= last < @flights.size and @unloads(last, destination) }
  claim every leg in 0..(result else @flights.size) { not @unloads(leg, destination) }

  for leg, flight in @flights {
    if flight.to == destination and @collects_after(leg) { return leg }
  }

  none
}

// The flight that brings a parcel to `destination`.
pub fn Trip.flight_to(self, destination: Airport) -> Flight? {
  // The rules and the code both call this, so only this claim would notice a mistake in it.
  claim result == if @last_leg_to(destination) is some(last) { some(@flights[last]) } else { none }

  @flights[try @last_leg_to(destination)]
}

// Whether the pilgrim has their bag in hand at `airport` after this flight.
pub spec fn Trip.unloads(self, leg: Int, airport: Airport) -> Bool {
  @flights.get(leg) is some(flight)
    and flight.to == airport
    and (flight.collects_bag or leg + 1 == @flights.size)
}
