// A pilgrim's bag, with the parcels that they've accepted. A Bag that breaks a limit can't be made
// or read from the disk, so no mutation can save one.
import time
import ../share/airports { Airport }
import ../share/kilos { Kilos, ParcelKilos }
import ../share/trip { Trip }

// As much as a bag needs to know of a parcel.
pub data Cargo { weight: ParcelKilos, destination: Airport }

// `cargo` is by parcel id.
pub data Bag { trip: Trip, cargo: Map<Text, Cargo> = Map() } where misfit(trip, cargo) is none

pub type Misfit = not_collected(Airport) | over_limit(leg: Int)

// Says why this cargo can't go on this trip, or none if it can.
pub fn misfit(trip: Trip, cargo: Map<Text, Cargo>) -> Misfit? {
  claim (result is none) == is_safe(trip, cargo)

  for _, parcel in cargo {
    last = trip.last_leg_to(parcel.destination) else return :not_collected(parcel.destination)
    for leg in 0..=last {
      if carried_on(trip, cargo, leg) > trip.allowance_left(leg) { return :over_limit(leg) }
    }
  }

  none
}

pub fn all_but(cargo: Map<Text, Cargo>, id: Str) -> Map<Text, Cargo> {
  var rest = copy cargo
  rest.swap_remove(id)
  rest
}

// The weight of the parcels that ride this flight.
pub fn carried_on(trip: Trip, cargo: Map<Text, Cargo>, leg: Int) -> Kilos {
  claim result.units == tenths_aboard(trip, cargo, leg)

  Kilos.units(cargo.values().sum(parcel => tenths_on(trip, parcel, leg)))
}

fn tenths_on(trip: Trip, parcel: Cargo, leg: Int) -> Int {
  claim result == if rides(trip, parcel, leg) { parcel.weight.units } else { 0 }

  is_unloaded = trip.last_leg_to(parcel.destination) is some(last) and last < leg
  if is_unloaded { 0 } else { parcel.weight.units }
}

// This is negative if the bag is over that flight's limit by itself.
pub fn Bag.spare_on(self, leg: Int) -> Kilos {
  require 0 <= leg < @trip.flights.size

  @trip.allowance_left(leg) - carried_on(@trip, @cargo, leg)
}

pub fn Bag.least_spare(self) -> Kilos {
  var least = @spare_on(0)
  for leg in 1..@trip.flights.size { least = min(least, @spare_on(leg)) }

  least
}

// The heaviest parcel that this bag could still take to `destination`. It's none if the bag isn't
// collected there.
pub fn Bag.room_to(self, destination: Airport) -> Kilos? {
  claim (result is none) == (@trip.last_leg_to(destination) is none)
  claim if result is some(room) and @trip.last_leg_to(destination) is some(end) {
    (room == 0 or every leg in 0..=end { room <= @spare_on(leg) })
      and any leg in 0..=end { room >= @spare_on(leg) }
  }

  last = try @trip.last_leg_to(destination)
  var room = @spare_on(last)
  for leg in 0..last { room = min(room, @spare_on(leg)) }

  max(room, 0)
}

pub fn Bag.has_room_for(self, parcel: Cargo) -> Bool {
  @room_to(parcel.destination) is some(room) and parcel.weight <= room
}

// The room that would be left to `destination` if these other parcels were accepted too.
pub fn Bag.room_beside(self, others: Map<Text, Cargo>, destination: Airport) -> Kilos {
  claim if @trip.last_leg_to(destination) is some(end) {
    (result == 0 or every leg in 0..=end { result.units <= tenths_left(self, others, leg) })
      and any leg in 0..=end { result.units >= tenths_left(self, others, leg) }
  } else {
    result == 0
  }

  last = @trip.last_leg_to(destination) else return 0
  var room = @spare_beside(others, last)
  for leg in 0..last { room = min(room, @spare_beside(others, leg)) }

  max(room, 0)
}

// Whether all of these parcels could be accepted too.
pub fn Bag.has_room_for_all(self, others: Map<Text, Cargo>) -> Bool {
  claim result == @fits_with(others)

  var flights = 0
  for _, parcel in others {
    invariant 0 <= flights <= @trip.flights.size
    invariant every id, it in others {
      _rest.has(id) or (@trip.last_leg_to(it.destination) is some(end) and end < flights)
    }

    invariant flights == 0
      or any _, it in others { @trip.last_leg_to(it.destination) == flights - 1 }

    last = @trip.last_leg_to(parcel.destination) else return false
    flights = max(flights, last + 1)
  }

  for leg in 0..flights {
    invariant every earlier in 0..leg { tenths_left(self, others, earlier) >= 0 }

    if @spare_beside(others, leg) < 0 { return false }
  }

  true
}

// Adds a parcel to others that are planned for this bag.
pub fn Bag.add_beside(
  self,
  take others: Map<Text, Cargo>,
  id: Str,
  parcel: Cargo,
) -> Map<Text, Cargo> {
  proved require parcel.weight <= @room_beside(others, parcel.destination)
  claim if @fits_with(old others) { @fits_with(result) }
  claim if not (old others).has(id) { weighs_no_less(old others, result) }

  others[id] = parcel
  others
}

fn Bag.spare_beside(self, others: Map<Text, Cargo>, leg: Int) -> Kilos {
  require 0 <= leg < @trip.flights.size
  claim result.units == tenths_left(self, others, leg)

  @spare_on(leg) - carried_on(@trip, others, leg)
}

pub fn Bag.with_parcel(self, id: Str, parcel: Cargo) -> Bag {
  proved require @has_room_for(parcel)
  claim never panics

  // A parcel that was among the others takes just the room that it had there.
  claim every others: Map<Text, Cargo> {
    if @fits_with(others) and others.get(id) == parcel { result.fits_with(all_but(others, id)) }
  }

  var cargo = copy @cargo
  cargo[id] = parcel
  Bag { trip: @trip, cargo }
}

pub fn Bag.without(self, id: Str) -> Bag {
  // Taking a parcel out never breaks a limit, so a carrier can always give one back.
  claim never panics
  claim every others: Map<Text, Cargo> {
    if @fits_with(others) { result.fits_with(others) }
  }

  var cargo = copy @cargo
  cargo.swap_remove(id)
  Bag { trip: @trip, cargo }
}

// An airport where the bag is collected, and the room that it has as far as there.
pub data Stop { airport: Airport, flight: Text, lands_on: time.Date, room: Kilos }

pub fn Bag.stop_at(self, airport: Airport) -> Stop? {
  flight = try @trip.flight_to(airport)
  Stop { airport, flight: flight.number, lands_on: flight.lands_on, room: try @room_to(airport) }
}

// Each airport that the bag could take a parcel to comes once, in the order that they're reached.
pub fn Bag.stops(self) -> List<Stop> {
  claim every stop in result { can_be_used(self, stop) }
  claim every airport: Airport { is_shown(self, airport, result, @trip.flights.size) }

  var stops = List<Stop>()
  for leg, flight in @trip.flights {
    invariant every stop in stops { can_be_used(self, stop) }
    invariant every airport: Airport { is_shown(self, airport, stops, leg) }

    if not flight.to.takes_parcels() { continue }
    if @trip.last_leg_to(flight.to) == leg and @stop_at(flight.to) is some(stop) {
      stops.push(stop)
    }
  }

  stops
}

// A parcel can be posted to this airport, and the bag has just this much room for it.
spec fn can_be_used(bag: Bag, stop: Stop) -> Bool {
  stop.airport.region is not :saudi_arabia and bag.room_to(stop.airport) == stop.room
}

// The airport has a stop if a parcel could be taken there within this many flights.
spec fn is_shown(bag: Bag, airport: Airport, stops: [Stop], flights: Int) -> Bool {
  last = bag.trip.last_leg_to(airport) else return true
  airport.region is :saudi_arabia
    or last >= flights
    or any stop in stops { stop.airport == airport }
}

// ## The rule, as the brief words it

// Every parcel gets to its airport, and no flight that one rides is over its limit.
pub spec fn is_safe(trip: Trip, cargo: Map<Text, Cargo>) -> Bool {
  every _, parcel in cargo {
    (any leg in 0..trip.flights.size { trip.unloads(leg, parcel.destination) })
      and every leg in 0..trip.flights.size {
        if rides(trip, parcel, leg) { is_within_limit(trip, cargo, leg) }
      }
  }
}

// A parcel is aboard until the bag has been collected at its destination.
spec fn rides(trip: Trip, parcel: Cargo, leg: Int) -> Bool {
  every earlier in 0..leg { not trip.unloads(earlier, parcel.destination) }
}

spec fn tenths_aboard(trip: Trip, cargo: Map<Text, Cargo>, leg: Int) -> Int {
  cargo.values().sum(parcel => if rides(trip, parcel, leg) { parcel.weight.units } else { 0 })
}

spec fn is_within_limit(trip: Trip, cargo: Map<Text, Cargo>, leg: Int) -> Bool {
  trip.flights.get(leg) is some(flight)
    and trip.bag_weight.units + tenths_aboard(trip, cargo, leg) <= flight.limit.units
}

// Each of these other parcels would get to its airport, and all of them would fit together with the
// accepted ones on every flight that they ride.
pub spec fn Bag.fits_with(self, others: Map<Text, Cargo>) -> Bool {
  every _, parcel in others { @takes_beside(others, parcel, 0) }
}

// This parcel would get to its airport, with `extra` tenths to spare beside the others.
pub spec fn Bag.takes_beside(self, others: Map<Text, Cargo>, parcel: Cargo, extra: Int) -> Bool {
  (any leg in 0..@trip.flights.size { @trip.unloads(leg, parcel.destination) })
    and every leg in 0..@trip.flights.size {
      if rides(@trip, parcel, leg) { extra <= tenths_left(self, others, leg) }
    }
}

// Whichever parcel is left out of both, no flight of any trip is lighter with the second.
pub spec fn weighs_no_less(first: Map<Text, Cargo>, second: Map<Text, Cargo>) -> Bool {
  every id: Text {
    every trip: Trip {
      every leg: Int {
        tenths_aboard(trip, all_but(first, id), leg)
          <= tenths_aboard(trip, all_but(second, id), leg)
      }
    }
  }
}

spec fn tenths_left(bag: Bag, others: Map<Text, Cargo>, leg: Int) -> Int {
  limit = bag.trip.flights.get(leg)?.limit.units else 0
  limit
    - bag.trip.bag_weight.units
    - tenths_aboard(bag.trip, bag.cargo, leg)
    - tenths_aboard(bag.trip, others, leg)
}

// The room that's shown is exact. A parcel within it is safe to add, and any other isn't.
pub fn room_is_exact(bag: Bag, id: Text, parcel: Cargo) -> Bool {
  claim result

  if bag.cargo.has(id) { return true }
  var cargo = copy bag.cargo
  cargo[id] = parcel
  bag.has_room_for(parcel) == (misfit(bag.trip, cargo) is none)
}
