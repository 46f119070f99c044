// Whether a companion can take a parcel.
import ../share/airports { Airport }
import ../share/refusals { Obstacle }
import ./bag { Bag, Cargo }
import ./parcel { Parcel }
import ./state { State }

// Returns what stops this bag from taking the parcel, or none if nothing does.
pub fn obstacle(candidate: Bag?, parcel: Cargo, now: Moment) -> Obstacle? {
  claim (result is none) == (candidate is some(it) and can_take(it, parcel, now))

  bag = candidate else return :no_trip
  if bag.trip.has_left(now) { return :has_left }
  if not bag.trip.is_offering { return :not_offering }
  room = bag.room_to(parcel.destination) else return :not_collected
  if parcel.weight > room { return :too_heavy(room) }
  none
}

// ## What the claims mean by a match

// The bag is on offer, hasn't left, and will be collected at this airport.
pub spec fn is_going(bag: Bag, airport: Airport, now: Moment) -> Bool {
  bag.trip.is_offering
    and now < bag.trip.departure()
    and any leg in 0..bag.trip.flights.size { bag.trip.unloads(leg, airport) }
}

// `bag.room_is_exact` ties `has_room_for` to the limit on each flight.
pub spec fn can_take(bag: Bag, parcel: Cargo, now: Moment) -> Bool {
  is_going(bag, parcel.destination, now) and bag.has_room_for(parcel)
}

// The bag of someone who is on the board, and isn't this parcel's sender.
pub spec fn companion_bag(db: State, parcel: Parcel, person_id: Str) -> Bag? {
  if person_id == parcel.sender_id or db.disabled.has(person_id) { return none }
  db.bags.row(person_id)
}

pub spec fn is_match(db: State, parcel: Parcel, person_id: Str, now: Moment) -> Bool {
  companion_bag(db, parcel, person_id) is some(bag) and can_take(bag, parcel.cargo(), now)
}

// The parcel is on the board, and has no carrier.
pub spec fn is_waiting(db: State, parcel: Parcel) -> Bool {
  parcel.status is :unplaced and not db.disabled.has(parcel.sender_id)
}
