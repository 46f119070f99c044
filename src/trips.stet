// A pilgrim's own bag and flights.
import calls { CallError, Edit }
import time
import unicode
import server/backend { Now, User }
import ../share/airports { Airport }
import ../share/kilos { Kilos }
import ../share/trip { Flight, Trip }
import ../share/typed { isolated }
import ./access
import ./bag
import ./bag { Bag, Cargo, Misfit, Stop }
import ./plan
import ./reschedules
import ./rules
import ./state { State }

export query mine(user: User, db: State) -> Trip? { access.own_bag(db, access.viewer(user))?.trip }

// `carried` is the weight of the parcels on one flight.
pub data Load { carried: Kilos, spare: Kilos }

// It has a load for each flight.
pub data OwnBag { trip: Trip, has_left: Bool, loads: List<Load>, stops: List<Stop> }

export query my_bag(user: User, now: Now, db: State) -> OwnBag? {
  own = try access.own_bag(db, access.viewer(user))
  loads = List.filled_by(own.trip.flights.size, leg => Load {
    carried: bag.carried_on(own.trip, own.cargo, leg),
    spare: own.spare_on(leg),
  })

  OwnBag { trip: own.trip, has_left: own.trip.has_left(now), loads, stops: own.stops() }
}

// A trip without its bag, and the number of pilgrims who have entered it.
pub data Route { template: Trip, pilgrims: Int }

const max_routes = 4

// Most of a group flies together, so a newcomer can start from the commonest routes.
export query common_routes(user: User, now: Now, db: State) -> List<Route> {
  var by_look = Map<Look, Route>()
  for _, other in access.all_bags(db, access.viewer(user)) {
    if other.trip.has_left(now) { continue }
    template = without_bag(other.trip)
    by_look.get_or_insert(look_of(template), Route { template, pilgrims: 0 }).pilgrims += 1
  }

  var routes = by_look.values().sorted_by(route => -route.pilgrims)
  routes.truncate(max_routes)
  routes
}

fn without_bag(entered: Trip) -> Trip {
  flights = List.filled_by(entered.flights.size, leg => Flight { ..entered.flights[leg], id: leg })
  Trip { ..entered, bag_weight: 0, is_offering: true, flights }
}

// All that a suggestion shows. Trips that would look the same are suggested as one route.
data Look {
  origin: Airport,
  leaves_on: time.Date,
  leaves_at: (Int, Int),
  flights: List<FlightLook>,
}

data FlightLook { number: Text, to: Airport, lands_on: time.Date, limit: Kilos, collects_bag: Bool }

fn look_of(route: Trip) -> Look {
  Look {
    origin: route.origin,
    leaves_on: route.leaves_on,
    leaves_at: (route.leaves_at.hour, route.leaves_at.minute),
    flights: List.filled_by(route.flights.size, leg => {
      Flight { id: _, number, to, lands_on, limit, collects_bag: _ } = route.flights[leg]
      FlightLook {
        number: as_drawn(number),
        to,
        lands_on,
        limit,
        collects_bag: route.collects_after(leg),
      }
    }),
  }
}

// A page draws any run of spaces as one, and a number that was pasted can have invisible
// characters.
fn as_drawn(typed: Str) -> Text {
  var visible = ""
  for c in unicode.nfkc(typed).chars {
    if not unicode.is_default_ignorable(c) { visible.push_char(c) }
  }

  visible.words().list().join(" ")
}

// The edit begins from none if this is their first trip.
export mutation save(user: User, now: Now, edit db: State, change: Edit<Trip?>) -> Trip? {
  claim if succeeds {
    result is some(saved_trip)
      and db.bags.row(user.id)?.trip == saved_trip
      and rules.lands_within_30_days(saved_trip)
  }

  me = access.viewer(user)
  old_bag = access.own_bag(db, me)
  entered = change.over(old_bag?.trip) else fail calls.invalid("Enter your bag and your flights.")
  check_route(entered)

  // Someone who is already on their way can still correct the rest of their trip.
  if entered.has_left(now) and old_bag?.trip.departure() != entered.departure() {
    fail calls.invalid("That departure has already passed.", field: "leaves_on")
  }

  cargo = old_bag?.cargo else Map()
  if bag.misfit(entered, cargo) is some(misfit) { fail refusal_for(misfit, entered, cargo) }
  if old_bag is some(was) { reschedules.report(edit db, was, entered) }

  // What left the plan when they departed doesn't come back with a later departure.
  if not entered.is_offering or old_bag?.trip.has_left(now) == true { db.plans.remove(me.id) }
  new_bag = Bag { trip: entered, cargo }
  plan.refit(edit db, me.id, new_bag)
  db.bags.put(me.id, new_bag)
  entered
}

// A later landing is a slip, such as the wrong year.
const max_days = 30

fn check_route(entered: Trip) {
  if entered.origin.region != :saudi_arabia {
    fail calls.invalid("The trip home starts in Saudi Arabia.", field: "origin")
  }

  var earliest = entered.leaves_on
  for leg, flight in entered.flights {
    if flight.to == entered.start_of(leg) {
      fail calls.invalid("A flight can't land where it takes off.", field: "flights[{leg}].to")
    }

    if flight.lands_on < earliest {
      fail calls.invalid(
        "A flight can't land before it takes off.",
        field: "flights[{leg}].lands_on",
      )
    }

    if time.days_between(entered.leaves_on, flight.lands_on) > max_days {
      fail calls.invalid(
        `Flight {position}, {flight}, lands more than {days} days after your departure. Check its date and year.`,
        field: "flights[{leg}].lands_on",
      )
        .with_value("position", "{leg + 1}")
        .with_value("flight", isolated(flight.number))
        .with_value("days", "{max_days}")
    }

    earliest = flight.lands_on
  }
}

fn refusal_for(misfit: Misfit, entered: Trip, cargo: Map<Text, Cargo>) -> CallError {
  match misfit {
    :not_collected(airport) => {
      calls.invalid(
        `You're carrying a parcel to {airport}, so you have to collect your bag there. Give the parcel back first.`
      ).with_value("airport", airport.label())
    }
    :over_limit(leg) => {
      excess = bag.carried_on(entered, cargo, leg) - entered.allowance_left(leg)
      calls.invalid(
        `With the parcels that you've accepted, your bag would be {excess} kg over on {flight}. Give a parcel back first.`
      )
        .with_value("excess", "{excess}")
        .with_value("flight", isolated(entered.flights[leg].number))
    }
  }
}
