// A pilgrim's own bag and flights.
import calls { CallError, Edit }
import time
import server/backend { Now, User }
import ../share/kilos { Kilos }
import ../share/trip { Trip }
import ../share/typed { isolated }
import ./access
import ./bag
import ./bag { Bag, Cargo, Misfit, Stop }
import ./reschedules
import ./rules
import ./saved_plan
import ./state { State }

export query mine(user: User, db: State) -> Trip? { access.own_bag(db, access.viewer(user))?.trip }

// `carried` is the weight of the parcels on one flight.
pub data Load { carried: Kilos, spare: Kilos }

// It has a load for each flight.
pub data OwnBag { trip: Trip, has_left: Bool, loads: List<Load>, stops: List<Stop> }

export query my_bag(user: User, now: Now, db: State) -> OwnBag? {
  own = try access.own_bag(db, access.viewer(user))
  loads = List.filled_by(own.trip.flights.size, leg => Load {
    carried: bag.carried_on(own.trip, own.cargo, leg),
    spare: own.spare_on(leg),
  })

  OwnBag { trip: own.trip, has_left: own.trip.has_left(now), loads, stops: own.stops() }
}

// The edit begins from none if this is their first trip.
export mutation save(user: User, now: Now, edit db: State, change: Edit<Trip?>) -> Trip? {
  claim if succeeds {
    result is some(saved_trip)
      and db.bags.row(user.id)?.trip == saved_trip
      and rules.lands_within_30_days(saved_trip)
  }

  me = access.viewer(user)
  old_bag = access.own_bag(db, me)
  entered = change.over(old_bag?.trip) else fail calls.invalid("Enter your bag and your flights.")
  check_route(entered)

  // Someone who is already on their way can still correct the rest of their trip.
  if entered.has_left(now) and old_bag?.trip.departure() != entered.departure() {
    fail calls.invalid("That departure has already passed.", field: "leaves_on")
  }

  cargo = old_bag?.cargo else Map()
  if bag.misfit(entered, cargo) is some(misfit) { fail refusal_for(misfit, entered, cargo) }
  if old_bag is some(was) { reschedules.report(edit db, was, entered) }

  // What left the plan when they departed doesn't come back with a later departure.
  if not entered.is_offering or old_bag?.trip.has_left(now) == true { db.plans.remove(me.id) }
  new_bag = Bag { trip: entered, cargo }
  saved_plan.refit(edit db, me.id, new_bag)
  db.bags.put(me.id, new_bag)
  entered
}

// A later landing is a slip, such as the wrong year.
const max_days = 30

fn check_route(entered: Trip) {
  if entered.origin.region != :saudi_arabia {
    fail calls.invalid("The trip home starts in Saudi Arabia.", field: "origin")
  }

  var earliest = entered.leaves_on
  for leg, flight in entered.flights {
    if flight.to == entered.start_of(leg) {
      fail calls.invalid("A flight can't land where it takes off.", field: "flights[{leg}].to")
    }

    if flight.lands_on < earliest {
      fail calls.invalid(
        "A flight can't land before it takes off.",
        field: "flights[{leg}].lands_on",
      )
    }

    if time.days_between(entered.leaves_on, flight.lands_on) > max_days {
      fail calls.invalid(
        `Flight {position}, {flight}, lands more than {days} days after your departure. Check its date and year.`,
        field: "flights[{leg}].lands_on",
      )
        .with_value("position", "{leg + 1}")
        .with_value("flight", isolated(flight.number))
        .with_value("days", "{max_days}")
    }

    earliest = flight.lands_on
  }
}

fn refusal_for(misfit: Misfit, entered: Trip, cargo: Map<Text, Cargo>) -> CallError {
  match misfit {
    :not_collected(airport) => {
      calls.invalid(
        `You're carrying a parcel to {airport}, so you have to collect your bag there. Give the parcel back first.`
      ).with_value("airport", airport.label())
    }
    :over_limit(leg) => {
      excess = bag.carried_on(entered, cargo, leg) - entered.allowance_left(leg)
      calls.invalid(
        `With the parcels that you've accepted, your bag would be {excess} kg over on {flight}. Give a parcel back first.`
      )
        .with_value("excess", "{excess}")
        .with_value("flight", isolated(entered.flights[leg].number))
    }
  }
}
