// A pilgrim's own bag and flights.
import calls { Edit }
import server/backend { Now, User }
import ../share/trip { Trip }
import ./bag { Bag }
import ./state { State }

export query mine(user: User, db: State) -> Trip? { db.bags.get(user.id)?.trip }

// The edit begins from none if this is their first trip.
export mutation save(user: User, now: Now, edit db: State, change: Edit<Trip?>) -> Trip? {
  saved = db.bags.get(user.id)?.trip
  entered = change.over(saved) else fail calls.invalid("Enter your bag and your flights.")
  check_route(entered)

  // Someone who is already on their way can still correct the rest of their trip.
  if entered.has_left(now) and saved?.departure() != entered.departure() {
    fail calls.invalid("That departure has already passed.", field: "leaves_on")
  }

  db.bags.put(user.id, Bag { trip: entered })
  entered
}

fn check_route(entered: Trip) {
  if entered.origin.region != :saudi_arabia {
    fail calls.invalid("The trip home starts in Saudi Arabia.", field: "origin")
  }

  var earliest = entered.leaves_on
  for leg, flight in entered.flights {
    if flight.to == entered.start_of(leg) {
      fail calls.invalid("A flight can't land where it takes off.", field: "flights[{leg}].to")
    }

    if flight.lands_on < earliest {
      fail calls.invalid(
        "A flight can't land before it takes off.",
        field: "flights[{leg}].lands_on",
      )
    }

    earliest = flight.lands_on
  }
}
