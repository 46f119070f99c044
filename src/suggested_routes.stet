// Most of a group flies together, so a newcomer can start from a route that others have entered.
import time
import unicode
import server/backend { Now, User }
import ../share/airports { Airport }
import ../share/kilos { Kilos }
import ../share/trip { Flight, Trip }
import ./access
import ./state { State }

// A trip without its bag, and the number of pilgrims who have entered it.
pub data Route { template: Trip, pilgrims: Int }

const max_routes = 4

// The commonest first.
export query list(user: User, now: Now, db: State) -> List<Route> {
  var by_look = Map<Look, Route>()
  for _, other in access.all_bags(db, access.viewer(user)) {
    if other.trip.has_left(now) { continue }
    template = without_bag(other.trip)
    by_look.get_or_insert(look_of(template), Route { template, pilgrims: 0 }).pilgrims += 1
  }

  var routes = by_look.values().sorted_by(route => -route.pilgrims)
  routes.truncate(max_routes)
  routes
}

fn without_bag(entered: Trip) -> Trip {
  flights = List.filled_by(entered.flights.size, leg => Flight { ..entered.flights[leg], id: leg })
  Trip { ..entered, bag_weight: 0, is_offering: true, flights }
}

// All that a suggestion shows. Trips that would look the same are suggested as one route.
data Look {
  origin: Airport,
  leaves_on: time.Date,
  leaves_at: (Int, Int),
  flights: List<FlightLook>,
}

data FlightLook { number: Text, to: Airport, lands_on: time.Date, limit: Kilos, collects_bag: Bool }

fn look_of(route: Trip) -> Look {
  Look {
    origin: route.origin,
    leaves_on: route.leaves_on,
    leaves_at: (route.leaves_at.hour, route.leaves_at.minute),
    flights: List.filled_by(route.flights.size, leg => {
      Flight { id: _, number, to, lands_on, limit, collects_bag: _ } = route.flights[leg]
      FlightLook {
        number: as_drawn(number),
        to,
        lands_on,
        limit,
        collects_bag: route.collects_after(leg),
      }
    }),
  }
}

// A page draws any run of spaces as one, and a number that was pasted can have invisible
// characters.
fn as_drawn(typed: Str) -> Text {
  var visible = ""
  for c in unicode.nfkc(typed).chars {
    if not unicode.is_default_ignorable(c) { visible.push_char(c) }
  }

  visible.words().list().join(" ")
}
