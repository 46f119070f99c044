// The leaders' table of everyone's bags, which shows who is over a limit or has no trip yet.
import fields
import time
import server/backend { User }
import ../share/kilos { Kilos }
import ./access
import ./account
import ./bag { Bag }
import ./roles { Role }
import ./state { database }

// The optionals are none until they've entered a trip. `spare` is on their tightest flight.
pub data Traveler {
  id: Text,
  name: Text,
  home: Text?,
  leaves_on: time.Date?,
  bag_weight: Kilos?,
  carried: Kilos?,
  spare: Kilos?,
}

pub Traveler is fields.Fields

export query list(user: User) -> List<Traveler> {
  me = access.leader(user)
  everyone = database.members().list().items
  everyone
    .filter(member => member.role >= Role.pilgrim.rank() and not member.disabled)
    .map(member => {
      traveler(
        member.id,
        account.name_of(database.state(), member.id),
        access.bag_of(database.state(), me, member.id),
      )
    })
}

fn traveler(id: Str, name: Str, bag: Bag?) -> Traveler {
  Traveler {
    id,
    name,
    home: bag?.trip.flights.last()?.to.city,
    leaves_on: bag?.trip.leaves_on,
    bag_weight: bag?.trip.bag_weight,
    carried: bag?.cargo.values().sum(parcel => parcel.weight),
    spare: bag?.least_spare(),
  }
}
