// What a leader sees: each parcel that's still unplaced and why, and whose bag needs attention.
import fields
import time
import server/backend { Now, User }
import ../share/kilos { Kilos }
import ./access
import ./account
import ./bag { Bag }
import ./matching { Obstacle }
import ./parcel { Parcel, Standing }
import ./parcels { Posting }
import ./roles { Role }
import ./state { database, State }

// Why a parcel has no carrier that it can rely on. Those that most need the leader come first.
pub type Holdup =
  | carrier_disabled
  | nobody_going
  | no_room
  | all_declined
  | nobody_asked
  | awaiting_inspection

// `fits` is how many companions could take it.
pub data Unplaced { posting: Posting, holdup: Holdup, fits: Int }

pub Unplaced is fields.Fields

pub data Placement { unplaced: List<Unplaced> = [], placed: List<Posting> = [] }

export query placement(user: User, now: Now, db: State) -> Placement {
  me = access.leader(user)
  bags = access.all_bags(db, me)
  var found = Placement {}
  for id, saved in access.all_parcels(db, me) {
    posting = parcels.posting(db, me, id, saved, now)
    if saved.status is :unplaced {
      (holdup, fits) = diagnose(db, bags, id, saved, now)
      found.unplaced.push(Unplaced { posting, holdup, fits })
    } else if posting.is_carrier_disabled {
      found.unplaced.push(Unplaced { posting, holdup: :carrier_disabled, fits: 0 })
    } else {
      found.placed.push(posting)
    }
  }

  found
}

// The holdup is as far as the parcel has got with any companion.
fn diagnose(db: State, bags: Map<Text, Bag>, id: Str, saved: Parcel, now: Moment) -> (Holdup, Int) {
  var furthest = Holdup.nobody_going, fits = 0
  for owner_id, bag in bags {
    if owner_id == saved.sender_id { continue }
    obstacle = matching.obstacle(bag, saved.cargo(), now)
    if obstacle is none { fits += 1 }
    holdup = holdup_with(obstacle, db.standings.get((id, owner_id)))
    if Int(holdup) > Int(furthest) { furthest = holdup }
  }

  (furthest, fits)
}

table holdup_with(obstacle: Obstacle?, standing: Standing?) -> Holdup {
  none                | some(:asked)    => :awaiting_inspection
  none                | some(:declined) => :all_declined
  none                | _               => :nobody_asked
  some(:too_heavy(_)) | _               => :no_room
  _                   | _               => :nobody_going
}

// The optionals are none until they've entered a trip. `spare` is on their tightest flight.
pub data Traveler {
  id: Text,
  name: Text,
  home: Text?,
  leaves_on: time.Date?,
  bag_weight: Kilos?,
  carried: Kilos?,
  spare: Kilos?,
}

pub Traveler is fields.Fields

export query travelers(user: User) -> List<Traveler> {
  me = access.leader(user)
  everyone = database.members().list().items
  everyone
    .filter(member => member.role >= Role.pilgrim.rank() and not member.disabled)
    .map(member => {
      traveler(
        member.id,
        account.name_of(database.state(), member.id),
        access.bag_of(database.state(), me, member.id),
      )
    })
}

fn traveler(id: Str, name: Str, bag: Bag?) -> Traveler {
  Traveler {
    id,
    name,
    home: bag?.trip.flights.last()?.to.city,
    leaves_on: bag?.trip.leaves_on,
    bag_weight: bag?.trip.bag_weight,
    carried: bag?.cargo.values().sum(parcel => parcel.weight),
    spare: bag?.least_spare(),
  }
}
