// What a leader sees: each parcel that's still unplaced and why, and whose bag needs attention.
import fields
import time
import server/backend { Now, User }
import ../share/kilos { Kilos }
import ./access
import ./account
import ./bag { Bag }
import ./matching
import ./parcel { Parcel }
import ./parcels { Posting }
import ./roles { Role }
import ./state { database, State }

// Why a parcel has no carrier that it can rely on. Those that most need the leader come first.
pub type Holdup = carrier_disabled | nobody_going | no_room | nobody_asked | awaiting_inspection

// `fits` is how many companions could take it.
pub data Unplaced { posting: Posting, holdup: Holdup, fits: Int }

pub Unplaced is fields.Fields

pub data Placement { unplaced: List<Unplaced> = [], placed: List<Posting> = [] }

export query placement(user: User, now: Now, db: State) -> Placement {
  me = access.leader(user)
  bags = access.all_bags(db, me)
  var found = Placement {}
  for id, saved in access.all_parcels(db, me) {
    posting = parcels.posting(db, id, saved, now)
    if saved.status is :unplaced {
      (holdup, fits) = diagnose(db, bags, id, saved, now)
      found.unplaced.push(Unplaced { posting, holdup, fits })
    } else if posting.is_carrier_disabled {
      found.unplaced.push(Unplaced { posting, holdup: :carrier_disabled, fits: 0 })
    } else {
      found.placed.push(posting)
    }
  }

  found
}

// The holdup is as far as the parcel has got with any companion.
fn diagnose(db: State, bags: Map<Text, Bag>, id: Str, saved: Parcel, now: Moment) -> (Holdup, Int) {
  var fits = 0, is_asked = false, is_too_heavy = false
  for owner_id, bag in bags {
    if owner_id == saved.sender_id { continue }
    match matching.obstacle(bag, saved.cargo(), now) {
      none => {
        fits += 1
        if db.standings.get((id, owner_id)) is some(:asked) { is_asked = true }
      }
      some(:too_heavy(_)) => is_too_heavy = true
      else => {}
    }
  }

  (holdup_for(is_asked, fits > 0, is_too_heavy), fits)
}

table holdup_for(is_asked: Bool, fits_someone: Bool, is_too_heavy: Bool) -> Holdup {
  true | _    | _    => :awaiting_inspection
  _    | true | _    => :nobody_asked
  _    | _    | true => :no_room
  _    | _    | _    => :nobody_going
}

// The optionals are none until they've entered a trip. `spare` is on their tightest flight.
pub data Traveler {
  id: Text,
  name: Text,
  home: Text?,
  leaves_on: time.Date?,
  bag_weight: Kilos?,
  carried: Kilos?,
  spare: Kilos?,
}

pub Traveler is fields.Fields

export query travelers(user: User) -> List<Traveler> {
  me = access.leader(user)
  everyone = database.members().list().items
  everyone
    .filter(member => member.role >= Role.pilgrim.rank() and not member.disabled)
    .map(member => {
      traveler(
        member.id,
        account.name_of(database.state(), member.id),
        access.bag_of(database.state(), me, member.id),
      )
    })
}

fn traveler(id: Str, name: Str, bag: Bag?) -> Traveler {
  Traveler {
    id,
    name,
    home: bag?.trip.flights.last()?.to.city,
    leaves_on: bag?.trip.leaves_on,
    bag_weight: bag?.trip.bag_weight,
    carried: bag?.cargo.values().sum(parcel => parcel.weight),
    spare: bag?.least_spare(),
  }
}
