// What the whole group sees: the parcels that need a carrier, and the bags that have room.
import server/backend { Now, User }
import ./access
import ./bag { Stop }
import ./companions { Companion, companion }
import ./matching
import ./parcels { Posting }
import ./state { State }

pub data Waiting { posting: Posting, fits_my_bag: Bool, asks_me: Bool }

// The oldest come first.
export query waiting(user: User, now: Now, db: State) -> List<Waiting> {
  me = access.viewer(user)
  own = access.own_bag(db, me)
  unplaced = access.all_parcels(db, me).filter((_, saved) => saved.status is :unplaced)
  unplaced.map((id, saved) => Waiting {
    posting: parcels.posting(db, me, id, saved, now),
    fits_my_bag: saved.sender_id != me.id and matching.obstacle(own, saved.cargo(), now) is none,
    asks_me: db.standing(id, me.id).is_asked,
  })
}

// The stops share one bag, so their rooms can't be added up.
pub data Space { key id: Text, companion: Companion, stops: List<Stop> }

// The roomiest come first.
export query spaces(user: User, now: Now, db: State) -> List<Space> {
  me = access.viewer(user)
  var found = List<Space>()
  for id, bag in access.all_bags(db, me) {
    stops = bag.stops().filter(stop => stop.room > 0)
    if bag.trip.is_offering and not bag.trip.has_left(now) and not stops.is_empty() {
      found.push(Space { id, companion: companion(db, me, id), stops })
    }
  }

  found.sorted_by(space => -space.stops[0].room.units)
}
