// A pilgrim's own part of the plan, as a carrier and as a sender.
import server/backend { Now, User }
import ./access
import ./account
import ./parcels { Posting }
import ./state { State }

// The parcels that are planned for the user, oldest first.
export query for_me(user: User, now: Now, db: State) -> List<Posting> {
  me = access.viewer(user)
  ids = access.own_plan(db, me, now).keys().sorted()
  ids.map(id => parcels.posting(db, me, id, access.parcel(db, me, id), now))
}

pub data PlannedCarrier { key parcel_id: Text, id: Text, name: Text, is_asked: Bool }

// The planned carriers of the user's own parcels.
export query carriers(user: User, now: Now, db: State) -> List<PlannedCarrier> {
  me = access.viewer(user)
  var found = List<PlannedCarrier>()
  for parcel_id, _ in access.own_parcels(db, me) {
    id = access.planned_carrier(db, me, parcel_id, now) else continue
    is_asked = db.standings.get((parcel_id, id)) is some(:asked)
    found.push(PlannedCarrier { parcel_id, id, name: account.name_of(db, id), is_asked })
  }

  found
}
