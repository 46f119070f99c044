// A pilgrim's own part of the plan, as a carrier and as a sender.
import server/backend { Now, User }
import ./access
import ./account
import ./parcels { Posting }
import ./saved_plan
import ./state { State }

// The parcels that are planned for the user, oldest first.
export query to_carry(user: User, now: Now, db: State) -> List<Posting> {
  claim if succeeds {
    every id: Text {
      result.any(it => it.id == id) == saved_plan.is_planned(db, id, user.id, now)
    }
  }

  me = access.viewer(user)
  own = access.own_plan(db, me, now)
  var found = List<Posting>()
  for id, _ in own {
    invariant every other: Text {
      found.any(it => it.id == other) == (own.has(other) and not _rest.has(other))
    }

    found.push(parcels.posting(db, me, id, access.parcel(db, me, id), now))
  }

  found.sorted_by(it => it.id)
}

pub data PlannedCarrier { key parcel_id: Text, id: Text, name: Text, is_asked: Bool }

// The planned carriers of the user's own parcels.
export query carriers(user: User, now: Now, db: State) -> List<PlannedCarrier> {
  claim if succeeds {
    every it in result { is_for_own_parcel(it, db, user, now) }
  }

  me = access.viewer(user)
  var found = List<PlannedCarrier>()
  for parcel_id, _ in access.own_parcels(db, me) {
    invariant every it in found { is_for_own_parcel(it, db, user, now) }

    id = access.planned_carrier(db, me, parcel_id, now) else continue
    is_asked = db.standing(parcel_id, id).is_asked
    found.push(PlannedCarrier { parcel_id, id, name: account.name_of(db, id), is_asked })
  }

  found
}

spec fn is_for_own_parcel(shown: PlannedCarrier, db: State, user: User, now: Moment) -> Bool {
  db.parcels.row(shown.parcel_id)?.sender_id == user.id
    and saved_plan.is_planned(db, shown.parcel_id, shown.id, now)
}
