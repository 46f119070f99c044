// Accepting a parcel, canceling that, and handing it over.
import calls { Seen }
import server/backend { Now, User }
import ./access
import ./alerts
import ./matching
import ./parcel { Pickup }
import ./parcels { Posting, Version }
import ./state { State }

pub data Carried { posting: Posting, pickup: Pickup? }

// The parcels in the user's bag, in the order that they come out.
export query mine(user: User, now: Now, db: State) -> List<Carried> {
  me = access.viewer(user)
  own = access.own_bag(db, me) else return []
  carried = own.cargo.map((id, _) => Carried {
    posting: parcels.posting(db, me, id, access.parcel(db, me, id), now),
    pickup: access.pickup(db, me, id),
  })

  carried.sorted_by(it => own.trip.last_leg_to(it.posting.goods.destination) else 0)
}

// What a carrier says they did with the parcel in front of them. `found` has items' ids.
pub data Inspection { found: List<Int>, is_in_person: Bool }

export mutation accept(
  user: User,
  now: Now,
  edit db: State,
  seen: Seen<Version>,
  inspection: Inspection,
) {
  (me, id) = (access.viewer(user), seen.value.id)
  var saved = parcels.decided_on(db, me, seen, :carry, now)
  access.check_asked(db, me, id)
  if not inspection.is_in_person
      or not saved.goods.contents.all(item => inspection.found.has(item.id)) {
    fail calls.invalid("Open the parcel in person, and tick every item, before you accept it.")
  }

  own = access.own_bag(db, me) else fail matching.Obstacle.no_trip.refusal()
  if matching.obstacle(own, saved.cargo(), now) is some(obstacle) { fail obstacle.refusal() }

  db.cancellations.remove((me.id, id))
  db.cancellations.remove((saved.sender_id, id))
  db.bags.put(me.id, own.with_parcel(id, saved.cargo()))
  saved.move_to(:accepted(me.id))
  db.parcels.put(id, saved)
}

// The carrier gives the parcel back, or its sender or a leader takes it back.
export mutation release(user: User, now: Now, edit db: State, seen: Seen<Version>) {
  (me, id) = (access.viewer(user), seen.value.id)
  var saved = parcels.decided_on(db, me, seen, :release, now)
  :accepted(carrier_id) = copy saved.status else panic("only an accepted parcel can be released")

  // Either way, the carrier has to be asked again before they can accept again.
  if carrier_id == me.id {
    db.standings.put((id, carrier_id), :declined)
  } else {
    db.standings.remove((id, carrier_id))
  }

  alerts.report_cancellation(edit db, me, id, saved, :taken_back)
  db.unpack(id, saved)
  saved.move_to(:unplaced)
  db.parcels.put(id, saved)
}

export mutation hand_over(user: User, now: Now, edit db: State, seen: Seen<Version>) {
  (me, id) = (access.viewer(user), seen.value.id)
  var saved = parcels.decided_on(db, me, seen, :hand_over, now)
  :accepted(carrier_id) = copy saved.status else panic("only an accepted parcel is on its way")

  db.unpack(id, saved)
  saved.move_to(:handed_over(carrier_id))
  db.parcels.put(id, saved)
}
