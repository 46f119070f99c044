// Accepting a parcel, canceling that, and handing it over.
import calls { Seen }
import server/backend { Now, User }
import ../share/refusals { Obstacle }
import ./access
import ./cancellations
import ./matching
import ./parcel { Parcel, Pickup }
import ./parcels { Posting, Version }
import ./roles { Role }
import ./rules
import ./saved_plan
import ./state { State }

pub data Carried { posting: Posting, pickup: Pickup? }

// The parcels in the user's bag, in the order that they come out.
export query mine(user: User, now: Now, db: State) -> List<Carried> {
  claim if user.role >= Role.pilgrim.rank() and rules.all_agree(db) {
    succeeds and every id: Text {
      if db.parcels.row(id) is some(parcel) and parcel.status == :accepted(user.id) {
        any it in result { it.posting.id == id and it.posting.goods == parcel.goods }
      }
    }
  }

  me = access.viewer(user)
  own = access.own_bag(db, me) else return []
  carried = own.cargo.keys().map(id => Carried {
    posting: parcels.posting(db, me, id, access.parcel(db, me, id), now),
    pickup: access.pickup(db, me, id),
  })

  carried.sorted_by(it => own.trip.last_leg_to(it.posting.goods.destination) else 0)
}

// What a carrier says they did with the parcel in front of them. `found` has items' ids.
pub data Inspection { found: List<Int>, is_in_person: Bool }

export mutation accept(
  user: User,
  now: Now,
  edit db: State,
  seen: Seen<Version>,
  inspection: Inspection,
) {
  spec was = (old db).parcels.row(seen.value.id)
  spec is_inspected = was is some(it) and covers(inspection, seen.value.revision, it)
  claim succeeds == (is_inspected and may_accept(old db, user, seen.value.id, now))
  claim if succeeds {
    db.parcels.row(seen.value.id) is some(it)
      and it.status == :accepted(user.id)
      and it.goods == was?.goods
  }

  // Following the plan pushes nothing else out of it, so it can be followed in any order.
  claim if succeeds
      and rules.plan_is_sound(old db)
      and saved_plan.is_planned(old db, seen.value.id, user.id, now) {
    saved_plan.lacks_only(old db, db, seen.value.id)
  }

  (me, id) = (access.viewer(user), seen.value.id)
  var saved = parcels.decided_on(db, me, seen, :carry, now)
  access.check_asked(db, me, id)
  if not inspection.is_in_person
      or not saved.goods.contents.all(item => inspection.found.has(item.id)) {
    fail calls.invalid("Open the parcel in person, and tick every item, before you accept it.")
  }

  own = access.bag_of(db, me, me.id) else fail Obstacle.no_trip.refusal()
  if matching.obstacle(own, saved.cargo(), now) is some(obstacle) { fail obstacle.refusal() }

  db.record(id, me.id, :accept)
  db.cancellations.remove((me.id, id))
  db.cancellations.remove((saved.sender_id, id))
  loaded = own.with_parcel(id, saved.cargo())
  spec planned = saved_plan.cargo_for(db, me.id)
  prove if rules.plan_is_sound(old db) and planned.has(id) {
    own.fits_with(planned) and planned.get(id) == saved.cargo()
  }

  saved_plan.take_out(edit db, id)
  prove if rules.plan_is_sound(old db) and planned.has(id) {
    loaded.fits_with(saved_plan.cargo_for(db, me.id))
  }

  saved_plan.refit(edit db, me.id, loaded)
  db.bags.put(me.id, loaded)
  saved.give_to(me.id)
  db.parcels.put(id, saved)
}

// Every item was ticked, in person, on the parcel as it is now.
spec fn covers(inspection: Inspection, seen_revision: Int, parcel: Parcel) -> Bool {
  seen_revision == parcel.revision
    and inspection.is_in_person
    and every item in parcel.goods.contents { inspection.found.has(item.id) }
}

// The user is a companion with room, who has been asked to carry a parcel that's on the board.
spec fn may_accept(db: State, user: User, id: Str, now: Moment) -> Bool {
  parcel = db.parcels.row(id) else return false
  user.role >= Role.pilgrim.rank()
    and matching.is_waiting(db, parcel)
    and matching.is_match(db, parcel, user.id, now)
    and db.standing(id, user.id).is_asked
}

// Once they've been asked, nothing but the inspection keeps a planned carrier from accepting.
pub proof fn planned_carrier_may_accept(db: State, user: User, id: Text, now: Moment) {
  require rules.plan_is_sound(db) and saved_plan.is_planned(db, id, user.id, now)
  require user.role >= Role.pilgrim.rank() and db.standing(id, user.id).is_asked
  claim may_accept(db, user, id, now)
}

// The carrier gives the parcel back, or a leader or its sender takes it back.
export mutation release(user: User, now: Now, edit db: State, seen: Seen<Version>) {
  spec was = (old db).parcels.row(seen.value.id)
  claim succeeds
    == (was is some(it)
      and it.revision == seen.value.revision
      and may_release(old db, user, it, now))
  claim if succeeds { db.parcels.row(seen.value.id)?.status is some(:unplaced) }

  (me, id) = (access.viewer(user), seen.value.id)
  var saved = parcels.decided_on(db, me, seen, :release, now)
  :accepted(carrier_id) = copy saved.status else panic("only an accepted parcel can be released")

  db.record(id, carrier_id, if carrier_id == me.id { :give_back } else { :take_back })
  cancellations.report(edit db, me, id, saved, :taken_back)
  db.take_out_of_bag(id, saved)
  saved.move_to(:unplaced)
  db.parcels.put(id, saved)
}

spec fn may_release(db: State, user: User, parcel: Parcel, now: Moment) -> Bool {
  :accepted(carrier_id) = parcel.status else return false
  has_left = db.bags.row(carrier_id) is some(bag) and bag.trip.departure() <= now
  user.role >= Role.leader.rank()
    or (user.role >= Role.pilgrim.rank() and user.id == carrier_id)
    or (access.is_sender(user, parcel) and not has_left)
}

export mutation hand_over(user: User, now: Now, edit db: State, seen: Seen<Version>) {
  spec was = (old db).parcels.row(seen.value.id)
  claim succeeds
    == (was is some(it)
      and it.revision == seen.value.revision
      and may_hand_over(old db, user, it, now))
  claim if succeeds {
    db.parcels.row(seen.value.id)?.status is some(:handed_over(_))
  }

  (me, id) = (access.viewer(user), seen.value.id)
  var saved = parcels.decided_on(db, me, seen, :hand_over, now)
  :accepted(carrier_id) = copy saved.status else panic("only an accepted parcel is on its way")

  db.take_out_of_bag(id, saved)
  saved.move_to(:handed_over(carrier_id))
  db.parcels.put(id, saved)
}

spec fn may_hand_over(db: State, user: User, parcel: Parcel, now: Moment) -> Bool {
  user.role >= Role.pilgrim.rank()
    and parcel.status == :accepted(user.id)
    and db.bags.row(user.id) is some(bag)
    and bag.trip.departure() <= now
    and rules.is_landing_day(db, user.id, parcel, now)
}
