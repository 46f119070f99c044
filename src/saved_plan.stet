// The plan of who should carry what, as it's saved: how to read it, and how to keep it sound when
// anything changes. It's only advice, so nothing here asks anyone or touches a bag. It has no
// routes: planning.stet has the leaders', and my_plan.stet has a pilgrim's.
import ../share/kilos { Kilos }
import ../share/refusals { Obstacle }
import ./bag { Bag, Cargo, all_but, weighs_no_less }
import ./matching
import ./parcel { Parcel }
import ./state { Plan, State }

// By parcel id. It's out of date if they've left, which changes no row.
pub fn cargo_for(db: State, carrier_id: Str) -> Map<Text, Cargo> {
  db.plans.get(carrier_id)?.cargo else Map()
}

// All that's planned for this carrier, apart from one parcel.
fn others_for(db: State, carrier_id: Str, id: Str) -> Map<Text, Cargo> {
  claim every other: Text {
    result.get(other) == if other == id { none } else { row(db, carrier_id, other) }
  }

  claim every bag: Bag {
    if bag.fits_with(cargo_for(db, carrier_id)) { bag.fits_with(result) }
  }

  all_but(cargo_for(db, carrier_id), id)
}

fn holder_of(db: State, id: Str) -> Text? {
  claim every carrier_id: Text {
    (result == carrier_id) == (row(db, carrier_id, id) is not none)
  }

  db.plans.find(it => it.parcel, id)?.0
}

// A parcel's planned carrier. Once someone has left, nothing is planned for them.
pub fn carrier_of(db: State, id: Str, now: Moment) -> Text? {
  claim every person_id: Text { (result == person_id) == is_planned(db, id, person_id, now) }

  carrier_id = try holder_of(db, id)
  if db.bags.get(carrier_id)?.trip.has_left(now) == true { none } else { carrier_id }
}

// The room that a bag has for this parcel, after its accepted and its other planned parcels.
pub fn room_left(db: State, id: Str, saved: Parcel, carrier_id: Str, bag: Bag) -> Kilos {
  bag.room_beside(others_for(db, carrier_id, id), saved.goods.destination)
}

pub type Objection = is_sender | no_match(Obstacle) | said_no | no_room(left: Kilos)

// Returns what stops this bag's owner from being the parcel's planned carrier, if anything does.
pub fn objection(
  db: State,
  id: Str,
  saved: Parcel,
  carrier_id: Str,
  bag: Bag,
  now: Moment,
) -> Objection? {
  claim (result is none) == could_take(db, id, saved, carrier_id, bag, now)

  if carrier_id == saved.sender_id { return :is_sender }
  if matching.obstacle(bag, saved.cargo(), now) is some(obstacle)
      and obstacle is not :too_heavy(_) {
    return :no_match(obstacle)
  }

  if db.standing(id, carrier_id).has_said_no() { return :said_no }
  left = room_left(db, id, saved, carrier_id, bag)
  if saved.goods.weight > left { :no_room(left) } else { none }
}

// Plans the parcel for this carrier, in place of any other.
pub fn assign(edit db: State, id: Str, saved: Parcel, carrier_id: Str, bag: Bag) {
  proved require saved.goods.weight <= room_left(db, id, saved, carrier_id, bag)
  claim is_only_change(old db, db)
  claim every person_id: Text {
    every other: Text {
      row(db, person_id, other)
        == if other != id {
          row(old db, person_id, other)
        } else if person_id == carrier_id {
          saved.cargo()
        } else {
          none
        }
    }
  }

  claim if all_fit(old db) and identical(db.bags.row(carrier_id), some(bag)) { all_fit(db) }

  // A bag that didn't have this parcel gains no room for another.
  claim every person_id: Text {
    if row(old db, person_id, id) is none {
      weighs_no_less(cargo_for(old db, person_id), cargo_for(db, person_id))
    }
  }

  cargo = bag.add_beside(others_for(db, carrier_id, id), id, saved.cargo())
  prove if row(db, carrier_id, id) is none {
    identical(others_for(db, carrier_id, id), cargo_for(db, carrier_id))
  }

  take_out(edit db, id)
  prove every person_id: Text {
    if row(old db, person_id, id) is none {
      identical(cargo_for(db, person_id), cargo_for(old db, person_id))
    }
  }

  db.plans.put(carrier_id, Plan { cargo })
}

pub fn take_out(edit db: State, id: Str) {
  claim is_only_change(old db, db)
  claim lacks_only(old db, db, id)
  claim every carrier_id: Text {
    if row(old db, carrier_id, id) is not none {
      identical(cargo_for(db, carrier_id), all_but(cargo_for(old db, carrier_id), id))
    }
  }

  claim if all_fit(old db) { all_fit(db) }

  carrier_id = holder_of(db, id) else return
  db.plans.put(carrier_id, Plan { cargo: others_for(db, carrier_id, id) })
}

// ## When things change

// Once a bag has changed, this keeps each of its planned parcels that still fits, heaviest first.
pub fn refit(edit db: State, carrier_id: Str, bag: Bag) {
  claim is_only_change(old db, db) and db.plans.differs_only_at((old db).plans, carrier_id)
  claim bag.fits_with(cargo_for(db, carrier_id))
  claim every id: Text {
    row(db, carrier_id, id) is none or row(db, carrier_id, id) == row(old db, carrier_id, id)
  }

  claim if bag.fits_with(cargo_for(old db, carrier_id)) { identical(db, old db) }

  planned = cargo_for(db, carrier_id)
  if bag.has_room_for_all(planned) { return }

  var cargo = Map<Text, Cargo>()
  for id in planned.keys().sorted().sorted_by(it => -(planned.get(it) else never).weight.units) {
    invariant bag.fits_with(cargo) and every kept, it in cargo { planned.get(kept) == it }

    parcel = planned.get(id) else never
    if parcel.weight <= bag.room_beside(cargo, parcel.destination) {
      cargo = bag.add_beside(cargo, id, parcel)
    }
  }

  db.plans.put(carrier_id, Plan { cargo })
}

// Takes out all that's planned for this person, and all that they're sending.
pub fn leave_out(edit db: State, person_id: Str) {
  claim is_only_change(old db, db)
  claim every carrier_id: Text {
    every id: Text {
      spec is_theirs = carrier_id == person_id or db.parcels.row(id)?.sender_id == person_id
      row(db, carrier_id, id) == if is_theirs { none } else { row(old db, carrier_id, id) }
    }
  }

  claim if all_fit(old db) { all_fit(db) }

  db.plans.remove(person_id)
  sent = db.parcels.all_with_key(it => it.sender, person_id).to_map()
  for id, _ in sent {
    invariant is_only_change(old db, db)
    invariant if all_fit(old db) { all_fit(db) }
    invariant every carrier_id: Text {
      every other: Text {
        spec is_out = carrier_id == person_id or (sent.has(other) and not _rest.has(other))
        row(db, carrier_id, other) == if is_out { none } else { row(old db, carrier_id, other) }
      }
    }

    take_out(edit db, id)
  }
}

// ## What the claims mean by the plan

// What's saved of this parcel in this carrier's plan, even if they've left.
pub spec fn row(db: State, carrier_id: Str, id: Str) -> Cargo? {
  db.plans.row(carrier_id)?.cargo.get(id)
}

pub spec fn is_planned(db: State, id: Str, carrier_id: Str, now: Moment) -> Bool {
  row(db, carrier_id, id) is not none
    and if db.bags.row(carrier_id) is some(bag) { now < bag.trip.departure() }
}

// This parcel has left the plan, and the rest of the plan is as it was.
pub spec fn lacks_only(before: State, after: State, id: Str) -> Bool {
  every carrier_id: Text {
    every other: Text {
      row(after, carrier_id, other)
        == if other == id { none } else { row(before, carrier_id, other) }
    }
  }
}

// Everything but the plan is as it was.
pub spec fn is_only_change(before: State, after: State) -> Bool {
  identical(after, State { ..before, plans: after.plans })
}

// All that's planned for each carrier fits their bag, together with what they've accepted.
pub spec fn all_fit(db: State) -> Bool {
  every carrier_id: Text {
    if db.bags.row(carrier_id) is some(bag) { bag.fits_with(cargo_for(db, carrier_id)) }
  }
}

// They're a match who hasn't said no, and has room after their accepted and other planned parcels.
pub spec fn can_be_planned(
  db: State,
  id: Str,
  parcel: Parcel,
  person_id: Str,
  now: Moment,
) -> Bool {
  matching.companion_bag(db, parcel, person_id) is some(bag)
    and could_take(db, id, parcel, person_id, bag, now)
}

pub spec fn could_take(
  db: State,
  id: Str,
  parcel: Parcel,
  owner_id: Str,
  bag: Bag,
  now: Moment,
) -> Bool {
  owner_id != parcel.sender_id
    and matching.is_going(bag, parcel.goods.destination, now)
    and not db.standing(id, owner_id).has_said_no()
    and bag.takes_beside(others_for(db, owner_id, id), parcel.cargo(), parcel.goods.weight.units)
}
