// The leaders' plan of who should carry what. It's only advice, so nothing here asks anyone or
// touches a bag. planning.stet has what people do with it.
import ../share/kilos { Kilos }
import ./bag { Bag, Cargo }
import ./matching { Obstacle }
import ./parcel { Parcel }
import ./state { Plan, State }

// By parcel id. It's out of date if they've left, which changes no row.
pub fn saved_for(db: State, carrier_id: Str) -> Map<Text, Cargo> {
  db.plans.get(carrier_id)?.cargo else Map()
}

fn holder_of(db: State, id: Str) -> Text? { db.plans.find(it => it.parcel, id)?.0 }

// A parcel's planned carrier. Once someone has left, nothing is planned for them.
pub fn carrier_of(db: State, id: Str, now: Moment) -> Text? {
  carrier_id = try holder_of(db, id)
  if db.bags.get(carrier_id)?.trip.has_left(now) == true { none } else { carrier_id }
}

// The room that a bag has for this parcel, after its accepted and its other planned parcels.
pub fn room_left(db: State, id: Str, saved: Parcel, carrier_id: Str, bag: Bag) -> Kilos {
  var others = saved_for(db, carrier_id)
  others.swap_remove(id)
  bag.room_beside(others, saved.goods.destination)
}

pub type Objection = is_sender | no_match(Obstacle) | said_no | no_room(left: Kilos)

// Returns what stops this bag's owner from being the parcel's planned carrier, if anything does.
pub fn objection(
  db: State,
  id: Str,
  saved: Parcel,
  carrier_id: Str,
  bag: Bag,
  now: Moment,
) -> Objection? {
  if carrier_id == saved.sender_id { return :is_sender }
  if matching.obstacle(bag, saved.cargo(), now) is some(obstacle)
      and obstacle is not :too_heavy(_) {
    return :no_match(obstacle)
  }

  if db.standings.get((id, carrier_id)) is some(:declined) { return :said_no }
  left = room_left(db, id, saved, carrier_id, bag)
  if saved.goods.weight > left { :no_room(left) } else { none }
}

pub fn has_room_anywhere(
  db: State,
  id: Str,
  saved: Parcel,
  bags: Map<Text, Bag>,
  now: Moment,
) -> Bool {
  bags.any((owner_id, bag) => objection(db, id, saved, owner_id, bag, now) is none)
}

// Plans the parcel for this carrier, in place of any other.
pub fn assign(edit db: State, id: Str, saved: Parcel, carrier_id: Str) {
  take_out(edit db, id)
  var cargo = saved_for(db, carrier_id)
  cargo[id] = saved.cargo()
  db.plans.put(carrier_id, Plan { cargo })
}

pub fn take_out(edit db: State, id: Str) {
  carrier_id = holder_of(db, id) else return
  var cargo = saved_for(db, carrier_id)
  cargo.swap_remove(id)
  db.plans.put(carrier_id, Plan { cargo })
}

// ## When things change

// Once a bag has changed, this keeps each of its planned parcels that still fits, heaviest first.
pub fn refit(edit db: State, carrier_id: Str, bag: Bag) {
  planned = saved_for(db, carrier_id)
  if bag.has_room_for_all(planned) { return }

  var cargo = Map<Text, Cargo>()
  for id in planned.keys().sorted().sorted_by(it => -(planned.get(it) else never).weight.units) {
    parcel = planned.get(id) else never
    if parcel.weight <= bag.room_beside(cargo, parcel.destination) { cargo[id] = parcel }
  }

  db.plans.put(carrier_id, Plan { cargo })
}

// Takes out all that's planned for this person, and all that they're sending.
pub fn leave_out(edit db: State, person_id: Str) {
  db.plans.remove(person_id)
  for id in db.parcels.all_with_key(it => it.sender, person_id).keys() { take_out(edit db, id) }
}
