// The checks that every change to the saved data has to pass. They have the headings and numbers of
// the rules in NOTES.md, and `State.rules` applies them in this order.
import time
import ../share/airports { Airport }
import ../share/goods { Goods }
import ../share/trip { Trip }
import ./bag { Bag, Cargo }
import ./cancellations { Cancellation }
import ./parcel { Parcel }
import ./saved_plan
import ./state { Plan, State }

// ## Trips and bags

// Rules 1 and 2 are the `where` on `Bag`, in bag.stet. Rule 3 is up to the page's form_fields.stet.

// Rule 4.
pub fn only_own_trip(before: State, after: State, user_id: Str) -> Bool {
  after.bags.all_changes(before.bags, (owner_id, old_bag, new_bag) => {
    owner_id == user_id or old_bag?.trip == new_bag?.trip
  })
}

// A carrier can't hand a parcel over until it lands. An earlier release may have saved a longer
// trip, which is left alone until it changes.
pub fn trips_are_short(before: State, after: State) -> Bool {
  after.bags.all_new_values(before.bags, bag => bag.trip, lands_within_30_days)
}

pub fn lands_within_30_days(route: Trip) -> Bool {
  route.flights.all(flight => time.days_between(route.leaves_on, flight.lands_on) <= 30)
}

// ## Parcels

// Rule 5.
pub fn only_own_parcels(before: State, after: State, user_id: Str) -> Bool {
  after.parcels.all_changes(before.parcels, (_, old_parcel, new_parcel) => {
    was = old_parcel else return new_parcel?.sender_id == user_id
    now = new_parcel else return was.sender_id == user_id
    is_same = now.title == was.title and now.goods == was.goods
    now.sender_id == was.sender_id and (is_same or was.sender_id == user_id)
  })
}

// Rule 6.
pub fn only_sender_sets_pickup(before: State, after: State, user_id: Str) -> Bool {
  after.pickups.all_changes(before.pickups, (id, _, _) => {
    parcel = if after.parcels.has(id) { after.parcels.get(id) } else { before.parcels.get(id) }
    parcel?.sender_id == user_id
  })
}

// Rule 6. Each parcel has a row that its sender owns, and no row outlives its parcel.
pub fn pickups_match_parcels(before: State, after: State) -> Bool {
  after.pickups.all_changes(before.pickups, (id, _, _) => is_owned_by_sender(after, id))
    and after.parcels.all_changes(before.parcels, (id, old_parcel, new_parcel) => {
      old_parcel?.sender_id == new_parcel?.sender_id or is_owned_by_sender(after, id)
    })
}

fn is_owned_by_sender(db: State, parcel_id: Str) -> Bool {
  db.pickups.get(parcel_id)?.owner == db.parcels.get(parcel_id)?.sender_id
}

// Rule 7.
pub fn change_cancels_acceptance(before: State, after: State) -> Bool {
  after.parcels.all_changes(before.parcels, (_, old_parcel, new_parcel) => {
    now = new_parcel else return true
    old_parcel?.goods == now.goods or now.status is :unplaced
  })
}

// Rule 7. An offer or a no was about the goods as they were. A request is to come and inspect them.
pub fn change_clears_answers(before: State, after: State) -> Bool {
  after.parcels.all_changes(before.parcels, (id, old_parcel, new_parcel) => {
    (some(was), some(now)) = (old_parcel, new_parcel) else return true
    now.goods == was.goods or keeps_just_requests(before, after, id)
  })
}

fn keeps_just_requests(before: State, after: State, parcel_id: Str) -> Bool {
  claim result == every key: (Text, Text) {
    if key.0 == parcel_id { keeps_just_request(before, after, key) }
  }

  before.standings.all().under(parcel_id).keys().all(key => keeps_just_request(before, after, key))
    and after.standings.all()
      .under(parcel_id)
      .keys()
      .all(key => keeps_just_request(before, after, key))
}

fn keeps_just_request(before: State, after: State, key: (Text, Text)) -> Bool {
  (was, next) = (before.standing(key.0, key.1), after.standing(key.0, key.1))
  next.is_asked == was.is_asked and next.answer is none
}

// Rule 7.
pub fn change_takes_out_of_plan(before: State, after: State) -> Bool {
  after.parcels.all_changes(before.parcels, (id, old_parcel, new_parcel) => {
    (some(was), some(next)) = (old_parcel, new_parcel) else return true
    next.goods == was.goods or after.plans.find(it => it.parcel, id) is none
  })
}

// Rule 8 is claimed of `splitting.split`.

// ## Requests and answers

// Rule 9. An answer is its companion's own, until the goods change or the parcel is withdrawn. Even
// they only end a no by offering or accepting.
pub fn answers_stand(before: State, after: State, user_id: Str) -> Bool {
  after.standings.all_changes(before.standings, ((parcel_id, person_id), was, next) => {
    parcel = after.parcels.get(parcel_id)
    if parcel?.goods != before.parcels.get(parcel_id)?.goods { return true }
    if was?.answer == next?.answer { return true }

    person_id == user_id
      and (was?.answer is not some(:declined)
        or next?.answer is some(:offered)
        or parcel?.status == some(:accepted(user_id)))
  })
}

// ## Carrying

// Rule 10.
pub fn only_sender_asks(before: State, after: State, user_id: Str) -> Bool {
  after.standings.all_changes(before.standings, ((parcel_id, _), was, next) => {
    is_newly_asked = next?.is_asked == true and was?.is_asked != true
    not is_newly_asked or after.parcels.get(parcel_id)?.sender_id == user_id
  })
}

// Rule 10.
pub fn carrier_consented(before: State, after: State, user_id: Str) -> Bool {
  after.parcels.all_changes(before.parcels, (id, old_parcel, new_parcel) => {
    carrier_id = new_parcel?.carrier_id() else return true
    was = old_parcel else return false
    if was.carrier_id() == carrier_id { return true }

    was.status is :unplaced
      and carrier_id == user_id
      and carrier_id != was.sender_id
      and before.standing(id, carrier_id).is_asked
  })
}

// Rule 11 is claimed of `carrying.accept`, which relies on this check and the next. A decision
// names the revision that it was made on, so this is what stops a stale one.
pub fn revision_rises(before: State, after: State) -> Bool {
  after.parcels.all_changes(before.parcels, (_, old_parcel, new_parcel) => {
    (some(was), some(now)) = (old_parcel, new_parcel) else return true
    is_same = now.goods == was.goods and now.status == was.status
    now.revision > was.revision or (is_same and now.revision == was.revision)
  })
}

// A carrier ticks items by id, so one tick would pass two items that shared one.
pub fn items_are_distinct(before: State, after: State) -> Bool {
  after.parcels.all_new_values(before.parcels, parcel => parcel.goods, has_distinct_items)
}

pub fn has_distinct_items(goods: Goods) -> Bool {
  items = goods.contents
  every i in 0..items.size {
    every j in 0..i { items[i].id != items[j].id }
  }
}

// Rule 12. A `Status` has room for one carrier. A bag keeps the weight and destination of each
// parcel in it, so that its type can hold the limits, and this keeps that copy true.
pub spec fn all_agree(db: State) -> Bool {
  every person_id: Text {
    every parcel_id: Text { agree(db, person_id, parcel_id) }
  }
}

// Whether this person's bag has this parcel, as it is now, just when they're carrying it.
fn agree(db: State, person_id: Str, parcel_id: Str) -> Bool {
  in_bag(db, person_id, parcel_id) == accepted(db, person_id, parcel_id)
}

fn in_bag(db: State, person_id: Str, parcel_id: Str) -> Cargo? {
  bag = try db.bags.get(person_id)
  bag.cargo.get(parcel_id)
}

fn accepted(db: State, person_id: Str, parcel_id: Str) -> Cargo? {
  parcel = try db.parcels.get(parcel_id)
  if parcel.status is :accepted(carrier_id) and carrier_id == person_id {
    parcel.cargo()
  } else {
    none
  }
}

// This reads every row, which one group's few hundred can afford.
pub fn all_rows_agree(db: State) -> Bool {
  claim result == all_agree(db)

  db.parcels.all().keys().all(id => carrier_agrees(db, id))
    and db.bags.all().keys().all(id => cargo_agrees(db, id))
}

fn carrier_agrees(db: State, parcel_id: Str) -> Bool {
  some(:accepted(carrier_id)) = db.parcels.get(parcel_id)?.status else return true
  agree(db, carrier_id, parcel_id)
}

fn cargo_agrees(db: State, person_id: Str) -> Bool {
  bag = db.bags.get(person_id) else return true
  bag.cargo.all((parcel_id, _) => agree(db, person_id, parcel_id))
}

// Rule 13.
pub fn handover_is_final(before: State, after: State) -> Bool {
  after.parcels.all_old_rows(before.parcels, parcel => parcel.status is not :handed_over(_))
    and after.pickups.all_changes(before.pickups, (id, _, _) => {
      before.parcels.get(id)?.status is not some(:handed_over(_))
    })
}

// Rule 14.
pub fn only_carrier_hands_over(before: State, after: State, user_id: Str, now: Moment) -> Bool {
  after.parcels.all_changes(before.parcels, (_, old_parcel, new_parcel) => {
    some(:handed_over(carrier_id)) = new_parcel?.status else return true
    was = old_parcel else return false

    was.status == :accepted(carrier_id)
      and user_id == carrier_id
      and has_left(before, carrier_id, now)
      and is_landing_day(before, carrier_id, was, now)
  })
}

// The day on which the parcel reaches its destination has begun in UTC+9.
pub fn is_landing_day(db: State, carrier_id: Str, parcel: Parcel, now: Moment) -> Bool {
  bag = db.bags.get(carrier_id) else return false
  flight = bag.trip.flight_to(parcel.goods.destination) else return false
  flight.lands_on.start_of_day() - 9h <= now
}

// Rule 15.
pub fn only_parties_cancel(
  before: State,
  after: State,
  user_id: Str,
  is_leader: Bool,
  now: Moment,
) -> Bool {
  after.parcels.all_changes(before.parcels, (_, old_parcel, new_parcel) => {
    was = old_parcel else return true
    :accepted(carrier_id) = was.status else return true
    if new_parcel?.status is not some(:unplaced) { return true }

    user_id == carrier_id
      or is_leader
      or (user_id == was.sender_id and not has_left(before, carrier_id, now))
  })
}

// Rule 15.
pub fn only_unplaced_withdrawn(before: State, after: State) -> Bool {
  after.parcels.all_changes(before.parcels, (_, old_parcel, new_parcel) => {
    new_parcel is not none or old_parcel?.status is some(:unplaced)
  })
}

// Rule 16.
pub fn departure_closes_bag(before: State, after: State, now: Moment) -> Bool {
  after.parcels.all_changes(before.parcels, (_, old_parcel, new_parcel) => {
    (some(was), some(next)) = (old_parcel, new_parcel) else return true
    match (was.status, next.status) {
      (:unplaced, :accepted(carrier_id)) => not has_left(before, carrier_id, now)
      (:accepted(carrier_id), _) => next.goods == was.goods or not has_left(before, carrier_id, now)
      else => true
    }
  })
}

// Rule 16. However a change goes about it, it can't stop counting kilos that may be in the air.
pub fn departed_cargo_stays(before: State, after: State, user_id: Str, now: Moment) -> Bool {
  after.bags.all_changes(before.bags, (owner_id, old_bag, new_bag) => {
    owner_id == user_id or not has_left(before, owner_id, now) or old_bag?.cargo == new_bag?.cargo
  })
}

fn has_left(db: State, person_id: Str, now: Moment) -> Bool {
  db.bags.get(person_id) is some(bag) and bag.trip.departure() <= now
}

// ## Alerts

// Rule 17. Without its alert, a parcel would stay in a bag that no longer counts it.
pub fn cancellation_raises_alerts(before: State, after: State, user_id: Str) -> Bool {
  after.parcels.all_changes(before.parcels, (id, old_parcel, new_parcel) => {
    was = old_parcel else return true
    :accepted(carrier_id) = was.status else return true
    if new_parcel?.carrier_id() == carrier_id { return true }

    is_told(after, carrier_id, id, was, user_id) and is_told(after, was.sender_id, id, was, user_id)
  })
}

// Whoever cancels needs no alert, and one about an earlier acceptance doesn't count.
fn is_told(db: State, person_id: Str, parcel_id: Str, was: Parcel, by_id: Str) -> Bool {
  if person_id == by_id { return true }
  alert = db.cancellations.get((person_id, parcel_id)) else return false
  alert.revision == was.revision and alert.by_id == by_id and describes(db, alert, was)
}

// Two parcels can have one title, so that isn't enough to find one by.
fn describes(db: State, alert: Cancellation, was: Parcel) -> Bool {
  as_accepted = alert.as_accepted else return false
  alert.title == was.title
    and as_accepted.goods == was.goods
    and as_accepted.sender == (db.names.get(was.sender_id) else "")
}

// Rule 17. Only a cancellation writes an alert, so nothing that happens later can change what one
// says.
pub fn cancellation_alerts_are_true(before: State, after: State) -> Bool {
  after.cancellations.all_changes(before.cancellations, ((person_id, parcel_id), _, alert) => {
    written = alert else return true
    was = before.parcels.get(parcel_id) else return false
    :accepted(carrier_id) = was.status else return false

    (person_id == carrier_id or person_id == was.sender_id)
      and after.parcels.get(parcel_id)?.status is some(:unplaced)
      and describes(after, written, was)
  })
}

// Rule 17. A new carrier settles the sender's alert. The last carrier's stays, since only they know
// what's in their bag.
pub fn cancellation_alerts_stay(before: State, after: State, user_id: Str) -> Bool {
  after.cancellations.all_changes(before.cancellations, ((person_id, parcel_id), _, alert) => {
    if alert is not none or person_id == user_id { return true }
    now = after.parcels.get(parcel_id) else return false
    person_id == now.sender_id and now.status == :accepted(user_id)
  })
}

// Rule 18.
pub fn reschedule_raises_alerts(before: State, after: State) -> Bool {
  after.bags.all_changes(before.bags, (_, old_bag, new_bag) => {
    (some(was), some(next)) = (old_bag, new_bag) else return true
    next.cargo.all((id, parcel) => {
      keeps_schedule(was.trip, next.trip, parcel.destination) or is_newly_raised(before, after, id)
    })
  })
}

// Rule 18.
pub fn reschedule_alerts_are_true(before: State, after: State, user_id: Str) -> Bool {
  after.last_reschedule >= before.last_reschedule
    and after.reschedules.all_changes(before.reschedules, (id, _, number) => {
      if number is none { return true }
      (some(was), some(next)) =
        (before.bags.get(user_id), after.bags.get(user_id)) else return false
      parcel = next.cargo.get(id) else return false
      not keeps_schedule(was.trip, next.trip, parcel.destination)
        and is_newly_raised(before, after, id)
    })
}

pub fn keeps_schedule(was: Trip, next: Trip, destination: Airport) -> Bool {
  (old_flight, new_flight) = (was.flight_to(destination), next.flight_to(destination))
  was.leaves_on == next.leaves_on
    and was.leaves_at == next.leaves_at
    and old_flight?.number == new_flight?.number
    and old_flight?.lands_on == new_flight?.lands_on
}

// No earlier alert had its number, so no dismissal that's still on its way can remove it.
pub fn is_newly_raised(before: State, after: State, parcel_id: Str) -> Bool {
  number = after.reschedules.get(parcel_id) else return false
  before.last_reschedule < number <= after.last_reschedule
}

// Rule 18.
pub fn reschedule_alerts_stay(before: State, after: State, user_id: Str) -> Bool {
  after.reschedules.all_changes(before.reschedules, (id, _, number) => {
    parcel = after.parcels.get(id)
    number is not none or parcel?.sender_id == user_id or parcel?.status is not some(:accepted(_))
  })
}

// Rule 18.
pub fn reschedule_alerts_end_with_acceptance(before: State, after: State) -> Bool {
  after.parcels.all_changes(before.parcels, (id, old_parcel, new_parcel) => {
    old_parcel?.status is not some(:accepted(_))
      or old_parcel?.status == new_parcel?.status
      or not after.reschedules.has(id)
  })
}

// ## The plan

// Rule 19. `PlanIndexes` gives a parcel one planned carrier at most.
pub fn only_leader_plans(before: State, after: State, is_leader: Bool, now: Moment) -> Bool {
  after.plans.all_changes(before.plans, (carrier_id, was, next) => {
    adds_nothing(was, next) or (is_leader and not has_left(after, carrier_id, now))
  })
}

fn adds_nothing(was: Plan?, next: Plan?) -> Bool {
  planned = next else return true
  planned.cargo.all((id, _) => was?.cargo.has(id) == true)
}

// Rule 19. A departure changes no row, so this is what keeps a later one from bringing their plan
// back.
pub fn departure_ends_plan(before: State, after: State, now: Moment) -> Bool {
  after.bags.all_changes(before.bags, (owner_id, _, _) => {
    not has_left(before, owner_id, now)
      or has_left(after, owner_id, now)
      or adds_nothing(none, after.plans.get(owner_id))
  })
}

// Anyone but a leader can only take out what's planned for them, or a parcel that has changed.
pub fn others_plans_stay(before: State, after: State, user_id: Str) -> Bool {
  after.plans.all_changes(before.plans, (carrier_id, was, next) => {
    planned = was else return true
    carrier_id == user_id or planned.cargo.all((id, _) => {
      (old_parcel, new_parcel) = (before.parcels.get(id), after.parcels.get(id))
      next?.cargo.has(id) == true
        or old_parcel?.goods != new_parcel?.goods
        or old_parcel?.status != new_parcel?.status
    })
  })
}

// Rule 20.
pub fn planning_is_advice(before: State, after: State) -> Bool {
  after.plans.all_changes(before.plans, (_, was, next) => adds_nothing(was, next))
    or (after.standings.all_changes(before.standings, (_, _, _) => false)
      and after.parcels.all_changes(before.parcels, (_, _, _) => false)
      and after.bags.all_changes(before.bags, (_, _, _) => false))
}

// Rules 21 and 22. Each carrier could accept all that's planned for them, unless they've left.
pub spec fn plan_is_sound(db: State) -> Bool {
  saved_plan.all_fit(db) and every carrier_id: Text {
    every id: Text {
      if saved_plan.row(db, carrier_id, id) is some(cargo) {
        may_be_planned(db, carrier_id, id, cargo)
      }
    }
  }
}

fn may_be_planned(db: State, carrier_id: Str, id: Str, cargo: Cargo) -> Bool {
  parcel = db.parcels.get(id) else return false
  parcel.status is :unplaced
    and parcel.cargo() == cargo
    and parcel.sender_id != carrier_id
    and not db.disabled.has(parcel.sender_id)
    and not db.disabled.has(carrier_id)
    and db.bags.get(carrier_id)?.trip.is_offering == true
    and db.standings.get((id, carrier_id))?.answer is not some(:declined)
}

// This reads the whole plan.
pub fn all_plans_are_sound(db: State) -> Bool {
  claim result == plan_is_sound(db)

  db.plans.all().to_map().all((carrier_id, planned) => {
    planned.cargo.all((id, cargo) => may_be_planned(db, carrier_id, id, cargo))
      and db.bags.get(carrier_id)?.has_room_for_all(planned.cargo) != false
  })
}
