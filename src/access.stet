// Who may see and do what. Queries and mutations get their rows from these functions, and don't
// test the user themselves.
import calls { CallError, forbidden }
import server/backend { User }
import server/private_rows { Private }
import ../share/contact { Contact }
import ../share/refusals { carrier_has_left }
import ../share/trip { Trip }
import ./bag { Bag, Cargo }
import ./cancellations { Cancellation }
import ./parcel { Hidden, Parcel, Pickup, Stage }
import ./roles { Role }
import ./saved_plan
import ./state { State }

// A caller who has been let into the group. Only this module can make one, so an export can't skip
// the check.
pub check Viewer { pub readonly id: Text, is_leader: Bool }

pub fn viewer(user: User) -> Viewer {
  claim succeeds == (user.role >= Role.pilgrim.rank())

  if user.role < Role.pilgrim.rank() {
    fail forbidden("Your group leader hasn't let you in yet.").with_code("waiting")
  }

  Viewer { id: user.id, is_leader: user.role >= Role.leader.rank() }
}

pub fn leader(user: User) -> Viewer {
  me = viewer(user)
  if not me.is_leader { fail forbidden("Only the group's leaders can see this.") }
  me
}

pub fn planner(user: User) -> Viewer {
  me = viewer(user)
  if not me.is_leader { fail forbidden(only_leaders_plan) }
  me
}

pub fn contact_of(db: State, _me: Viewer, id: Str) -> Contact {
  db.profiles.get(id)?.contact else Contact {}
}

// ## Bags
// The whole group may see every trip, apart from those of people who have been disabled.

pub fn own_bag(db: State, me: Viewer) -> Bag? { db.bags.get(me.id) }

pub fn bag_of(db: State, _me: Viewer, id: Str) -> Bag? {
  if db.disabled.has(id) { none } else { db.bags.get(id) }
}

// By user id.
pub fn all_bags(db: State, _me: Viewer) -> Map<Text, Bag> {
  claim every id: Text {
    identical(result.get(id), if db.disabled.has(id) { none } else { db.bags.row(id) })
  }

  db.bags.all().to_map().filter((id, _) => not db.disabled.has(id))
}

// ## Parcels
// The whole group may see every parcel, unless it's unplaced and its sender has been disabled.

fn is_listed(db: State, saved: Parcel) -> Bool {
  saved.status is not :unplaced or not db.disabled.has(saved.sender_id)
}

pub fn parcel(db: State, _me: Viewer, id: Str) -> Parcel {
  if db.parcels.get(id) is some(saved) and is_listed(db, saved) { return saved }
  fail calls.not_found("That parcel has been withdrawn.")
}

// By id, oldest first.
pub fn all_parcels(db: State, _me: Viewer) -> Map<Text, Parcel> {
  db.parcels.all().to_map().filter((_, saved) => is_listed(db, saved))
}

// By id, oldest first.
pub fn own_parcels(db: State, me: Viewer) -> Map<Text, Parcel> {
  db.parcels.all_with_key(it => it.sender, me.id).to_map()
}

pub fn own_cancellations(db: State, me: Viewer) -> Map<(Text, Text), Cancellation> {
  db.cancellations.all().under(me.id).to_map()
}

// The number of a parcel's alert about new dates, which is its sender's alone.
pub fn own_reschedule(db: State, me: Viewer, id: Str) -> Int? {
  if db.parcels.get(id)?.sender_id == me.id { db.reschedules.get(id) } else { none }
}

// That alert stays even if the carrier is disabled, so a sender can still read their trip.
pub fn carriers_trip(db: State, me: Viewer, saved: Parcel) -> Trip? {
  :accepted(carrier_id) = saved.status else return none
  if saved.sender_id == me.id { db.bags.get(carrier_id)?.trip } else { none }
}

// Whoever meets a parcel isn't in the group, so few people get their name and number.
pub fn pickup(db: State, me: Viewer, id: Str) -> Pickup? {
  claim if result is not none {
    db.parcels.row(id) is some(row)
      and (row.sender_id == me.id or (row.status is :accepted(carrier_id) and carrier_id == me.id))
  }

  saved = try db.parcels.get(id)
  if saved.sender_id != me.id and saved.status != :accepted(me.id) { return none }
  stored = try db.pickups.get(id)
  stored.read(private_rows.read_as(stored.owner))?.pickup
}

// Who meets a parcel that the viewer is sending, unread, to save with another of theirs.
pub fn own_pickup_row(db: State, me: Viewer, id: Str) -> Private<Hidden> {
  stored = db.pickups.get(id) else panic("each parcel has a pickup")
  if stored.owner != me.id { panic("a pickup belongs to its parcel's sender") }
  stored
}

// The parcels that are planned for the viewer, by id.
pub fn own_plan(db: State, me: Viewer, now: Moment) -> Map<Text, Cargo> {
  claim every id: Text { result.has(id) == saved_plan.is_planned(db, id, me.id, now) }

  if own_bag(db, me)?.trip.has_left(now) == true { Map() } else { saved_plan.cargo_for(db, me.id) }
}

// A parcel's planned carrier, which is only for them, its sender and the leaders to see.
pub fn planned_carrier(db: State, me: Viewer, id: Str, now: Moment) -> Text? {
  claim every person_id: Text {
    spec is_party = me.is_leader or me.id == person_id or db.parcels.row(id)?.sender_id == me.id
    (result == person_id) == (saved_plan.is_planned(db, id, person_id, now) and is_party)
  }

  carrier_id = try saved_plan.carrier_of(db, id, now)
  may_see = me.is_leader or me.id == carrier_id or db.parcels.get(id)?.sender_id == me.id
  if may_see { carrier_id } else { none }
}

// `repack` is a split, or an update that changes the goods. `carry` is to offer, decline or accept.
pub type Action =
  | update
  | repack
  | withdraw
  | see_candidates
  | ask
  | plan
  | carry
  | release
  | hand_over

// Returns the parcel if the viewer may take this action. Otherwise the page shows why they may not.
pub fn parcel_to(db: State, me: Viewer, id: Str, action: Action, now: Moment) -> Parcel {
  saved = parcel(db, me, id)
  if why_not(db, me, saved, action, now) is some(error) { fail error }
  saved
}

// The page asks this, so it offers only what the server would allow.
pub fn allowed_actions(db: State, me: Viewer, saved: Parcel, now: Moment) -> List<Action> {
  Action.all.filter(action => why_not(db, me, saved, action, now) is none)
}

fn why_not(db: State, me: Viewer, saved: Parcel, action: Action, now: Moment) -> CallError? {
  (part, stage) = (part_in(saved, me), db.stage_of(saved, now))
  if refusal(action, part, me.is_leader, stage) is some(error) { return error }
  if action is not :hand_over { return none }

  own = own_bag(db, me) else panic("a carrier has a bag")
  flight = own.trip.flight_to(saved.goods.destination) else panic("a parcel is never stranded")
  if own.trip.has_left(now) and flight.has_landing_day_begun(now) { return none }
  forbidden(`You can mark it as handed over from {date}, once you've landed.`)
    .with_value("date", "{flight.lands_on}")
}

pub fn check_asked(db: State, me: Viewer, id: Str) {
  if not db.standing(id, me.id).is_asked {
    fail forbidden("The sender isn't asking you to carry this parcel.")
  }
}

pub spec fn is_sender(user: User, saved: Parcel) -> Bool {
  user.role >= Role.pilgrim.rank() and user.id == saved.sender_id
}

pub type Part = sender | carrier | leader | companion

pub fn part_in(saved: Parcel, me: Viewer) -> Part {
  if saved.carrier_id() == me.id { return :carrier }
  if saved.sender_id == me.id { return :sender }
  if me.is_leader { :leader } else { :companion }
}

const only_leaders_plan = "Only the group's leaders can change the plan."

// The first row that matches wins. `why_not` adds that a handover waits for the landing day.
table refusal(action: Action, part: Part, is_leader: Bool, stage: Stage) -> CallError? {
  _                      | _                              | _     | :handed_over => forbidden("This parcel has already been handed over.")

  :update                | :sender                        | _     | _            => none
  :repack                | :sender                        | _     | :on_its_way  => forbidden("This parcel is on its way, so it can't be repacked.")
  :repack                | :sender                        | _     | _            => none
  :withdraw or :ask      | :sender                        | _     | :unplaced    => none
  :withdraw or :ask      | :sender                        | false | :on_its_way  => forbidden(carrier_has_left)
  :withdraw or :ask      | :sender                        | _     | _            => forbidden("This parcel has a carrier. Take it back first.")
  :see_candidates        | :sender or :leader             | _     | :unplaced    => none

  :plan                  | _                              | false | _            => forbidden(only_leaders_plan)
  :plan                  | _                              | _     | :unplaced    => none
  :plan                  | _                              | _     | _            => forbidden("This parcel already has a carrier.")

  :carry                 | :sender                        | _     | _            => forbidden("You can't carry your own parcel.")
  :carry                 | _                              | _     | :unplaced    => none
  :carry                 | _                              | _     | _            => forbidden("This parcel already has a carrier.")

  :release or :hand_over | _                              | _     | :unplaced    => forbidden("Nobody is carrying this parcel now.")
  :release               | :sender                        | false | :on_its_way  => forbidden(carrier_has_left)
  :release               | :sender or :carrier or :leader | _     | _            => none
  :release               | _                              | _     | _            => forbidden("You aren't sending or carrying this parcel.")
  :hand_over             | :carrier                       | _     | _            => none
  :hand_over             | _                              | _     | _            => forbidden("Only the parcel's carrier can mark it as handed over.")

  _                      | _                              | _     | _            => forbidden("Only the parcel's sender can do that.")
}
