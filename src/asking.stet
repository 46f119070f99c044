// Finding a carrier. The sender asks companions who have room, and any of those can offer first.
// None of this reserves any room.
import calls
import server/backend { Now, User }
import ../share/refusals { Obstacle }
import ../share/standing { Stance, Standing }
import ./access
import ./access { Viewer, is_sender }
import ./bag { Stop }
import ./companions { Companion, companion }
import ./matching { is_match, is_waiting }
import ./parcel { Parcel }
import ./roles { Role }
import ./saved_plan
import ./state { State }

// A companion as a possible carrier of one parcel. They're crowded out if they could take it, but
// the room is planned for other parcels.
pub data Candidate {
  key id: Text,
  companion: Companion,
  standing: Standing,
  stop: Stop?,
  obstacle: Obstacle?,
  is_planned: Bool,
  is_crowded_out: Bool,
}

fn candidate(
  db: State,
  me: Viewer,
  parcel_id: Str,
  saved: Parcel,
  id: Str,
  now: Moment,
) -> Candidate {
  bag = access.bag_of(db, me, id)
  obstacle = matching.obstacle(bag, saved.cargo(), now)
  Candidate {
    id,
    companion: companion(db, me, id),
    standing: db.standing(parcel_id, id),
    stop: bag?.stop_at(saved.goods.destination),
    obstacle,
    is_planned: access.planned_carrier(db, me, parcel_id, now) == id,
    is_crowded_out: obstacle is none
      and bag is some(roomy)
      and saved.goods.weight > saved_plan.room_left(db, parcel_id, saved, id, roomy),
  }
}

// Everyone who can take the parcel, and anyone who was asked but no longer can. The tightest fit
// comes first, which leaves the roomiest bags for heavier parcels.
export query candidates(user: User, now: Now, db: State, id: Text) -> List<Candidate> {
  claim if db.parcels.row(id) is some(parcel) and is_searching(db, user, parcel) {
    succeeds and lists_matches(result, db, id, parcel, now)
  }

  me = access.viewer(user)
  saved = access.parcel(db, me, id)
  if not access.allowed_actions(db, me, saved, now).has(:see_candidates) { return [] }

  bags = access.all_bags(db, me)
  var found = List<Candidate>()
  for companion_id, _ in bags {
    invariant every person_id: Text {
      if is_match(db, saved, person_id, now) {
        found.count(it => it.id == person_id) == if _rest.has(person_id) { 0 } else { 1 }
      }
    }

    invariant every it in found { belongs(it, db, id, saved, now) }

    if companion_id == saved.sender_id { continue }
    next = candidate(db, me, id, saved, companion_id, now)
    if next.obstacle is none or next.standing.is_asked { found.push(next) }
  }

  found.sorted_by(
    it => (
      place_in_list(it.is_planned, it.standing.stance(), it.is_crowded_out),
      it.stop?.room.units else 0,
    )
  )
}

spec fn is_searching(db: State, user: User, parcel: Parcel) -> Bool {
  is_waiting(db, parcel) and (is_sender(user, parcel) or user.role >= Role.leader.rank())
}

// Each match is there once.
spec fn lists_matches(
  listed: [Candidate],
  db: State,
  id: Str,
  parcel: Parcel,
  now: Moment,
) -> Bool {
  (every person_id: Text {
    if is_match(db, parcel, person_id, now) { listed.count(it => it.id == person_id) == 1 }
  }) and every it in listed { belongs(it, db, id, parcel, now) }
}

// Anyone who isn't a match has been asked, and is shown with an obstacle.
spec fn belongs(listed: Candidate, db: State, id: Str, parcel: Parcel, now: Moment) -> Bool {
  (listed.obstacle is none) == is_match(db, parcel, listed.id, now)
    and listed.standing == db.standing(id, listed.id)
    and (listed.obstacle is none or listed.standing.is_asked)
}

table place_in_list(is_planned: Bool, stance: Stance, is_crowded_out: Bool) -> Int {
  true | _         | _     => 0
  _    | :asked    | _     => 1
  _    | :offered  | false => 2
  _    | :silent   | false => 3
  _    | :offered  | true  => 4
  _    | :silent   | true  => 5
  _    | :declined | _     => 6
}

export query myself(user: User, now: Now, db: State, id: Text) -> Candidate {
  me = access.viewer(user)
  candidate(db, me, id, access.parcel(db, me, id), me.id, now)
}

export mutation ask(user: User, now: Now, edit db: State, id: Text, companion_id: Text) {
  claim succeeds
    == ((old db).parcels.row(id) is some(parcel)
      and is_sender(user, parcel)
      and is_waiting(old db, parcel)
      and is_match(old db, parcel, companion_id, now))
  claim if succeeds { db.standing(id, companion_id).is_asked }

  me = access.viewer(user)
  saved = access.parcel_to(db, me, id, :ask, now)
  if companion_id == me.id { fail calls.invalid("You can't carry your own parcel.") }

  if matching.obstacle(access.bag_of(db, me, companion_id), saved.cargo(), now) is not none {
    fail calls.invalid("They can't take this parcel now. Choose someone else.")
  }

  db.record(id, companion_id, :ask)
}

export mutation stop_asking(user: User, now: Now, edit db: State, id: Text, companion_id: Text) {
  claim if succeeds { not db.standing(id, companion_id).is_asked }

  _ = access.parcel_to(db, access.viewer(user), id, :ask, now)
  db.record(id, companion_id, :stop_asking)
}

export mutation offer(user: User, now: Now, edit db: State, id: Text) {
  claim if succeeds { db.standing(id, user.id).answer is some(:offered) }
  claim db.standing(id, user.id).is_asked == (old db).standing(id, user.id).is_asked

  me = access.viewer(user)
  saved = access.parcel_to(db, me, id, :carry, now)
  if matching.obstacle(access.own_bag(db, me), saved.cargo(), now) is some(obstacle) {
    fail obstacle.refusal()
  }

  db.record(id, me.id, :offer)
}

// Turns down a request or a planned parcel, or takes back an offer.
export mutation decline(user: User, now: Now, edit db: State, id: Text) {
  claim if succeeds {
    db.standing(id, user.id).has_said_no() and not db.standing(id, user.id).is_asked
  }

  me = access.viewer(user)
  _ = access.parcel_to(db, me, id, :carry, now)
  if saved_plan.cargo_for(db, me.id).has(id) { saved_plan.take_out(edit db, id) }
  db.record(id, me.id, :decline)
}
