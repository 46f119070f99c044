// The leaders' lists of parcels: those that are still unplaced and why, and those that are placed.
import fields
import server/backend { Now, User }
import ../share/refusals { Obstacle }
import ../share/standing { Stance }
import ./access
import ./account
import ./bag { Bag }
import ./matching { companion_bag, is_going, is_match, is_waiting }
import ./parcel { Parcel }
import ./parcels { Posting }
import ./roles { Role }
import ./saved_plan
import ./state { State }

// Why a parcel has no carrier that it can rely on. Those that most need the leader come first.
pub type Holdup =
  | carrier_disabled
  | nobody_going
  | no_room
  | all_declined
  | room_planned
  | nobody_asked
  | awaiting_inspection

// `fits` is how many companions could take it, and `planned` is its planned carrier's name.
pub data Unplaced { posting: Posting, holdup: Holdup, fits: Int, planned: Text? = none }

pub Unplaced is fields.Fields

pub data Placement { unplaced: List<Unplaced> = [], placed: List<Posting> = [] }

export query placement(user: User, now: Now, db: State) -> Placement {
  claim succeeds == (user.role >= Role.leader.rank())
  claim if succeeds {
    is_true(result, db, now) and every id: Text { lists_once(result, db, id) }
  }

  me = access.leader(user)
  bags = access.all_bags(db, me)
  listed = access.all_parcels(db, me)
  var found = Placement {}
  for id, saved in listed {
    invariant is_true(found, db, now)
    invariant every other: Text {
      if _rest.has(other) {
        times_listed(found, other) == (0, 0)
      } else {
        lists_once(found, db, other)
      }
    }

    posting = parcels.posting(db, me, id, saved, now)
    if saved.status is :unplaced {
      (holdup, fits) = diagnose(db, bags, id, saved, now)
      planned = access.planned_carrier(db, me, id, now).map(it => account.name_of(db, it))
      found.unplaced.push(Unplaced { posting, holdup, fits, planned })
    } else if posting.is_carrier_disabled {
      found.unplaced.push(Unplaced { posting, holdup: :carrier_disabled, fits: 0 })
    } else {
      found.placed.push(posting)
    }
  }

  found
}

// Returns why a parcel is waiting, and how many companions could take it. The plan is the reason if
// room is all that keeps the parcel out of it. Otherwise it's as far as the parcel has got with any
// companion.
fn diagnose(db: State, bags: Map<Text, Bag>, id: Str, saved: Parcel, now: Moment) -> (Holdup, Int) {
  proved require are_on_board(bags, db)
  claim is_reason(result.0, db, id, saved, now)
  claim result.1 == matches_for(db, saved, now).size()

  spec var uncounted = matches_for(db, saved, now)
  var furthest = Holdup.nobody_going, fits = 0

  // A parcel has a place if it has a planned carrier, or could be given one.
  var has_place = saved_plan.carrier_of(db, id, now) is not none, lacks_room = false
  for owner_id, bag in bags {
    invariant fits + uncounted.size() == matches_for(db, saved, now).size()
    invariant every person_id: Text {
      uncounted.has(person_id) == (_rest.has(person_id) and is_match(db, saved, person_id, now))
    }

    invariant furthest is :nobody_going
      or any person_id: Text { progress(db, id, saved, person_id, now) == furthest }
    invariant every person_id: Text {
      _rest.has(person_id) or rank(progress(db, id, saved, person_id, now)) <= rank(furthest)
    }

    invariant has_place == any person_id: Text {
      saved_plan.is_planned(db, id, person_id, now)
        or (not _rest.has(person_id) and saved_plan.can_be_planned(db, id, saved, person_id, now))
    }

    invariant has_place
      or lacks_room == any person_id: Text {
        not _rest.has(person_id) and is_willing_match(db, id, saved, person_id, now)
      }

    spec uncounted = uncounted.without(owner_id)
    if owner_id == saved.sender_id { continue }
    obstacle = matching.obstacle(bag, saved.cargo(), now)
    prove (obstacle is none) == is_match(db, saved, owner_id, now)
    holdup = holdup_with(obstacle, db.standing(id, owner_id).stance())
    prove holdup == progress(db, id, saved, owner_id, now)
    if Int(holdup) > Int(furthest) { furthest = holdup }
    if obstacle is not none { continue }

    fits += 1
    if has_place { continue }
    match saved_plan.objection(db, id, saved, owner_id, bag, now) {
      none => has_place = true
      some(:no_room(_)) => lacks_room = true
      else => {}
    }
  }

  (if lacks_room and not has_place { :room_planned } else { furthest }, fits)
}

table holdup_with(obstacle: Obstacle?, stance: Stance) -> Holdup {
  none                | :asked              => :awaiting_inspection
  none                | :offered or :silent => :nobody_asked
  none                | :declined           => :all_declined
  some(:too_heavy(_)) | _                   => :no_room
  _                   | _                   => :nobody_going
}

// ## What the overview has to say

spec fn are_on_board(bags: Map<Text, Bag>, db: State) -> Bool {
  every id: Text {
    identical(bags.get(id), if db.disabled.has(id) { none } else { db.bags.row(id) })
  }
}

// A parcel is in one list, once. It's in neither only if it left the board with its sender.
spec fn lists_once(shown: Placement, db: State, id: Str) -> Bool {
  times_listed(shown, id) == match db.parcels.row(id) {
    some(parcel) if is_waiting(db, parcel) or has_lost_carrier(db, parcel) => (1, 0)
    some(parcel) if parcel.status is not :unplaced => (0, 1)
    else => (0, 0)
  }
}

spec fn times_listed(shown: Placement, id: Str) -> (Int, Int) {
  (shown.unplaced.count(it => it.posting.id == id), shown.placed.count(it => it.id == id))
}

spec fn has_lost_carrier(db: State, parcel: Parcel) -> Bool {
  parcel.status is :accepted(carrier_id) and db.disabled.has(carrier_id)
}

spec fn is_true(shown: Placement, db: State, now: Moment) -> Bool {
  every it in shown.unplaced { is_explained(it, db, now) }
}

spec fn is_explained(shown: Unplaced, db: State, now: Moment) -> Bool {
  parcel = db.parcels.row(shown.posting.id) else return false
  if shown.posting.title != parcel.title or shown.posting.goods != parcel.goods { return false }
  if has_lost_carrier(db, parcel) { return shown.holdup is :carrier_disabled and shown.fits == 0 }

  id = shown.posting.id
  shown.fits == matches_for(db, parcel, now).size()
    and names_planned_carrier(shown.planned, db, id, now)
    and is_reason(shown.holdup, db, id, parcel, now)
}

spec fn is_reason(holdup: Holdup, db: State, id: Str, parcel: Parcel, now: Moment) -> Bool {
  if is_held_up_by_plan(db, id, parcel, now) {
    holdup is :room_planned
  } else {
    is_furthest(holdup, db, id, parcel, now)
  }
}

spec fn names_planned_carrier(name: Text?, db: State, id: Str, now: Moment) -> Bool {
  if name is none {
    every person_id: Text { not saved_plan.is_planned(db, id, person_id, now) }
  } else {
    any person_id: Text {
      saved_plan.is_planned(db, id, person_id, now) and name == account.name_of(db, person_id)
    }
  }
}

// It has no planned carrier, and could have one but for the rest of the plan.
spec fn is_held_up_by_plan(db: State, id: Str, parcel: Parcel, now: Moment) -> Bool {
  (any person_id: Text { is_willing_match(db, id, parcel, person_id, now) })
    and every person_id: Text {
      not saved_plan.is_planned(db, id, person_id, now)
        and not saved_plan.can_be_planned(db, id, parcel, person_id, now)
    }
}

spec fn is_willing_match(db: State, id: Str, parcel: Parcel, person_id: Str, now: Moment) -> Bool {
  is_match(db, parcel, person_id, now) and not db.standing(id, person_id).has_said_no()
}

spec fn matches_for(db: State, parcel: Parcel, now: Moment) -> SpecMap<Text, Bag> {
  db.bags.contents().filter((id, _) => is_match(db, parcel, id, now))
}

// The parcel has got this far with someone, and no further with anyone.
spec fn is_furthest(holdup: Holdup, db: State, id: Str, parcel: Parcel, now: Moment) -> Bool {
  (holdup is :nobody_going
      or any person_id: Text { progress(db, id, parcel, person_id, now) == holdup })
    and every person_id: Text {
      rank(progress(db, id, parcel, person_id, now)) <= rank(holdup)
    }
}

spec fn progress(db: State, id: Str, parcel: Parcel, person_id: Str, now: Moment) -> Holdup {
  bag = companion_bag(db, parcel, person_id) else return :nobody_going
  if not is_going(bag, parcel.goods.destination, now) { return :nobody_going }
  if not is_match(db, parcel, person_id, now) { return :no_room }
  standing = db.standing(id, person_id)
  if standing.is_asked { return :awaiting_inspection }
  match standing.answer {
    some(:declined) => :all_declined
    none | some(:offered) => :nobody_asked
  }
}

// `diagnose` goes by the order of Holdup's cases. This doesn't, so reordering them is noticed.
spec fn rank(holdup: Holdup) -> Int {
  match holdup {
    :carrier_disabled => 0
    :nobody_going => 1
    :no_room => 2
    :all_declined => 3
    :room_planned => 4
    :nobody_asked => 5
    :awaiting_inspection => 6
  }
}
