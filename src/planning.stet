// What a leader does to the plan.
import calls { CallError, Seen }
import server/backend { Now, User }
import ../share/kilos { Kilos }
import ../share/typed { isolated }
import ./access
import ./account
import ./bag { Bag }
import ./matching
import ./parcel { Parcel }
import ./parcels { Version }
import ./roles { Role }
import ./rules
import ./saved_plan { Objection }
import ./state { State }

// Gives a planned carrier to each waiting parcel that has none. Companions who are already in touch
// about a parcel get their turn first.
export mutation fill(user: User, now: Now, edit db: State) {
  claim succeeds == (user.role >= Role.leader.rank())
  claim only_adds(old db, db, now)
  claim if rules.plan_is_sound(old db) { rules.plan_is_sound(db) }

  // A waiting parcel is only left without a planned carrier if nobody could be one.
  claim every id: Text {
    if succeeds and db.parcels.row(id) is some(parcel) and matching.is_waiting(db, parcel) {
      (any person_id: Text { saved_plan.is_planned(db, id, person_id, now) })
        or every person_id: Text {
          not saved_plan.can_be_planned(db, id, parcel, person_id, now)
        }
    }
  }

  me = access.planner(user)
  bags = access.all_bags(db, me)
  waiting = access.all_parcels(db, me).filter((_, saved) => saved.status is :unplaced)
  plan_each(edit db, waiting, bags, :asked_or_offered, now)
  plan_each(edit db, waiting, bags, :anyone, now)
}

type Among = asked_or_offered | anyone

// The heaviest go first. The sort is stable, so of two alike it's the older.
fn plan_each(
  edit db: State,
  waiting: Map<Text, Parcel>,
  bags: Map<Text, Bag>,
  among: Among,
  now: Moment,
) {
  proved require every id, saved in waiting {
    identical(db.parcels.row(id), some(saved)) and matching.is_waiting(db, saved)
  }

  proved require every id, bag in bags {
    identical(db.bags.row(id), some(bag)) and not db.disabled.has(id)
  }

  claim only_adds(old db, db, now)
  claim if rules.plan_is_sound(old db) { rules.plan_is_sound(db) }
  claim if among is :anyone {
    every id, saved in waiting { is_settled(db, id, saved, bags, now) }
  }

  ids = waiting.keys().sorted_by(it => -(waiting.get(it) else never).goods.weight.units)
  for done, id in ids {
    invariant every i in 0..done {
      if among is :anyone and waiting.get(ids[i]) is some(it) {
        is_settled(db, ids[i], it, bags, now)
      }
    }

    invariant only_adds(old db, db, now)
    invariant if rules.plan_is_sound(old db) { rules.plan_is_sound(db) }

    if saved_plan.carrier_of(db, id, now) is some(planned) {
      prove saved_plan.is_planned(db, id, planned, now)
      continue
    }

    saved = waiting.get(id) else never
    carrier_id = tightest_fit(db, id, saved, bags, among, now) else continue
    spec before = db
    saved_plan.assign(edit db, id, saved, carrier_id, bags.get(carrier_id) else never)

    // Room only shrinks, so a parcel that was passed over still has nobody.
    prove saved_plan.is_planned(db, id, carrier_id, now)
    prove only_adds(before, db, now)
    prove every other, it in waiting {
      every owner_id, bag in bags {
        if saved_plan.could_take(db, other, it, owner_id, bag, now) {
          saved_plan.could_take(before, other, it, owner_id, bag, now)
        }
      }
    }

    prove every other, it in waiting {
      if is_settled(before, other, it, bags, now) { is_settled(db, other, it, bags, now) }
    }
  }
}

// The parcel has a planned carrier, or none of these bags could take it.
spec fn is_settled(db: State, id: Str, parcel: Parcel, bags: Map<Text, Bag>, now: Moment) -> Bool {
  (any person_id: Text { saved_plan.is_planned(db, id, person_id, now) })
    or every owner_id, bag in bags {
      not saved_plan.could_take(db, id, parcel, owner_id, bag, now)
    }
}

// Each planned carrier stays, nobody who has left gets a parcel, and only the plan changes.
spec fn only_adds(before: State, after: State, now: Moment) -> Bool {
  saved_plan.is_only_change(before, after) and every id: Text {
    every carrier_id: Text {
      spec is_new = saved_plan.row(before, carrier_id, id) is none
        and saved_plan.row(after, carrier_id, id) is not none
      if is_new or saved_plan.is_planned(before, id, carrier_id, now) {
        saved_plan.is_planned(after, id, carrier_id, now)
      }
    }
  }
}

// Whoever could take the parcel and has the least room left. A tie goes to the first of the bags.
fn tightest_fit(
  db: State,
  id: Str,
  saved: Parcel,
  bags: Map<Text, Bag>,
  among: Among,
  now: Moment,
) -> Text? {
  claim if result is some(chosen) {
    bags.get(chosen) is some(bag) and saved_plan.could_take(db, id, saved, chosen, bag, now)
  }

  claim if result is none and among is :anyone {
    every owner_id, bag in bags { not saved_plan.could_take(db, id, saved, owner_id, bag, now) }
  }

  var best: Text? = none, least: Kilos = 0
  for owner_id, bag in bags {
    invariant every other, it in bags {
      if best is none and among is :anyone and not _rest.has(other) {
        not saved_plan.could_take(db, id, saved, other, it, now)
      }
    }

    invariant if best is some(chosen) {
      bags.get(chosen) is some(it) and saved_plan.could_take(db, id, saved, chosen, it, now)
    }

    if among is :asked_or_offered and db.standing(id, owner_id).stance() is not :asked | :offered {
      continue
    }

    if saved_plan.objection(db, id, saved, owner_id, bag, now) is not none { continue }
    left = saved_plan.room_left(db, id, saved, owner_id, bag)
    if best is none or left < least { (best, least) = (owner_id, left) }
  }

  best
}

// Gives one parcel a planned carrier, or a different one.
export mutation choose(
  user: User,
  now: Now,
  edit db: State,
  seen: Seen<Version>,
  companion_id: Text,
) {
  claim succeeds
    == ((old db).parcels.row(seen.value.id) is some(it)
      and it.revision == seen.value.revision
      and user.role >= Role.leader.rank()
      and matching.is_waiting(old db, it)
      and saved_plan.can_be_planned(old db, seen.value.id, it, companion_id, now))
  claim if succeeds { saved_plan.is_planned(db, seen.value.id, companion_id, now) }
  claim saved_plan.is_only_change(old db, db)

  (me, id) = (access.planner(user), seen.value.id)
  saved = parcels.decided_on(db, me, seen, :plan, now)
  bag = access.bag_of(db, me, companion_id) else fail refusal(db, companion_id, :no_match(:no_trip))
  if saved_plan.objection(db, id, saved, companion_id, bag, now) is some(objection) {
    fail refusal(db, companion_id, objection)
  }

  saved_plan.assign(edit db, id, saved, companion_id, bag)
}

fn refusal(db: State, companion_id: Str, objection: Objection) -> CallError {
  error = match objection {
    _ if db.disabled.has(companion_id) => calls.invalid(`{name} is no longer in the group.`)
    :is_sender => calls.invalid(`{name} can't carry their own parcel.`)
    :no_match(:no_trip) => calls.invalid(`{name} hasn't entered a trip.`)
    :no_match(:has_left) => calls.invalid(`{name} has already set off.`)
    :no_match(:not_offering) => calls.invalid(`{name} isn't offering their spare kilos.`)
    :no_match(:not_collected) => {
      calls.invalid(`{name} doesn't collect their bag at this parcel's airport.`)
    }
    :said_no => calls.invalid(`{name} has said no to this parcel.`)
    :no_room(left) | :no_match(:too_heavy(left)) => {
      calls.invalid(
        `{name} has {left} kg left as far as there, after accepted and planned parcels.`
      ).with_value("left", "{left}")
    }
  }

  error.with_value("name", isolated(account.name_of(db, companion_id)))
}

export mutation take_out(user: User, edit db: State, id: Text) {
  claim succeeds == (user.role >= Role.leader.rank())
  claim if succeeds { saved_plan.lacks_only(old db, db, id) }
  claim saved_plan.is_only_change(old db, db)

  _ = access.planner(user)
  saved_plan.take_out(edit db, id)
}

export mutation clear(user: User, edit db: State) {
  claim succeeds == (user.role >= Role.leader.rank())
  claim if succeeds {
    every carrier_id: Text { db.plans.row(carrier_id) is none }
  }

  claim saved_plan.is_only_change(old db, db)

  _ = access.planner(user)
  _ = db.plans.remove_range(:all)
}
