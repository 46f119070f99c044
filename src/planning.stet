// What a leader does to the plan.
import calls { CallError, Seen }
import server/backend { Now, User }
import ../share/kilos { Kilos }
import ./access
import ./account
import ./bag { Bag }
import ./parcel { Parcel }
import ./parcels { Version }
import ./plan { Objection }
import ./state { State }

// Gives a planned carrier to each waiting parcel that has none. Companions who are already in touch
// about a parcel get their turn first, so that the plan undoes as little as it can.
export mutation fill(user: User, now: Now, edit db: State) {
  me = access.planner(user)
  bags = access.all_bags(db, me)
  waiting = access.all_parcels(db, me).filter((_, saved) => saved.status is :unplaced)
  plan_each(edit db, waiting, bags, :asked_or_offered, now)
  plan_each(edit db, waiting, bags, :anyone, now)
}

type Among = asked_or_offered | anyone

// The heaviest go first. The sort is stable, so of two alike it's the older.
fn plan_each(
  edit db: State,
  waiting: Map<Text, Parcel>,
  bags: Map<Text, Bag>,
  among: Among,
  now: Moment,
) {
  for id in waiting.keys().sorted_by(it => -(waiting.get(it) else never).goods.weight.units) {
    if plan.carrier_of(db, id, now) is not none { continue }
    saved = waiting.get(id) else never
    if tightest_fit(db, id, saved, bags, among, now) is some(carrier_id) {
      plan.assign(edit db, id, saved, carrier_id)
    }
  }
}

// Whoever could take the parcel and has the least room left. A tie goes to the first of the bags.
fn tightest_fit(
  db: State,
  id: Str,
  saved: Parcel,
  bags: Map<Text, Bag>,
  among: Among,
  now: Moment,
) -> Text? {
  var best: Text? = none, least: Kilos = 0
  for owner_id, bag in bags {
    if among is :asked_or_offered
        and db.standings.get((id, owner_id)) is not some(:asked | :offered) {
      continue
    }

    if plan.objection(db, id, saved, owner_id, bag, now) is not none { continue }
    left = plan.room_left(db, id, saved, owner_id, bag)
    if best is none or left < least { (best, least) = (owner_id, left) }
  }

  best
}

// Gives one parcel a planned carrier, or a different one.
export mutation choose(
  user: User,
  now: Now,
  edit db: State,
  seen: Seen<Version>,
  companion_id: Text,
) {
  (me, id) = (access.planner(user), seen.value.id)
  saved = parcels.decided_on(db, me, seen, :plan, now)
  bag = access.bag_of(db, me, companion_id) else fail refusal(db, companion_id, :no_match(:no_trip))
  if plan.objection(db, id, saved, companion_id, bag, now) is some(objection) {
    fail refusal(db, companion_id, objection)
  }

  plan.assign(edit db, id, saved, companion_id)
}

fn refusal(db: State, companion_id: Str, objection: Objection) -> CallError {
  error = match objection {
    _ if db.disabled.has(companion_id) => calls.invalid(`{name} is no longer in the group.`)
    :is_sender => calls.invalid(`{name} can't carry their own parcel.`)
    :no_match(:no_trip) => calls.invalid(`{name} hasn't entered a trip.`)
    :no_match(:has_left) => calls.invalid(`{name} has already set off.`)
    :no_match(:not_offering) => calls.invalid(`{name} isn't offering their spare kilos.`)
    :no_match(:not_collected) => {
      calls.invalid(`{name} doesn't collect their bag at this parcel's airport.`)
    }
    :said_no => calls.invalid(`{name} has said no to this parcel.`)
    :no_room(left) | :no_match(:too_heavy(left)) => {
      calls.invalid(
        `{name} has {left} kg left as far as there, after accepted and planned parcels.`
      ).with_value("left", "{left}")
    }
  }

  error.with_value("name", account.name_of(db, companion_id))
}

export mutation take_out(user: User, edit db: State, id: Text) {
  _ = access.planner(user)
  plan.take_out(edit db, id)
}

export mutation clear(user: User, edit db: State) {
  _ = access.planner(user)
  _ = db.plans.remove_range(:all)
}
