// What a leader does to the plan.
import calls { CallError, Seen }
import server/backend { Now, User }
import ./access
import ./account
import ./parcels { Version }
import ./plan { Objection }
import ./state { State }

// Gives one parcel a planned carrier, or a different one.
export mutation choose(
  user: User,
  now: Now,
  edit db: State,
  seen: Seen<Version>,
  companion_id: Text,
) {
  (me, id) = (access.planner(user), seen.value.id)
  saved = parcels.decided_on(db, me, seen, :plan, now)
  bag = access.bag_of(db, me, companion_id) else fail refusal(db, companion_id, :no_match(:no_trip))
  if plan.objection(db, id, saved, companion_id, bag, now) is some(objection) {
    fail refusal(db, companion_id, objection)
  }

  plan.assign(edit db, id, saved, companion_id)
}

fn refusal(db: State, companion_id: Str, objection: Objection) -> CallError {
  error = match objection {
    _ if db.disabled.has(companion_id) => calls.invalid(`{name} is no longer in the group.`)
    :is_sender => calls.invalid(`{name} can't carry their own parcel.`)
    :no_match(:no_trip) => calls.invalid(`{name} hasn't entered a trip.`)
    :no_match(:has_left) => calls.invalid(`{name} has already set off.`)
    :no_match(:not_offering) => calls.invalid(`{name} isn't offering their spare kilos.`)
    :no_match(:not_collected) => {
      calls.invalid(`{name} doesn't collect their bag at this parcel's airport.`)
    }
    :said_no => calls.invalid(`{name} has said no to this parcel.`)
    :no_room(left) | :no_match(:too_heavy(left)) => {
      calls.invalid(
        `{name} has {left} kg left as far as there, after accepted and planned parcels.`
      ).with_value("left", "{left}")
    }
  }

  error.with_value("name", account.name_of(db, companion_id))
}

export mutation take_out(user: User, edit db: State, id: Text) {
  _ = access.planner(user)
  plan.take_out(edit db, id)
}

export mutation clear(user: User, edit db: State) {
  _ = access.planner(user)
  _ = db.plans.remove_range(:all)
}
