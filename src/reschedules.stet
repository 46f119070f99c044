// Alerts that tell a sender when their parcel's carrier changes the departure, or the flight that
// brings the parcel to its destination. Only an alert's number is saved, so its dates are always
// the latest. cancellations.stet has the other kind of alert.
import time
import server/backend { User }
import ../share/airports { Airport }
import ../share/trip { Trip }
import ./access
import ./account
import ./bag { Bag }
import ./roles { Role }
import ./rules
import ./state { State }

// As much of a trip as matters to whoever meets one parcel.
pub data Schedule {
  leaves_on: time.Date,
  leaves_at: time.TimeOfDay,
  flight: Text,
  lands_on: time.Date,
}

fn schedule_to(route: Trip, destination: Airport) -> Schedule {
  flight = route.flight_to(destination) else panic("a parcel is never stranded")
  Schedule {
    leaves_on: route.leaves_on,
    leaves_at: route.leaves_at,
    flight: flight.number,
    lands_on: flight.lands_on,
  }
}

// Raises an alert for each parcel in this bag that the new trip reschedules.
pub fn report(edit db: State, was: Bag, entered: Trip) {
  for id, parcel in was.cargo {
    invariant db.last_reschedule >= (old db).last_reschedule
    invariant every other: Text {
      if was.cargo.get(other) is some(it)
          and not _rest.has(other)
          and not rules.keeps_schedule(was.trip, entered, it.destination) {
        rules.is_newly_raised(old db, db, other)
      } else {
        db.reschedules.row(other) == (old db).reschedules.row(other)
      }
    }

    if schedule_to(was.trip, parcel.destination) != schedule_to(entered, parcel.destination) {
      db.last_reschedule += 1
      db.reschedules.put(id, db.last_reschedule)
    }
  }
}

pub data RescheduleAlert {
  key parcel_id: Text,
  number: Int,
  title: Text,
  carrier: Text,
  schedule: Schedule,
}

export query mine(user: User, db: State) -> List<RescheduleAlert> {
  claim succeeds == (user.role >= Role.pilgrim.rank())
  claim if succeeds {
    (every it in result { is_current(it, db) }) and every id: Text {
      result.any(it => it.parcel_id == id) == is_alerted(db, user, id)
    }
  }

  me = access.viewer(user)
  own = access.own_parcels(db, me)
  var found = List<RescheduleAlert>()
  for id, saved in own {
    invariant every it in found { is_current(it, db) }
    invariant every other: Text {
      found.any(it => it.parcel_id == other)
        == (is_alerted(db, user, other) and not _rest.has(other))
    }

    number = access.own_reschedule(db, me, id) else continue
    (some(carrier_id), some(route)) = (saved.carrier_id(), access.carriers_trip(db, me, saved))
      else panic("an alert ends with its acceptance")
    found.push(RescheduleAlert {
      parcel_id: id,
      number,
      title: saved.title,
      carrier: account.name_of(db, carrier_id),
      schedule: schedule_to(route, saved.goods.destination),
    })
  }

  found
}

spec fn is_alerted(db: State, user: User, parcel_id: Str) -> Bool {
  db.reschedules.row(parcel_id) is not none and db.parcels.row(parcel_id)?.sender_id == user.id
}

// The alert gives its parcel's title, and its carrier's departure and flight, as they're now saved.
spec fn is_current(shown: RescheduleAlert, db: State) -> Bool {
  parcel = db.parcels.row(shown.parcel_id) else return false
  :accepted(carrier_id) = parcel.status else return false
  route = db.bags.row(carrier_id)?.trip else return false
  flight = route.flight_to(parcel.goods.destination) else return false
  db.reschedules.row(shown.parcel_id) == shown.number
    and shown.title == parcel.title
    and (shown.schedule.leaves_on, shown.schedule.leaves_at) == (route.leaves_on, route.leaves_at)
    and (shown.schedule.flight == flight.number and shown.schedule.lands_on == flight.lands_on)
}

// The number keeps a late call from dismissing a newer alert about the same parcel.
export mutation dismiss(user: User, edit db: State, parcel_id: Text, number: Int) {
  claim every id: Text {
    spec was = (old db).reschedules.row(id)
    spec is_own = (old db).parcels.row(id) is some(parcel) and access.is_sender(user, parcel)
    db.reschedules.row(id) == if id == parcel_id and is_own and was == number { none } else { was }
  }

  if access.own_reschedule(db, access.viewer(user), parcel_id) == number {
    db.reschedules.remove(parcel_id)
  }
}
