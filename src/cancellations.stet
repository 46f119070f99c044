// Alerts that tell a sender or a carrier when someone else cancels their acceptance. The parcel may
// still be in a bag that no longer counts it, so one stays until it's dismissed. reschedules.stet
// has the other kind of alert.
import server/backend { User }
import server/store
import ../share/goods { Goods }
import ./access
import ./access { Viewer }
import ./account
import ./parcel { Parcel }
import ./roles { Role }
import ./state { State }

// Why an acceptance ended. The first two are told to its carrier, and the last to its sender.
pub type Reason = repacked | taken_back | given_back

// What a carrier had in their bag, and the name of its sender.
pub data AsAccepted { goods: Goods, sender: Text }

// An alert as it's saved. It keeps its own copy of what it says about the parcel, which may be
// changed or withdrawn. `as_accepted` is none in an alert that an earlier release saved.
pub data Cancellation {
  revision: Int,
  title: Text,
  by_id: Text,
  reason: Reason,
  as_accepted: AsAccepted? = none,
}

pub Cancellation is store.Row { as_accepted as "packed" }

pub data CancellationAlert {
  key parcel_id: Text,
  revision: Int,
  title: Text,
  by: Text,
  reason: Reason,
  as_accepted: AsAccepted?,
}

// Tells the parcel's sender and its carrier, apart from whoever is canceling.
pub fn report(edit db: State, me: Viewer, id: Str, saved: Parcel, to_carrier: Reason) {
  :accepted(carrier_id) = saved.status else return
  row = Cancellation {
    revision: saved.revision,
    title: saved.title,
    by_id: me.id,
    reason: to_carrier,
    as_accepted: AsAccepted { goods: saved.goods, sender: account.name_of(db, saved.sender_id) },
  }

  if me.id != carrier_id { db.cancellations.put((carrier_id, id), row) }
  if me.id != saved.sender_id {
    db.cancellations.put((saved.sender_id, id), Cancellation { ..row, reason: :given_back })
  }
}

export query mine(user: User, db: State) -> List<CancellationAlert> {
  claim succeeds == (user.role >= Role.pilgrim.rank())
  claim every id: Text {
    if succeeds and db.cancellations.row((user.id, id)) is some(saved) {
      any it in result {
        it.parcel_id == id
          and it.title == saved.title
          and it.reason == saved.reason
          and it.as_accepted == saved.as_accepted
      }
    }
  }

  access.own_cancellations(db, access.viewer(user)).map((key, row) => CancellationAlert {
    parcel_id: key.1,
    revision: row.revision,
    title: row.title,
    by: account.name_of(db, row.by_id),
    reason: row.reason,
    as_accepted: row.as_accepted,
  })
}

// The revision keeps a late call from dismissing a newer alert about the same parcel.
export mutation dismiss(user: User, edit db: State, parcel_id: Text, revision: Int) {
  key = (access.viewer(user).id, parcel_id)
  if db.cancellations.get(key)?.revision == revision { db.cancellations.remove(key) }
}
