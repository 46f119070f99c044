// Tells a sender or a carrier when someone else cancels their acceptance. The parcel may still be
// in a bag that no longer counts it, so an alert stays until it's dismissed.
import server/backend { User }
import ./access
import ./access { Viewer }
import ./account
import ./parcel { Cancellation, Packed, Parcel, Reason }
import ./roles { Role }
import ./state { State }

pub data Alert {
  key parcel_id: Text,
  revision: Int,
  title: Text,
  by: Text,
  reason: Reason,
  packed: Packed?,
}

// Tells the parcel's sender and its carrier, apart from whoever is canceling.
pub fn report_cancellation(edit db: State, me: Viewer, id: Str, saved: Parcel, to_carrier: Reason) {
  :accepted(carrier_id) = saved.status else return
  row = Cancellation {
    revision: saved.revision,
    title: saved.title,
    by_id: me.id,
    reason: to_carrier,
    packed: Packed { goods: saved.goods, sender: account.name_of(db, saved.sender_id) },
  }

  if me.id != carrier_id { db.cancellations.put((carrier_id, id), row) }
  if me.id != saved.sender_id {
    db.cancellations.put((saved.sender_id, id), Cancellation { ..row, reason: :given_back })
  }
}

export query mine(user: User, db: State) -> List<Alert> {
  claim succeeds == (user.role >= Role.pilgrim.rank())
  claim every id: Text {
    if succeeds and db.cancellations.row((user.id, id)) is some(saved) {
      any it in result {
        it.parcel_id == id
          and it.title == saved.title
          and it.reason == saved.reason
          and it.packed == saved.packed
      }
    }
  }

  access.own_cancellations(db, access.viewer(user)).map((key, row) => Alert {
    parcel_id: key.1,
    revision: row.revision,
    title: row.title,
    by: account.name_of(db, row.by_id),
    reason: row.reason,
    packed: row.packed,
  })
}

// The revision keeps a late call from dismissing a newer alert about the same parcel.
export mutation dismiss(user: User, edit db: State, parcel_id: Text, revision: Int) {
  key = (access.viewer(user).id, parcel_id)
  if db.cancellations.get(key)?.revision == revision { db.cancellations.remove(key) }
}
