// Splitting a parcel in two.
import calls { Seen }
import server/backend { Now, Tx, User }
import ../share/division { Portion }
import ../share/goods { Goods }
import ./access
import ./parcel { Parcel, Title }
import ./parcels { max_unplaced }
import ./state { State }

// What a sender enters for the new parcel.
pub data Split { title: Title, portion: Portion }

// Returns the new parcel's id. `seen` has the goods as they were when the form was opened.
export mutation split(
  user: User,
  now: Now,
  edit db: State,
  edit tx: Tx,
  id: Text,
  seen: Seen<Goods>,
  entered: Split,
) -> Text {
  me = access.viewer(user)
  var saved = access.parcel_to(db, me, id, :repack, now)
  seen.check_unchanged(
    saved.goods,
    message: "This parcel has changed since you opened the form. Cancel, and open it again.",
  )

  parts = division.divide(saved.goods, entered.portion)
  parcels.check_goods(parts.kept)
  parcels.check_goods(parts.moved)

  // Both parts will be unplaced, even if the parcel has a carrier now.
  others = access.own_parcels(db, me).count((other, it) => other != id and it.status is :unplaced)
  if others + 2 > max_unplaced {
    fail calls.invalid(`You'd have over {count} parcels waiting. Place or withdraw some first.`)
      .with_value("count", "{max_unplaced}")
  }

  new_id = tx.new_id()
  db.parcels.insert(new_id, Parcel { sender_id: me.id, title: entered.title, goods: parts.moved })
  db.pickups.put(new_id, access.own_pickup_row(db, me, id))
  parcels.reopen(edit db, me, id, edit saved)
  db.parcels.put(id, Parcel { ..saved, goods: parts.kept })
  new_id
}
