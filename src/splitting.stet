// Splitting a parcel in two.
import calls { Seen }
import server/backend { Now, Tx, User }
import ../share/division { Portion }
import ../share/goods { Goods }
import ./access
import ./parcel { Parcel, Title }
import ./parcels { max_unplaced }
import ./rules
import ./state { State }

// What a sender enters for the new parcel.
pub data Split { title: Title, portion: Portion }

// Returns the new parcel's id. `seen` has the goods as they were when the form was opened.
export mutation split(
  user: User,
  now: Now,
  edit db: State,
  edit tx: Tx,
  id: Text,
  seen: Seen<Goods>,
  entered: Split,
) -> Text {
  spec was = (old db).parcels.row(id)
  claim if succeeds { was is some(it) and access.is_sender(user, it) }

  // Goods that could be posted are refused for these reasons alone.
  claim if was is some(it)
      and it.goods.destination.takes_parcels()
      and rules.has_distinct_items(it.goods) {
    succeeds
      == (may_split(old db, user, id, it, now)
        and it.goods == seen.value
        and division.can_spare(it.goods, entered.portion))
  }

  claim if succeeds {
    was is some(whole)
      and db.parcels.row(id) is some(kept)
      and db.parcels.row(result) is some(moved)
      and division.adds_up(whole.goods, kept.goods, moved.goods)
      and division.is_portion(whole.goods, entered.portion, moved.goods)
      and (kept.title == whole.title and moved.title == entered.title)
      and moved.sender_id == whole.sender_id
  }

  // It adds one parcel, and changes no other.
  claim if succeeds {
    (old db).parcels.row(result) is none and every other: Text {
      other == id or other == result or db.parcels.row(other) == (old db).parcels.row(other)
    }
  }

  claim if succeeds {
    identical(db.pickups.row(id), (old db).pickups.row(id))
      and identical(db.pickups.row(result), (old db).pickups.row(id))
  }

  // Nobody is asked to carry the new parcel.
  claim every key: (Text, Text) {
    key.0 == id or db.standings.row(key) == (old db).standings.row(key)
  }

  me = access.viewer(user)
  var saved = access.parcel_to(db, me, id, :repack, now)
  seen.check_unchanged(
    saved.goods,
    message: "This parcel has changed since you opened the form. Cancel, and open it again.",
  )

  parcels.check_goods(saved.goods)
  parts = division.divide(saved.goods, entered.portion)

  // Both parts will be unplaced, even if the parcel has a carrier now.
  others = access.own_parcels(db, me).count((other, it) => other != id and it.status is :unplaced)
  if others + 2 > max_unplaced {
    fail calls.invalid(`You'd have over {count} parcels waiting. Place or withdraw some first.`)
      .with_value("count", "{max_unplaced}")
  }

  prove parts.kept.weight < saved.goods.weight
  parcels.reopen(edit db, me, id, edit saved)
  db.parcels.put(id, Parcel { ..saved, goods: parts.kept })

  new_id = tx.new_id()
  db.parcels.insert(new_id, Parcel { sender_id: me.id, title: entered.title, goods: parts.moved })
  db.pickups.put(new_id, access.own_pickup_row(db, me, id))
  new_id
}

// It's the user's, it hasn't set off, and its two parts would leave them at most 20 unplaced.
spec fn may_split(db: State, user: User, id: Str, parcel: Parcel, now: Moment) -> Bool {
  own = db.parcels.all_with_key(it => it.sender, user.id).to_map()
  is_at_hand = match parcel.status {
    :unplaced => not db.disabled.has(user.id)
    :accepted(carrier_id) => carrier_id != user.id
      and if db.bags.row(carrier_id) is some(bag) { now < bag.trip.departure() }
    :handed_over(_) => false
  }

  access.is_sender(user, parcel)
    and is_at_hand
    and own.count((other, it) => other != id and it.status is :unplaced) <= 18
}
