// Posting, editing and withdrawing parcels, and how they're shown.
import calls { Edit, Seen }
import fields
import server/backend { Now, Tx, User }
import server/private_rows { Private }
import ../share/goods { Goods }
import ../share/standing { Standing }
import ./access
import ./access { Action, Part, Viewer }
import ./account
import ./bag { Stop }
import ./cancellations
import ./companions { Companion, companion }
import ./matching
import ./parcel { Hidden, Parcel, Pickup, Stage, Title }
import ./rules
import ./saved_plan
import ./state { State }

// This keeps one person from flooding the board.
pub const max_unplaced = 20

// What a sender enters.
pub data Details { title: Title, goods: Goods, pickup: Pickup }

// A parcel as someone saw it when they decided on it.
pub data Version { id: Text, revision: Int }

// What the whole group may see of a parcel.
pub data Posting {
  key id: Text,
  revision: Int,
  title: Text,
  goods: Goods,
  going_to: Text,  // The destination in words, for a table to search.
  stage: Stage,
  sender: Text,
  carrier: Text?,
  is_carrier_disabled: Bool,
  has_offer: Bool,
}

pub Posting is fields.Fields

// `actions` are those that the viewer may take.
pub data ParcelPage {
  posting: Posting,
  part: Part,
  actions: List<Action>,
  pickup: Pickup?,
  sender: Companion,
  carrier: Companion?,
  arrival: Stop?,
}

pub fn posting(db: State, me: Viewer, id: Str, saved: Parcel, now: Moment) -> Posting {
  Posting {
    id,
    revision: saved.revision,
    title: saved.title,
    goods: saved.goods,
    going_to: saved.goods.destination.label(),
    stage: db.stage_of(saved, now),
    sender: account.name_of(db, saved.sender_id),
    carrier: saved.carrier_id().map(carrier_id => account.name_of(db, carrier_id)),
    is_carrier_disabled: saved.status is :accepted(holder_id) and db.disabled.has(holder_id),
    has_offer: saved.status is :unplaced and has_offer(db, me, id, saved, now),
  }
}

// An offer only counts while whoever made it can still take the parcel.
fn has_offer(db: State, me: Viewer, id: Str, saved: Parcel, now: Moment) -> Bool {
  db.standings.all().under(id).to_map().any(((_, companion_id), standing) => {
    standing.stance() is :offered
      and matching.obstacle(access.bag_of(db, me, companion_id), saved.cargo(), now) is none
  })
}

// Returns the parcel if the viewer may take this action, and it's still as they saw it.
pub fn decided_on(
  db: State,
  me: Viewer,
  seen: Seen<Version>,
  action: Action,
  now: Moment,
) -> Parcel {
  id = seen.value.id
  saved = access.parcel_to(db, me, id, action, now)
  seen.check_unchanged(Version { id, revision: saved.revision })
  saved
}

// The newest come first.
export query mine(user: User, now: Now, db: State) -> List<Posting> {
  me = access.viewer(user)
  own = access.own_parcels(db, me)
  own.map((id, saved) => posting(db, me, id, saved, now)).reversed()
}

export query one(user: User, now: Now, db: State, id: Text) -> ParcelPage {
  me = access.viewer(user)
  saved = access.parcel(db, me, id)
  ParcelPage {
    posting: posting(db, me, id, saved, now),
    part: access.part_in(saved, me),
    actions: access.allowed_actions(db, me, saved, now),
    pickup: access.pickup(db, me, id),
    sender: companion(db, me, saved.sender_id),
    carrier: saved.carrier_id().map(carrier_id => companion(db, me, carrier_id)),
    arrival: arrival_of(db, me, saved),
  }
}

fn arrival_of(db: State, me: Viewer, saved: Parcel) -> Stop? {
  :accepted(carrier_id) = saved.status else return none
  access.bag_of(db, me, carrier_id)?.stop_at(saved.goods.destination)
}

export query details(user: User, now: Now, db: State, id: Text) -> Details {
  me = access.viewer(user)
  details_of(db, me, id, access.parcel_to(db, me, id, :update, now))
}

fn details_of(db: State, me: Viewer, id: Str, saved: Parcel) -> Details {
  Details {
    title: saved.title,
    goods: saved.goods,
    pickup: access.pickup(db, me, id) else Pickup {},
  }
}

export mutation post(user: User, edit db: State, edit tx: Tx, entered: Details) -> Text {
  claim if succeeds { db.parcels.row(result)?.goods == entered.goods }

  me = access.viewer(user)
  check_goods(entered.goods)
  if access.own_parcels(db, me).count((_, saved) => saved.status is :unplaced) >= max_unplaced {
    fail calls.invalid("You have too many parcels waiting. Place or withdraw one first.")
  }

  id = tx.new_id()
  db.parcels.insert(id, Parcel { sender_id: me.id, title: entered.title, goods: entered.goods })
  db.pickups.put(id, Private(me.id, Hidden { pickup: entered.pickup }))
  id
}

export mutation update(
  user: User,
  now: Now,
  edit db: State,
  id: Text,
  change: Edit<Details>,
) -> Details {
  // The rules can't see a request, so they'd pass an edit whose new goods were dropped.
  claim if succeeds { db.parcels.row(id)?.goods == result.goods }
  claim if succeeds and (old db).parcels.row(id) is some(was) and was.goods == result.goods {
    db.parcels.row(id)?.status == was.status and identical(db.standings, (old db).standings)
  }

  me = access.viewer(user)
  var saved = access.parcel_to(db, me, id, :update, now)
  entered = change.over(details_of(db, me, id, saved))
  check_goods(entered.goods)

  if entered.goods != saved.goods {
    _ = access.parcel_to(db, me, id, :repack, now)
    reopen(edit db, me, id, edit saved)
  }

  db.parcels.put(id, Parcel { ..saved, title: entered.title, goods: entered.goods })
  db.pickups.put(id, Private(me.id, Hidden { pickup: entered.pickup }))
  entered
}

// Ends all that rested on a parcel's goods, which are about to change. The caller saves the parcel.
pub fn reopen(edit db: State, me: Viewer, id: Str, edit saved: Parcel) {
  claim db.plans.find(it => it.parcel, id) is none
  claim every key: (Text, Text) {
    spec was = (old db).standings.row(key)
    db.standings.row(key)
      == if key.0 == id and was is some(it) { some(Standing { ..it, answer: none }) } else { was }
  }

  claim every person_id: Text {
    db.bags.row(person_id)?.trip == (old db).bags.row(person_id)?.trip
  }

  cancellations.report(edit db, me, id, saved, :repacked)
  db.take_out_of_bag(id, saved)
  clear_answers(edit db, id)
  saved_plan.take_out(edit db, id)
  saved.move_to(:unplaced)
}

// Removes every offer and every no for this parcel. Requests stay.
fn clear_answers(edit db: State, id: Str) {
  standings = db.standings.all().under(id).to_map()
  for key, _ in standings {
    invariant every other: (Text, Text) {
      spec was = (old db).standings.row(other)
      spec is_cleared = other.0 == id and not _rest.has(other)
      db.standings.row(other)
        == if is_cleared and was is some(it) { some(Standing { ..it, answer: none }) } else { was }
    }

    db.record(id, key.1, :repack)
  }
}

export mutation withdraw(user: User, now: Now, edit db: State, seen: Seen<Version>) {
  claim succeeds
    == ((old db).parcels.row(seen.value.id) is some(was)
      and was.revision == seen.value.revision
      and access.is_sender(user, was)
      and matching.is_waiting(old db, was))
  claim if succeeds { db.parcels.row(seen.value.id) is none }

  id = seen.value.id
  _ = decided_on(db, access.viewer(user), seen, :withdraw, now)
  saved_plan.take_out(edit db, id)
  db.parcels.remove(id)
  db.pickups.remove(id)
  _ = db.standings.remove_range(:under(id))
}

pub fn check_goods(goods: Goods) {
  claim succeeds
    == (goods.destination.region is not :saudi_arabia and rules.has_distinct_items(goods))

  if not goods.destination.takes_parcels() {
    fail calls.invalid("Choose an airport outside Saudi Arabia.", field: "goods.destination")
  }

  // A carrier ticks items by id, so a second item with the same id could go uninspected.
  if Set.of(goods.contents.map(item => item.id)).size != goods.contents.size {
    fail calls.invalid("List each item on a line of its own.")
  }
}
