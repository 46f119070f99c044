// Proves that who meets a parcel makes no difference to what an outsider is told, even in a
// refusal. Nothing calls this code. main.stet lists the exports that can read a pickup, and each
// has a proof here.
import calls { Edit }
import server/backend { Now, User }
import server/private_rows { Private }
import ./carrying
import ./parcel { Hidden }
import ./parcels { Details }
import ./state { State }

// Someone else to meet one parcel.
pub data Swap { parcel_id: Text, row: Private<Hidden> }

// Makes the swap, unless the user is that parcel's sender or its current carrier.
fn swapped(db: State, user: User, swap: Swap) -> State {
  saved = db.parcels.get(swap.parcel_id)
  var other = copy db
  if saved?.sender_id != user.id and saved?.status != some(:accepted(user.id)) {
    other.pickups.put(swap.parcel_id, swap.row)
  }

  other
}

type Outcome<T, E> = replied(T) | refused(E)

fn outcome<T, E>(call: fn() -> T fails E) -> Outcome<T, E> {
  :replied(call() catch refusal { return :refused(refusal) })
}

pub fn parcel_page_keeps_secret(
  db: State,
  user: User,
  now: Now,
  swap: Swap,
  id: Text,
) -> ProofOnly<Bool> fails nothing {
  claim result

  other = swapped(db, user, swap)
  before = outcome(() => parcels.one(user, now, db, id))
  after = outcome(() => parcels.one(user, now, other, id))
  proof_only(identical(before, after))
}

pub fn edit_form_keeps_secret(
  db: State,
  user: User,
  now: Now,
  swap: Swap,
  id: Text,
) -> ProofOnly<Bool> fails nothing {
  claim result

  other = swapped(db, user, swap)
  before = outcome(() => parcels.details(user, now, db, id))
  after = outcome(() => parcels.details(user, now, other, id))
  proof_only(identical(before, after))
}

pub fn update_keeps_secret(
  edit db: State,
  user: User,
  now: Now,
  swap: Swap,
  id: Text,
  change: Edit<Details>,
) -> ProofOnly<Bool> fails nothing {
  claim result

  var other = swapped(db, user, swap)
  before = outcome(() => parcels.update(user, now, edit db, id, change))

  // allow(lost-edit): Only the replies are compared.
  after = outcome(() => parcels.update(user, now, edit other, id, change))
  proof_only(identical(before, after))
}

pub fn carried_list_keeps_secret(db: State, user: User, now: Now, swap: Swap) -> ProofOnly<Bool>
    fails nothing {
  claim result

  other = swapped(db, user, swap)
  before = outcome(() => carrying.mine(user, now, db))
  after = outcome(() => carrying.mine(user, now, other))
  proof_only(identical(before, after))
}
