import calls { Edit }
import time
import server/access_test { Customer }
import server/request_search
import server/scenarios { anonymous, wait }
import server/two_worlds
import ../share/trip { Trip }
import ./main { play, with_server }
import ./parcel { Pickup }
import ./parcels { Details }
import ./people
import ./planning
import ./reschedules
import ./samples { to_makassar }
import ./scene_helpers {
  Group, Member, group_with_one_accepted, invited, joined, signed_in, traveler,
}

// This fails if a user can see or change what's another's, or use what's only for leaders. It finds
// each export by itself. What the group is meant to share is listed here.
test "each route keeps users apart" with scenarios {
  set_time_limit(5m)
  access_test.run(play, set_up_users, [
    :shared("/_calls/account/join"),
    :shared("/_calls/reset/*"),
    :shared("/_calls/parcels/one"),
    :shared("/_calls/board/*"),
    :shared("/_calls/suggested_routes/list"),
    :shared("/_calls/asking/myself"),
    :shared("/_calls/asking/offer"),
    :shared("/_calls/asking/decline"),
    :shared("/_calls/asking/candidates"),
    :shared_input("/_calls/asking/*", "companion_id"),
  ])
}

// The test above lets a `:shared` route send anything. This one plays a scene twice, changing only
// a secret, and fails if any route then sends an outsider something different.
test "only leaders can tell what a member's email address is" with scenarios {
  set_time_limit(5m)
  two_worlds.run(play, worlds => {
    (admin, bo) = (signed_in("admin"), invited("bo"))
    _ = worlds.secretly_either(
      owner: admin.client,
      outsiders: [bo.client, anonymous()],
      () => admin.post_call(Server.people.invite("Ann", "ann@example.com", :pilgrim)),
      () => admin.post_call(Server.people.invite("Ann", "amy@example.com", :pilgrim)),
    )
  })
}

test "nobody else can tell who meets a parcel, even a leader or its last carrier" with scenarios {
  set_time_limit(5m)
  two_worlds.run(play, worlds => {
    Group { hasan, siti, budi, .. } = group_with_one_accepted()
    id = siti.parcel("Dates")
    siti.cancel(id)
    was = siti.send(Server.parcels.details(id))
    (one, other) = (Pickup { name: "Umar", phone: "0811" }, Pickup { name: "Yusuf", phone: "0822" })
    _ = worlds.secretly_either(
      owner: siti.client,
      outsiders: [budi.client, hasan.client],
      () => siti.post_call(Server.parcels.update(id, Edit.of(was, Details { ..was, pickup: one }))),
      () => siti.post_call(Server.parcels.update(id, Edit.of(was, Details {
        ..was,
        pickup: other,
      }))),
    )
  })
}

test "no other companion or sender can tell who a parcel's planned carrier is" with scenarios {
  set_time_limit(5m)
  two_worlds.run(play, worlds => {
    (hasan, siti, nur) = (invited("Hasan", :leader), invited("Siti"), invited("Nur"))
    [budi, dewi, agus] =
      ["Budi", "Dewi", "Agus"].map(it => traveler(it, to_makassar(10))) else never
    seen = siti.seen(siti.post_gifts("Dates", 3, :upg))
    _ = nur.post_gifts("Mats", 2, :upg)
    _ = worlds.secretly_either(
      owner: siti.client,
      outsiders: [agus.client, nur.client],
      () => hasan.post_call(Server.planning.choose(seen, budi.id)),
      () => hasan.post_call(Server.planning.choose(seen, dewi.id)),
    )
  })
}

// A seed takes half a minute, so this keeps to one. It doesn't use `play`, since after a jump to
// June the search's requests are all refused as signed out, and it tests nothing.
test "no request breaks a rule, or panics" with scenarios {
  set_time_limit(5m)
  request_search.run(with_server, 1, set_up_users)
}

// List what a lower role may use after `except`, so that a route that's added later is refused too.
const only_for_admins = """
  /_calls/people/* except /_calls/people/list /_calls/people/invite /_calls/people/withdraw
  /_calls/people/set_disabled /_calls/people/let_in
  """

const only_for_the_group = """
  /_calls/* except /_calls/account/* /_calls/reset/* /_calls/session /_calls/sign_out
  """

// It lands on the next day.
fn leaving_in(days: Int, take entered: Trip) -> Trip {
  entered.leaves_on = time.date(Clock.now()).plus_days(days) else never
  for edit flight in entered.flights { flight.lands_on = entered.leaves_on.plus_days(1) else never }

  entered
}

// This is called for each of two users, on one server. If the test can't make an export work, it
// prints a line to add here, and a release waits for that.
fn set_up_users(name: Str) -> Customer {
  (user, signed_out, admin) = (invited(name), joined("old-{name}"), signed_in("admin"))
  expect signed_out.client.post("/_calls/sign_out", "").status() == 204
  (clerk, leaver) = (invited("clerk-{name}", :leader), invited("left-{name}", :leader))
  newcomer = joined("new-{name}")
  var own_trip = leaving_in(3, to_makassar(10))
  own_trip.flights[0].number = name
  user.set_trip(own_trip)
  carrier = traveler("carrier-{name}", leaving_in(3, to_makassar(5)))
  asked = pass_parcels(name, user, carrier)
  plan_parcel(clerk, asked, carrier)
  split_parcel(name, user, carrier)
  courier = deliver_parcel(name, user)
  Customer {
    people: [user.client, carrier.client, courier.client],
    staff: [admin.client, clerk.client],  // They may see every user's data.
    staff_only: [
      "/_calls/people/*", "/_calls/overview/*", "/_calls/planning/*", "/_calls/travelers/*",
    ],
    refused: [
      (signed_out.client, "/_calls/account/my_name"),
      (clerk.client, only_for_admins),
      (newcomer.client, only_for_the_group),
    ],
    leavers: [(leaver.client, admin.client.new_call(Server.people.set_disabled(leaver.id, true)))],
  }
}

// Uses each route that needs two people. It leaves a parcel accepted, with an alert about new
// dates, and another asked for, whose id it returns.
fn pass_parcels(name: Str, sender: Member, carrier: Member) -> Text {
  [returned, kept, asked] =
    ["dates", "mats", "caps"].map(it => sender.post_gifts("{name}'s {it}", 1, :upg)) else never
  carrier.offer(asked)
  sender.ask(asked, carrier)
  sender.place(kept, carrier)
  sender.place(returned, carrier)
  carrier.cancel(returned)
  sender.withdraw(returned)
  carrier.set_trip(leaving_in(2, to_makassar(5)))
  sender.send(Server.reschedules.dismiss(kept, sender.send(Server.reschedules.mine())[0].number))
  carrier.set_trip(leaving_in(3, to_makassar(5)))
  asked
}

// Uses each route that changes the plan, and leaves this parcel in it.
fn plan_parcel(leader: Member, id: Str, carrier: Member) {
  leader.send(Server.planning.clear())
  leader.fill_plan()
  leader.send(Server.planning.take_out(id))
  leader.send(Server.planning.choose(leader.seen(id), carrier.id))
}

// Both parts are placed, or the next user's leader would plan them, and so show them, to that user.
fn split_parcel(name: Str, sender: Member, carrier: Member) {
  kept = sender.post_gifts("{name}'s shawls", 2, :upg)
  moved = sender.send(sender.splitting_off(kept, "{name}'s scarves", 1, [1, 0]))
  for id in [kept, moved] { sender.place(id, carrier) }
}

// Returns its carrier.
fn deliver_parcel(name: Str, sender: Member) -> Member {
  courier = invited("courier-{name}")
  soon_in_saudi = time.time_of_day(Clock.now() + 3h + 5s)
  var today = Trip { ..leaving_in(0, to_makassar(5)), leaves_at: soon_in_saudi }
  for edit flight in today.flights { flight.lands_on = today.leaves_on }

  courier.set_trip(today)
  id = sender.post_gifts("{name}'s beads", 1, :upg)
  sender.place(id, courier)
  wait(5s)
  courier.hand_over(id)
  courier
}
