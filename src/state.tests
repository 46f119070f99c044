// These tests break each rule on purpose. The mutations never do, so nothing else would notice if
// one were weakened.
import time
import ../share/goods { Item }
import ../share/trip { Trip }
import ./cancellations { AsAccepted }
import ./parcel { Pickup, Status }
import ./samples { flight, gifts, june, saudi_time, to_makassar, trip_by }

const asked: Standing = Standing { is_asked: true }
const offered: Standing = Standing { answer: :offered }
const declined: Standing = Standing { answer: :declined }

fn departure() -> Moment { saudi_time(10, "14:00") }

// Siti has one parcel, and has asked Budi and Dewi to carry it. Agus hasn't been asked.
fn group_with(status: Status) -> State {
  var db = State {}
  for id in ["siti", "budi", "dewi", "agus"] { db.bags.put(id, Bag { trip: to_makassar(10) }) }
  for id in ["budi", "dewi"] { db.standings.put(("dates", id), asked) }
  db.names.put("siti", "Siti")
  db.pickups.put("dates", Private("siti", Hidden {}))
  force(edit db, dates(status))
  db
}

fn dates(status: Status) -> Parcel {
  Parcel { sender_id: "siti", title: "Dates", goods: gifts(2, :upg), status }
}

// Saves the parcel with no checks, and puts it in just its carrier's bag.
fn force(edit db: State, parcel: Parcel) {
  for id in db.bags.all().keys() {
    var cargo = Map<Text, bag.Cargo>()
    if parcel.status == :accepted(id) { cargo["dates"] = parcel.cargo() }
    db.bags.put(id, Bag { trip: to_makassar(10), cargo })
  }

  force_row(edit db, parcel)
}

// Saves the parcel as its next revision, and leaves the bags alone.
fn force_row(edit db: State, parcel: Parcel) {
  revision = (db.parcels.get("dates")?.revision else 0) + 1
  db.parcels.put("dates", Parcel { ..parcel, revision })
}

// Ends Budi's acceptance, with the alerts that a cancellation by `by_id` calls for.
fn cancel(edit db: State, by_id: Str, parcel: Parcel) {
  for id in ["siti", "budi"] {
    if id != by_id { db.cancellations.put((id, "dates"), alert_by(by_id)) }
  }

  force(edit db, parcel)
}

fn alert_by(by_id: Str) -> Cancellation {
  as_accepted = AsAccepted { goods: gifts(2, :upg), sender: "Siti" }
  Cancellation { revision: 1, title: "Dates", by_id, reason: :taken_back, as_accepted }
}

fn withdraw(edit db: State) {
  db.parcels.remove("dates")
  db.pickups.remove("dates")
}

// Returns the name of the rule that stops this edit, if one does.
fn broken_rule(user_id: Str, status: Status, role: Int = 0, make_edit: fn(edit State)) -> Text? {
  broken_from(group_with(status), saved_state.fake_tx(user_id, Moment.epoch(), role), make_edit)
}

fn broken_at(
  now: Moment,
  user_id: Str,
  status: Status,
  role: Int = 0,
  make_edit: fn(edit State),
) -> Text? {
  broken_from(group_with(status), saved_state.fake_tx(user_id, now, role), make_edit)
}

fn broken_from(before: State, take tx: saved_state.Tx, make_edit: fn(edit State)) -> Text? {
  var after = copy before
  make_edit(edit after)
  saved_state.run_rules(before, after, edit tx)
  "{(try tx.broken_rule).text()}"
}

// ## Accounts

test "only a leader can set someone else's name" {
  expect broken_rule("siti", :unplaced, db => db.names.put("siti", "Ani")) is none
  expect broken_rule("budi", :unplaced, db => db.names.put("siti", "Ani")) is not none
  expect broken_rule("budi", :unplaced, Role.leader.rank(), db => db.names.put("siti", "Ani"))
    is none
}

test "only a leader can take someone off the board" {
  expect broken_rule("siti", :unplaced, db => db.disabled.put("budi", Moment.epoch()))
    == "only a leader can take someone off the board"
}

test "only its owner can change a profile" {
  expect broken_rule("siti", :unplaced, db => db.profiles.put("budi", Profile {
    contact: Contact {},
  })) == "only its owner can change a profile"
}

// ## Trips and bags

test "only its pilgrim can change a trip" {
  heavier = Bag { trip: to_makassar(12) }
  expect broken_rule("budi", :unplaced, db => db.bags.put("budi", heavier)) is none
  expect broken_rule("siti", :unplaced, db => db.bags.put("budi", heavier))
    == "only its pilgrim can change a trip"
}

// The sample trip leaves on June 10, and this flight of it lands so many days later.
fn landing_after(days: Int, leg: Int) -> Trip {
  var route = to_makassar(10)
  route.flights[leg].lands_on = june(10).plus_days(days) else never
  route
}

const landing_rule = "no flight lands more than 30 days after its trip's departure"

test "no flight lands more than 30 days after its trip's departure" {
  (days, user_id) = (each(30, 31, 367), each("budi", "newcomer"))
  entered = Bag { trip: landing_after(days, each(0, 1)) }
  expect broken_rule(user_id, :unplaced, db => db.bags.put(user_id, entered))
    == if days == 30 { none } else { some(Text(landing_rule)) }
}

test "a longer trip that's already saved can take a parcel, but has to be mended if it changes" {
  var before = group_with(:unplaced)
  late = landing_after(367, 1)
  before.bags.put("budi", Bag { trip: late })
  by_budi = dates(:accepted("budi"))
  accepting = broken_from(before, saved_state.fake_tx("budi", Moment.epoch()), db => {
    db.bags.put("budi", Bag { trip: late, cargo: Map.of(["dates"], id => (id, by_budi.cargo())) })
    force_row(edit db, by_budi)
  })

  expect accepting is none
  heavier = Bag { trip: Trip { ..late, bag_weight: 11 } }
  expect broken_from(
    before,
    saved_state.fake_tx("budi", Moment.epoch()),
    db => db.bags.put("budi", heavier),
  ) == landing_rule
}

// ## Parcels

test "only its sender can post, edit or withdraw a parcel" {
  rule = "only its sender can post, edit or withdraw a parcel"
  edited = each(
    Parcel { ..dates(:unplaced), title: "Figs" },
    Parcel { ..dates(:unplaced), goods: gifts(1, :upg) },
    Parcel { ..dates(:unplaced), sender_id: "budi" },
  )
  expect broken_rule("budi", :unplaced, db => force(edit db, edited)) == rule
  expect broken_rule("budi", :unplaced, db => db.parcels.put("more", dates(:unplaced))) == rule
  expect broken_rule("budi", :unplaced, db => db.parcels.remove("dates")) == rule
  expect broken_rule("siti", :unplaced, db => withdraw(edit db)) is none
}

test "only its sender can change who meets a parcel" {
  rule = "only its sender can change who meets a parcel"
  umar = Hidden { pickup: Pickup { name: "Umar" } }
  expect broken_rule("siti", :unplaced, db => db.pickups.put("dates", Private("siti", umar)))
    is none

  row = Private(each("siti", "budi"), umar)
  expect broken_rule("budi", :unplaced, db => db.pickups.put("dates", row)) == rule
  expect broken_rule("budi", :unplaced, db => db.pickups.put("more", row)) == rule
  expect broken_rule("budi", :unplaced, db => db.pickups.remove("dates")) == rule
}

fn post_more(edit db: State, pickup_owner: Str) {
  db.parcels.put("more", dates(:unplaced))
  db.pickups.put("more", Private(pickup_owner, Hidden {}))
}

test "who meets a parcel is saved with it, and belongs to its sender" {
  rule = "who meets a parcel is saved with it, and belongs to its sender"
  given_away = Private("budi", Hidden {})
  expect broken_rule("siti", :unplaced, db => post_more(edit db, "siti")) is none
  expect broken_rule("siti", :unplaced, db => post_more(edit db, "budi")) == rule
  expect broken_rule("siti", :unplaced, db => db.pickups.put("dates", given_away)) == rule
  expect broken_rule("siti", :unplaced, db => db.parcels.put("more", dates(:unplaced))) == rule
  expect broken_rule("siti", :unplaced, db => db.pickups.remove("dates")) == rule
  expect broken_rule("siti", :unplaced, db => db.parcels.remove("dates")) == rule
}

test "changing a parcel cancels its acceptance" {
  var more = gifts(2, :upg)
  more.contents[0].quantity += 1
  goods = each(gifts(2.1, :upg), gifts(1.9, :upg), gifts(2, :cgk), more)
  by_budi = Status.accepted("budi")
  expect broken_rule("siti", by_budi, db => force(edit db, Parcel { ..dates(by_budi), goods }))
    == "changing a parcel cancels its acceptance"
  expect broken_rule("siti", by_budi, db => cancel(edit db, "siti", Parcel {
    ..dates(:unplaced),
    goods,
  })) is none
}

test "a parcel can't be posted with a carrier" {
  carried = dates(each(:accepted("siti"), :accepted("budi"), :handed_over("budi")))
  expect broken_rule("siti", :unplaced, db => db.parcels.put("more", carried))
    == "changing a parcel cancels its acceptance"
}

test "changing a parcel clears every offer and every no, and keeps its requests" {
  rule = "changing a parcel clears every offer and every no, and keeps its requests"
  var before = group_with(:unplaced)
  before.standings.put(("dates", "agus"), each(offered, declined))
  lighter = Parcel { ..dates(:unplaced), goods: gifts(1, :upg) }
  (cleared, is_right) =
    each<(List<Text>, Bool)>((["agus"], true), ([], false), (["agus", "budi"], false))
  broken = broken_from(before, saved_state.fake_tx("siti", Moment.epoch()), db => {
    force(edit db, lighter)
    for id in cleared { db.standings.remove(("dates", id)) }
  })

  expect broken == if is_right { none } else { some(Text(rule)) }
}

test "changing a parcel clears the answer of someone who has been asked too" {
  var before = group_with(:unplaced)
  before.standings.put(("dates", "budi"), Standing { ..each(offered, declined), is_asked: true })
  lighter = Parcel { ..dates(:unplaced), goods: gifts(1, :upg) }
  expect broken_from(
    before,
    saved_state.fake_tx("siti", Moment.epoch()),
    db => force(edit db, lighter),
  ) == "changing a parcel clears every offer and every no, and keeps its requests"
}

// ## Requests and answers

const answer_rule =
  "only a companion changes their answer, and their no stands until they offer or accept"

// The user changes how things stand with Agus, or else removes that row.
fn broken_by_answering(user_id: Str, was: Standing, next: Standing?) -> Text? {
  var before = group_with(:unplaced)
  before.standings.put(("dates", "agus"), was)
  broken_from(before, saved_state.fake_tx(user_id, Moment.epoch(), Role.leader.rank()), db => {
    db.standings.remove(("dates", "agus"))
    if next is some(row) { db.standings.put(("dates", "agus"), row) }
  })
}

test "only a companion changes their answer, and their no stands until they offer or accept" {
  (was, other) = each((declined, offered), (offered, declined))
  expect broken_by_answering("agus", was, other) is none
  expect broken_by_answering("siti", was, other) == answer_rule
  expect broken_by_answering("siti", was, asked) == answer_rule
  expect broken_by_answering("siti", was, Standing { ..was, is_asked: true }) is none
  expect broken_by_answering(each("siti", "hasan"), was, none) == answer_rule
  expect broken_by_answering("agus", declined, none) == answer_rule
}

// ## Carrying

test "only its sender can ask someone to carry a parcel" {
  expect broken_rule("siti", :unplaced, db => db.standings.put(("dates", "agus"), asked)) is none
  expect broken_rule("agus", :unplaced, db => db.standings.put(("dates", "agus"), asked))
    == "only its sender can ask someone to carry a parcel"
}

test "a carrier has been asked, and takes an unplaced parcel themselves" {
  rule = "a carrier has been asked, and takes an unplaced parcel themselves"
  by_budi = dates(:accepted("budi"))
  expect broken_rule("budi", :unplaced, db => force(edit db, by_budi)) is none
  expect broken_rule("siti", :unplaced, db => force(edit db, by_budi)) == rule
  expect broken_rule("budi", :accepted("dewi"), db => force(edit db, by_budi)) == rule
  expect broken_rule("agus", :unplaced, db => force(edit db, dates(:accepted("agus")))) == rule
}

test "a sender can't carry their own parcel, even if they've asked themselves" {
  var before = group_with(:unplaced)
  before.standings.put(("dates", "siti"), asked)
  by_siti = saved_state.fake_tx("siti", Moment.epoch())
  expect broken_from(before, by_siti, db => force(edit db, dates(:accepted("siti"))))
    == "a carrier has been asked, and takes an unplaced parcel themselves"
}

fn force_at(edit db: State, parcel: Parcel, revision: Int) {
  force(edit db, parcel)
  db.parcels.put("dates", Parcel { ..parcel, revision })
}

test "a parcel's revision rises when its goods or status change, and never falls" {
  rule = "a parcel's revision rises when its goods or status change, and never falls"
  by_budi = Status.accepted("budi")
  heavier = Parcel { ..dates(:unplaced), goods: gifts(3, :upg) }
  renamed = Parcel { ..dates(:unplaced), title: "Figs" }
  expect broken_rule("siti", :unplaced, db => force_at(edit db, heavier, 1)) == rule
  expect broken_rule("budi", :unplaced, db => force_at(edit db, dates(by_budi), 1)) == rule
  expect broken_rule("budi", by_budi, db => force_at(edit db, dates(:unplaced), 1)) == rule
  expect broken_rule("siti", :unplaced, db => force_at(edit db, renamed, 0)) == rule
  expect broken_rule("siti", :unplaced, db => force_at(edit db, renamed, 1)) is none
  expect broken_rule("siti", :unplaced, db => force_at(edit db, heavier, 2)) is none
}

test "each item in a parcel needs a tick of its own" {
  rule = "each item in a parcel needs a tick of its own"
  var smuggling = dates(:unplaced)
  smuggling.goods.contents.push(Item { id: 1, name: "Gold" })
  expect broken_rule("siti", :unplaced, db => force(edit db, smuggling)) == rule
  posting = broken_rule("siti", :unplaced, db => {
    post_more(edit db, "siti")
    db.parcels.put("more", smuggling)
  })

  expect posting == rule
}

test "a parcel is in its carrier's bag, and in no other" {
  rule = "a parcel is in its carrier's bag, and in no other"
  by_budi = Status.accepted("budi")
  loaded = group_with(by_budi).bags.get("budi") else never
  expect broken_rule("budi", :unplaced, db => force_row(edit db, dates(by_budi))) == rule
  left_in_bag = broken_rule("siti", by_budi, db => {
    cancel(edit db, "siti", dates(:unplaced))
    db.bags.put("budi", loaded)
  })

  expect left_in_bag == rule
  expect broken_rule("dewi", by_budi, db => db.bags.put("dewi", loaded)) == rule
  expect broken_rule("budi", by_budi, db => db.bags.remove("budi")) == rule

  // The rule on withdrawing would stop this first.
  var withdrawn = group_with(by_budi)
  withdrawn.parcels.remove("dates")
  expect not rules.all_rows_agree(withdrawn)
}

test "rows that already disagree are found, though no change has touched them" {
  var stored = group_with(:accepted("budi"))
  loaded = stored.bags.get("budi") else never
  match each(0..3) {
    0 => stored.bags.put("dewi", loaded)
    1 => stored.bags.put("budi", Bag { trip: loaded.trip })
    else => force_row(edit stored, Parcel { ..dates(:accepted("budi")), goods: gifts(3, :upg) })
  }

  expect broken_from(stored, saved_state.fake_tx("", Moment.epoch()), _ => {})
    == "a parcel is in its carrier's bag, and in no other"
}

test "a parcel that has been handed over never changes" {
  rule = "a parcel that has been handed over never changes"
  delivered = Status.handed_over("budi")
  renamed = Parcel { ..dates(delivered), title: "Figs" }
  expect broken_rule("siti", delivered, db => force(edit db, dates(:unplaced))) == rule
  expect broken_rule("siti", delivered, db => force(edit db, dates(:accepted("budi")))) == rule
  expect broken_rule("siti", delivered, db => force(edit db, renamed)) == rule
  expect broken_rule("siti", delivered, db => db.parcels.remove("dates")) == rule
  expect broken_rule("siti", delivered, db => withdraw(edit db)) == rule

  to_umar = Private("siti", Hidden { pickup: Pickup { name: "Umar" } })
  expect broken_rule("siti", delivered, db => db.pickups.put("dates", to_umar)) == rule
}

const handover_rule =
  "only its carrier can hand a parcel over, once they've left and its landing day has begun"

test "only its carrier can hand a parcel over, once its landing day has begun" {
  (by_budi, delivered) = (Status.accepted("budi"), dates(:handed_over("budi")))
  (landed, other, leader) = (saudi_time(12, "09:00"), each("siti", "dewi"), Role.leader.rank())
  expect broken_at(landed, "budi", by_budi, db => force(edit db, delivered)) is none
  expect broken_at(landed, other, by_budi, db => force(edit db, delivered)) == handover_rule
  expect broken_at(landed, "agus", by_budi, leader, db => force(edit db, delivered))
    == handover_rule
  expect broken_at(landed, "budi", :unplaced, db => force(edit db, delivered)) == handover_rule
}

test "a handover waits for the departure, and for midnight in UTC+9 before the parcel's own landing" {
  (day, earliest) = each((10, "2027-06-10T11:00:00Z"), (12, "2027-06-11T15:00:00Z"))
  var before = group_with(:accepted("budi"))
  carrier = before.bags.get("budi") else never
  var route = copy carrier.trip
  route.flights[1].lands_on = june(day)
  before.bags.put("budi", Bag { trip: route, cargo: carrier.cargo })

  is_early = each(true, false)
  now = (time.parse(earliest) else never) - if is_early { 1ms } else { 0ms }
  broken = broken_from(before, saved_state.fake_tx("budi", now), db => {
    db.bags.put("budi", Bag { trip: route })
    force_row(edit db, dates(:handed_over("budi")))
  })

  expect broken == if is_early { some(Text(handover_rule)) } else { none }
}

const cancel_rule =
  "only its carrier, a leader, or its sender before the departure can cancel an acceptance"

test "only its sender, its carrier or a leader can cancel an acceptance" {
  (by_budi, returned) = (Status.accepted("budi"), dates(:unplaced))
  (party, other) = (each("siti", "budi"), each("dewi", "agus", ""))
  (leader, pilgrim) = (Role.leader.rank(), Role.pilgrim.rank())
  expect broken_rule(party, by_budi, db => cancel(edit db, party, returned)) is none
  expect broken_rule("agus", by_budi, leader, db => cancel(edit db, "agus", returned)) is none
  expect broken_rule(other, by_budi, pilgrim, db => cancel(edit db, other, returned)) == cancel_rule
}

test "once its carrier has left, a sender can't cancel an acceptance unless they're a leader" {
  (left, by_budi, returned) = (departure(), Status.accepted("budi"), dates(:unplaced))
  expect broken_at(left - 1ms, "siti", by_budi, db => cancel(edit db, "siti", returned)) is none
  expect broken_at(left, "siti", by_budi, db => cancel(edit db, "siti", returned)) == cancel_rule

  // It may have been left behind, so it can still be canceled.
  (user, role) = each(("budi", Role.pilgrim), ("agus", Role.leader), ("siti", Role.leader))
  expect broken_at(left, user, by_budi, role.rank(), db => cancel(edit db, user, returned)) is none
}

test "a parcel that has a carrier isn't withdrawn" {
  broken = broken_rule("siti", :accepted("budi"), db => {
    force(edit db, dates(:unplaced))
    withdraw(edit db)
  })

  expect broken == "a parcel that has a carrier isn't withdrawn"
}

test "no parcel is accepted or repacked once its carrier has left" {
  rule = "no parcel is accepted or repacked once its carrier has left"
  (left, by_budi) = (departure(), Status.accepted("budi"))
  lighter = Parcel { ..dates(:unplaced), goods: gifts(1, :upg) }
  expect broken_at(left - 1ms, "budi", :unplaced, db => force(edit db, dates(by_budi))) is none
  expect broken_at(left, "budi", :unplaced, db => force(edit db, dates(by_budi))) == rule
  expect broken_at(left - 1ms, "siti", by_budi, db => cancel(edit db, "siti", lighter)) is none

  // Only a sender who is a leader gets past the rule on canceling.
  expect broken_at(left, "siti", by_budi, db => cancel(edit db, "siti", lighter)) == cancel_rule
  expect broken_at(
    left,
    "siti",
    by_budi,
    Role.leader.rank(),
    db => cancel(edit db, "siti", lighter),
  ) == rule
}

test "once a carrier has left, only they or a leader can take a parcel out of their bag" {
  emptied = Bag { trip: to_makassar(10) }
  expect broken_at(departure(), "siti", :accepted("budi"), db => db.bags.put("budi", emptied))
    == "once a carrier has left, only they or a leader can take a parcel out of their bag"
}

// ## Alerts

test "a carrier or a sender is alerted when someone else cancels their acceptance" {
  (by_id, to_id) = each(("siti", "budi"), ("budi", "siti"), ("agus", "budi"), ("agus", "siti"))
  right = alert_by(by_id)
  wrong: Cancellation? = each(
    none,
    Cancellation { ..right, revision: 0 },
    Cancellation { ..right, by_id: "dewi" },
    Cancellation { ..right, title: "Figs" },
    Cancellation { ..right, as_accepted: none },
    Cancellation { ..right, as_accepted: AsAccepted { goods: gifts(1, :upg), sender: "Siti" } },
    Cancellation { ..right, as_accepted: AsAccepted { goods: gifts(2, :upg), sender: "Dewi" } },
  )
  broken = broken_rule(by_id, :accepted("budi"), Role.leader.rank(), db => {
    cancel(edit db, by_id, dates(:unplaced))
    db.cancellations.remove((to_id, "dates"))
    if wrong is some(alert) { db.cancellations.put((to_id, "dates"), alert) }
  })

  expect broken == "a carrier or a sender is alerted when someone else cancels their acceptance"
}

const alert_rule = "an alert about a cancellation is only written by one"

test "nobody gets an alert unless their own acceptance was canceled" {
  status = each(Status.unplaced, :accepted("budi"))
  alert = alert_by("siti")
  expect broken_rule("siti", status, db => db.cancellations.put(("budi", "dates"), alert))
    == alert_rule

  to_bystander = broken_rule("siti", :accepted("budi"), db => {
    cancel(edit db, "siti", dates(:unplaced))
    db.cancellations.put(("dewi", "dates"), alert)
  })

  expect to_bystander == alert_rule
}

test "an alert isn't rewritten when its parcel changes again" {
  var before = group_with(:accepted("budi"))
  cancel(edit before, "siti", dates(:unplaced))
  lighter = AsAccepted { goods: gifts(1, :upg), sender: "Siti" }
  broken = broken_from(before, saved_state.fake_tx("siti", Moment.epoch()), db => {
    force(edit db, Parcel { ..dates(:unplaced), goods: lighter.goods })
    db.cancellations.put(("budi", "dates"), Cancellation {
      ..alert_by("siti"),
      as_accepted: lighter,
    })
  })

  expect broken == alert_rule
}

// Siti and Budi both have an alert, and the user removes one, perhaps as they accept the parcel.
fn broken_by_clearing(user_id: Str, whose: Str, is_accepting: Bool = false) -> Text? {
  var before = group_with(:accepted("budi"))
  cancel(edit before, "agus", dates(:unplaced))
  broken_from(before, saved_state.fake_tx(user_id, Moment.epoch()), db => {
    db.cancellations.remove((whose, "dates"))
    if is_accepting { force(edit db, dates(:accepted(user_id))) }
  })
}

test "an alert stays until it's dismissed, and a new carrier only settles the sender's" {
  rule = "an alert about a cancellation stays until it's dismissed or settled"
  expect broken_by_clearing("budi", "budi") is none
  expect broken_by_clearing("siti", "budi") == rule
  expect broken_by_clearing("dewi", "siti") == rule
  expect broken_by_clearing("dewi", "siti", is_accepting: true) is none
  expect broken_by_clearing("dewi", "budi", is_accepting: true) == rule
}

// Budi carries the parcel, and seven alerts about new dates have been raised so far.
fn broken_by_rescheduling(number: Int?, last: Int, make_edit: fn(edit Trip)) -> Text? {
  var before = group_with(:accepted("budi"))
  before.last_reschedule = 7
  loaded = before.bags.get("budi") else never
  broken_from(before, saved_state.fake_tx("budi", Moment.epoch()), db => {
    var route = copy loaded.trip
    make_edit(edit route)
    db.bags.put("budi", Bag { trip: route, cargo: loaded.cargo })
    if number is some(raised) { db.reschedules.put("dates", raised) }
    db.last_reschedule = last
  })
}

test "a change to a parcel's departure, flight or landing day needs an alert with a new number" {
  rule = "a sender is alerted when their parcel's departure, flight or landing day changes"
  change = each(0..4)
  (number, last, is_right) =
    each<(Int?, Int, Bool)>((8, 8, true), (none, 7, false), (7, 8, false), (8, 7, false))
  broken = broken_by_rescheduling(number, last, it => match change {
    0 => it.leaves_on = june(9)
    1 => it.leaves_at.minute = 31
    2 => it.flights[1].number = "JT 1"
    else => it.flights[1].lands_on = june(13)
  })

  expect broken == if is_right { none } else { some(Text(rule)) }
}

test "no other change raises an alert about new dates, or takes back a number" {
  rule = "an alert about new dates is only raised by such a change, and has a new number"
  expect broken_by_rescheduling(none, 7, it => it.flights[0].number = "JT 1") is none
  expect broken_by_rescheduling(8, 8, it => it.flights[0].number = "JT 1") == rule
  expect broken_by_rescheduling(none, 6, _ => {}) == rule
  expect broken_rule("siti", :unplaced, db => db.reschedules.put("dates", 1)) == rule
}

// The user may end Budi's acceptance, and may remove Siti's alert about his new dates.
fn broken_with_reschedule(user_id: Str, is_canceling: Bool, is_clearing: Bool) -> Text? {
  var before = group_with(:accepted("budi"))
  before.reschedules.put("dates", 0)
  broken_from(before, saved_state.fake_tx(user_id, Moment.epoch()), db => {
    if is_canceling { cancel(edit db, user_id, dates(:unplaced)) }
    if is_clearing { db.reschedules.remove("dates") }
  })
}

test "an alert about new dates stays until it's dismissed, and ends with the acceptance" {
  expect broken_with_reschedule("siti", false, true) is none
  expect broken_with_reschedule("budi", false, true)
    == "an alert about new dates stays until it's dismissed"
  expect broken_with_reschedule("budi", true, true) is none
  expect broken_with_reschedule("budi", true, false)
    == "an alert about new dates ends with the acceptance"
}

// ## The plan

fn plan_for(edit db: State, carrier_id: Str) {
  db.plans.put(carrier_id, Plan { cargo: Map.of(["dates"], id => (id, dates(:unplaced).cargo())) })
}

// Siti's parcel is planned for Budi.
fn broken_with_plan(
  user_id: Str,
  role: Role,
  now: Moment = Moment.epoch(),
  make_edit: fn(edit State),
) -> Text? {
  var db = group_with(:unplaced)
  plan_for(edit db, "budi")
  broken_from(db, saved_state.fake_tx(user_id, now, role.rank()), make_edit)
}

test "only a leader puts a parcel in the plan, and not for someone who has left" {
  rule = "only a leader puts a parcel in the plan, and not for someone who has left"
  leader = Role.leader.rank()
  expect broken_rule("hasan", :unplaced, leader, db => plan_for(edit db, "budi")) is none
  expect broken_rule(each("siti", "budi"), :unplaced, db => plan_for(edit db, "budi")) == rule
  expect broken_at(departure(), "hasan", :unplaced, leader, db => plan_for(edit db, "budi")) == rule
}

test "planning never changes a request, an acceptance, a parcel or a trip" {
  change = each(0..3)
  broken = broken_rule("dewi", :unplaced, Role.leader.rank(), db => {
    plan_for(edit db, "budi")
    match change {
      0 => db.standings.remove(("dates", "dewi"))
      1 => force_row(edit db, dates(:unplaced))
      else => db.bags.put("dewi", Bag { trip: to_makassar(11) })
    }
  })

  expect broken == "planning never changes a request, an acceptance, a parcel or a trip"
}

test "a parcel leaves the plan for good when its goods change or its planned carrier departs" {
  var repacked = dates(:unplaced)
  repacked.goods.contents[0].quantity += 1
  expect broken_with_plan("siti", :pilgrim, db => force_row(edit db, repacked))
    == "changing a parcel takes it out of the plan"

  delayed = Bag { trip: Trip { ..to_makassar(10), leaves_on: june(11) } }
  expect broken_with_plan("budi", :pilgrim, db => db.bags.put("budi", delayed)) is none
  expect broken_with_plan("budi", :pilgrim, departure(), db => db.bags.put("budi", delayed))
    == "a parcel leaves the plan for good when its planned carrier departs"
}

test "only a leader, its planned carrier or a change to it takes a parcel out of the plan" {
  expect broken_with_plan("hasan", :leader, db => db.plans.remove("budi")) is none
  expect broken_with_plan("budi", :pilgrim, db => db.plans.remove("budi")) is none
  rule = "only a leader, its planned carrier or a change to it takes a parcel out of the plan"
  expect broken_with_plan(each("siti", "dewi"), :pilgrim, db => db.plans.remove("budi")) == rule
  renamed = broken_with_plan("siti", :pilgrim, db => {
    force_row(edit db, Parcel { ..dates(:unplaced), title: "Figs" })
    db.plans.remove("budi")
  })

  expect renamed == rule
}

test "a planned carrier is a match who hasn't said no, and has room for all that's planned" {
  rule = "a planned carrier is a match who hasn't said no, and has room for all that's planned"
  unfit = each(to_makassar(18.1), Trip { ..to_makassar(10), is_offering: false }, trip_by(10, [
    flight(:cgk, 30),
  ]))
  expect broken_with_plan("budi", :pilgrim, db => db.bags.put("budi", Bag { trip: unfit })) == rule
  expect broken_with_plan("budi", :pilgrim, db => db.bags.put("budi", Bag {
    trip: to_makassar(18),
  })) is none

  expect broken_with_plan("budi", :pilgrim, db => db.standings.put(("dates", "budi"), declined))
    == rule
  expect broken_with_plan("siti", :pilgrim, db => withdraw(edit db)) == rule
  expect broken_with_plan("dewi", :pilgrim, db => force(edit db, dates(:accepted("dewi")))) == rule
  expect broken_rule("hasan", :unplaced, Role.leader.rank(), db => plan_for(edit db, "siti"))
    == rule
  for id in ["siti", "budi"] {
    expect broken_with_plan("hasan", :leader, db => db.disabled.put(id, Moment.epoch())) == rule
  }
}
