// All that scenes share. This file has no tests of its own.
import calls { Edit, ExportCall, Seen }
import test_tabs { css }
import server/scenarios {
  Checkpoint, Reply, TestClient, anonymous, as_user, becomes_true, checkpoint, last_as_reply,
}
import ../share/airports { Airport }
import ../share/division { Count, Portion }
import ../share/joining { anyone_may_join }
import ../share/kilos { Kilos, ParcelKilos }
import ../share/trip { Trip }
import ./account
import ./alerts
import ./asking
import ./carrying { Inspection }
import ./parcel { Pickup, Reason, Title }
import ./parcels { Details, Posting, Version }
import ./people
import ./reset
import ./roles { Role }
import ./samples { gifts }
import ./splitting { Split }
import ./trips

// ## People

// `Server.FILE.NAME(…)` makes the call that the page would. A client's `send` sends it and returns
// the result, or fails as it would on the page. `post_call` returns the whole reply.
pub fn joined(name: Str) -> TestClient {
  if not anyone_may_join { return invited(name).0 }
  since = checkpoint()
  _ = post_join(name, none)
  as_user(name).with_login(post_join(name, mailed_code(name, since)))
}

pub fn post_join(name: Str, code: Text?) -> Reply {
  anonymous()
    .post_call(Server.account.join(name, "{name.lower_ascii()}@example.com", "a-password", code))
}

// Returns the code in the newest mail to them, which starts with that or with a link that ends in
// it.
pub fn mailed_code(name: Str, since: Checkpoint) -> Text {
  to_them: Text = "MAIL {name.lower_ascii()}@example.com"
  expect becomes_true(20s, () => not since.outgoing_calls(to_them).is_empty())
  line = copy last_as_reply(since.outgoing_calls(to_them)).body.lines()[0]
  Text(line.cut('#').1 else line)
}

// The settings in `play` add an admin, who is `signed_in("admin")`.
pub fn signed_in(name: Str) -> TestClient {
  signing_in = Server.account.sign_in("{name.lower_ascii()}@example.com", "a-password")
  as_user(name).with_login(anonymous().post_call(signing_in))
}

// Returns someone whom the admin has invited, and their account's id.
pub fn invited(name: Str, role: Role = :pilgrim) -> (TestClient, Text) {
  (admin, since) = (signed_in("admin"), checkpoint())
  admin.send(Server.people.invite(name, "{name.lower_ascii()}@example.com", role))
  anonymous().send(Server.reset.set_password(mailed_code(name, since), "a-password"))
  (signed_in(name), id_of(admin, name))
}

// Returns someone who has been let into the group.
pub fn pilgrim(name: Str) -> TestClient { invited(name).0 }

pub fn id_of(staff: TestClient, name: Str) -> Text {
  everyone = staff.send(Server.people.list())
  copy (everyone.first_where(it => it.email == "{name.lower_ascii()}@example.com")
    else panic("not listed")).id
}

// Returns a pilgrim who has entered this trip, and their id.
pub fn traveler(name: Str, entered: Trip) -> (TestClient, Text) {
  (client, id) = invited(name)
  set_trip(client, entered)
  (client, id)
}

// ## Trips

pub fn set_trip(owner: TestClient, entered: Trip) {
  _ = owner.send(Server.trips.save(Edit.of(owner.send(Server.trips.mine()), some(entered))))
}

pub fn change_trip(owner: TestClient, make_edit: fn(edit Trip)) {
  var entered = owner.send(Server.trips.mine()) else never
  make_edit(edit entered)
  set_trip(owner, entered)
}

// ## Parcels

// Returns the new parcel's id.
pub fn post_gifts(sender: TestClient, title: Title, weight: ParcelKilos, to: Airport) -> Text {
  pickup = Pickup { name: "Ibu Ani", phone: "0812 555 0101" }
  sender.send(Server.parcels.post(Details { title, goods: gifts(weight, to), pickup }))
}

pub fn shown_to(reader: TestClient, id: Str) -> Posting {
  reader.send(Server.parcels.one(id)).posting
}

pub fn seen_by(reader: TestClient, id: Str) -> Seen<Version> {
  Seen.of(Version { id, revision: shown_to(reader, id).revision })
}

pub fn edit_parcel(sender: TestClient, id: Str, make_edit: fn(edit Details)) {
  was = sender.send(Server.parcels.details(id))
  var edited = copy was
  make_edit(edit edited)
  _ = sender.send(Server.parcels.update(id, Edit.of(was, edited)))
}

// The call from a form that's opened now.
pub fn splitting_off(
  sender: TestClient,
  id: Str,
  title: Title,
  weight: Kilos,
  counts: [Count],
) -> ExportCall<Text> {
  seen = Seen.of(shown_to(sender, id).goods)
  Server.splitting.split(id, seen, Split { title, portion: Portion { weight, counts } })
}

// ## Carrying

// The call from a checklist that's opened now, and ticked all through.
pub fn accepting(carrier: TestClient, id: Str) -> ExportCall<()> {
  shown = shown_to(carrier, id)
  inspection = Inspection { found: shown.goods.contents.map(item => item.id), is_in_person: true }
  Server.carrying.accept(Seen.of(Version { id, revision: shown.revision }), inspection)
}

pub fn accept(carrier: TestClient, id: Str) { carrier.send(accepting(carrier, id)) }

pub fn place(sender: TestClient, id: Str, carrier: (TestClient, Text)) {
  sender.send(Server.asking.ask(id, carrier.1))
  carrier.0.send(accepting(carrier.0, id))
}

pub fn room_to(carrier: TestClient, airport: Airport) -> Kilos? {
  (try carrier.send(Server.trips.my_bag())).stops.first_where(stop => stop.airport == airport)?.room
}

pub fn hand_over(user: TestClient, id: Str) {
  user.send(Server.carrying.hand_over(seen_by(user, id)))
}

pub fn cancel(user: TestClient, id: Str) { user.send(Server.carrying.release(seen_by(user, id))) }

// ## Alerts

pub fn reasons(reader: TestClient) -> List<Reason> {
  reader.send(Server.alerts.mine()).map(it => it.reason)
}

pub fn news_at(reader: TestClient, address: Str) -> List<Text> {
  tab = reader.open_tab(address)
  shown = tab.texts(css(".news p"))
  tab.close()
  shown
}
