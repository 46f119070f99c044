// All that scenes share. This file has no tests of its own.
import calls { CallError, Edit, ExportCall, Seen }
import test_tabs { BrowserTab, css }
import server/scenarios {
  Checkpoint, Reply, TestClient, anonymous, as_user, becomes_true, checkpoint, last_as_reply,
}
import ../share/airports { Airport }
import ../share/division { Count, Portion }
import ../share/joining { anyone_may_join }
import ../share/kilos { Kilos, ParcelKilos }
import ../share/trip { Trip }
import ./account
import ./alerts
import ./asking
import ./carrying { Inspection }
import ./parcel { Pickup, Reason, Title }
import ./parcels { Details, Posting, Version }
import ./people
import ./reset
import ./roles { Role }
import ./samples { gifts }
import ./splitting { Split }
import ./trips

// ## People

// Someone who is signed in, and their account's id.
pub data Member { id: Text, client: TestClient }

// `Server.FILE.NAME(…)` makes the call that the page would. This sends it and returns the result,
// or fails as it would on the page.
pub fn Member.send<T: Owned>(self, call: ExportCall<T>) -> T fails CallError { @client.send(call) }

// Returns the whole reply, even a refusal.
pub fn Member.post_call<T: Owned>(self, call: ExportCall<T>) -> Reply { @client.post_call(call) }

pub fn Member.open_tab(self, address: Str, browser: Str = "") -> BrowserTab {
  @client.open_tab(address, browser: browser)
}

// Someone whom the admin has invited, so they're in the group.
pub fn invited(name: Str, role: Role = :pilgrim) -> Member {
  (admin, since) = (session_for("admin"), checkpoint())
  admin.send(Server.people.invite(name, email_of(name), role))
  anonymous().send(Server.reset.set_password(mailed_code(name, since), "a-password"))
  Member { client: session_for(name), id: id_of(admin, name) }
}

// A pilgrim who has entered this trip.
pub fn traveler(name: Str, entered: Trip) -> Member {
  member = invited(name)
  set_trip(member, entered)
  member
}

// Someone who has joined by themselves, and is waiting to be let in.
pub fn joined(name: Str) -> Member {
  if not anyone_may_join { return invited(name) }
  since = checkpoint()
  _ = post_join(name, none)
  client = as_user(name).with_login(post_join(name, mailed_code(name, since)))
  Member { client, id: id_of(session_for("admin"), name) }
}

// The settings in `with_server` add an admin, who is `signed_in("admin")`.
pub fn signed_in(name: Str) -> Member {
  client = session_for(name)
  Member { client, id: id_of(if name == "admin" { client } else { session_for("admin") }, name) }
}

pub fn session_for(name: Str) -> TestClient {
  signing_in = Server.account.sign_in(email_of(name), "a-password")
  as_user(name).with_login(anonymous().post_call(signing_in))
}

pub fn post_join(name: Str, code: Text?) -> Reply {
  anonymous().post_call(Server.account.join(name, email_of(name), "a-password", code))
}

// Returns the code in the newest mail to them, which starts with that or with a link that ends in
// it.
pub fn mailed_code(name: Str, since: Checkpoint) -> Text {
  to_them: Text = "MAIL {email_of(name)}"
  expect becomes_true(20s, () => not since.outgoing_calls(to_them).is_empty())
  line = copy last_as_reply(since.outgoing_calls(to_them)).body.lines()[0]
  Text(line.cut('#').1 else line)
}

fn email_of(name: Str) -> Text { "{name.lower_ascii()}@example.com" }

fn id_of(admin: TestClient, name: Str) -> Text {
  everyone = admin.send(Server.people.list())
  everyone.first_where(it => it.email == email_of(name))?.id else panic("not listed")
}

// ## Trips

pub fn set_trip(owner: Member, entered: Trip) {
  _ = owner.send(Server.trips.save(Edit.of(owner.send(Server.trips.mine()), some(entered))))
}

pub fn change_trip(owner: Member, make_edit: fn(edit Trip)) {
  var entered = owner.send(Server.trips.mine()) else never
  make_edit(edit entered)
  set_trip(owner, entered)
}

// ## Parcels

// Returns the new parcel's id.
pub fn post_gifts(sender: Member, title: Title, weight: ParcelKilos, to: Airport) -> Text {
  pickup = Pickup { name: "Ibu Ani", phone: "0812 555 0101" }
  sender.send(Server.parcels.post(Details { title, goods: gifts(weight, to), pickup }))
}

pub fn shown_to(reader: Member, id: Str) -> Posting { reader.send(Server.parcels.one(id)).posting }

pub fn seen_by(reader: Member, id: Str) -> Seen<Version> {
  Seen.of(Version { id, revision: shown_to(reader, id).revision })
}

pub fn edit_parcel(sender: Member, id: Str, make_edit: fn(edit Details)) {
  was = sender.send(Server.parcels.details(id))
  var edited = copy was
  make_edit(edit edited)
  _ = sender.send(Server.parcels.update(id, Edit.of(was, edited)))
}

// The call from a form that's opened now.
pub fn splitting_off(
  sender: Member,
  id: Str,
  title: Title,
  weight: Kilos,
  counts: [Count],
) -> ExportCall<Text> {
  seen = Seen.of(shown_to(sender, id).goods)
  Server.splitting.split(id, seen, Split { title, portion: Portion { weight, counts } })
}

// ## Carrying

// The call from a checklist that's opened now, and ticked all through.
pub fn accepting(carrier: Member, id: Str) -> ExportCall<()> {
  shown = shown_to(carrier, id)
  inspection = Inspection { found: shown.goods.contents.map(item => item.id), is_in_person: true }
  Server.carrying.accept(Seen.of(Version { id, revision: shown.revision }), inspection)
}

pub fn accept(carrier: Member, id: Str) { carrier.send(accepting(carrier, id)) }

pub fn place(sender: Member, id: Str, carrier: Member) {
  sender.send(Server.asking.ask(id, carrier.id))
  carrier.send(accepting(carrier, id))
}

pub fn room_to(carrier: Member, airport: Airport) -> Kilos? {
  (try carrier.send(Server.trips.my_bag())).stops.first_where(stop => stop.airport == airport)?.room
}

pub fn hand_over(user: Member, id: Str) { user.send(Server.carrying.hand_over(seen_by(user, id))) }

pub fn cancel(user: Member, id: Str) { user.send(Server.carrying.release(seen_by(user, id))) }

// ## Alerts

pub fn reasons(reader: Member) -> List<Reason> {
  reader.send(Server.alerts.mine()).map(it => it.reason)
}

pub fn news_at(reader: Member, address: Str) -> List<Text> {
  tab = reader.open_tab(address)
  shown = tab.texts(css(".news p"))
  tab.close()
  shown
}
