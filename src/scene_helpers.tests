// All that scenes share. This file has no tests of its own.
import calls { CallError, Edit, ExportCall, Seen }
import test_tabs { BrowserTab, css }
import server/scenarios {
  Checkpoint, Reply, TestClient, anonymous, as_user, becomes_true, checkpoint, last_as_reply,
}
import ../share/airports { Airport }
import ../share/division { Count, Portion }
import ../share/goods { Goods }
import ../share/joining { anyone_may_join }
import ../share/kilos { Kilos, ParcelKilos }
import ../share/trip { Trip }
import ./account
import ./alerts
import ./asking
import ./carrying { Inspection }
import ./parcel { Pickup, Reason, Title }
import ./parcels { Details, Posting, Version }
import ./people
import ./reset
import ./roles { Role }
import ./samples { gifts }
import ./splitting { Split }
import ./trips

// ## People

// Someone who is signed in, and their account's id.
pub data Member { id: Text, client: TestClient }

// `Server.FILE.NAME(…)` makes the call that the page would. This sends it and returns the result,
// or fails as it would on the page.
pub fn Member.send<T: Owned>(self, call: ExportCall<T>) -> T fails CallError { @client.send(call) }

// Returns the whole reply, even a refusal.
pub fn Member.post_call<T: Owned>(self, call: ExportCall<T>) -> Reply { @client.post_call(call) }

pub fn Member.open_tab(self, address: Str, browser: Str = "") -> BrowserTab {
  @client.open_tab(address, browser: browser)
}

// Someone whom the admin has invited, so they're in the group.
pub fn invited(name: Str, role: Role = :pilgrim) -> Member {
  (admin, since) = (session_for("admin"), checkpoint())
  admin.send(Server.people.invite(name, email_of(name), role))
  anonymous().send(Server.reset.set_password(mailed_code(name, since), "a-password"))
  Member { client: session_for(name), id: id_of(admin, name) }
}

// A pilgrim who has entered this trip.
pub fn traveler(name: Str, entered: Trip) -> Member {
  member = invited(name)
  member.set_trip(entered)
  member
}

// Someone who has joined by themselves, and is waiting to be let in.
pub fn joined(name: Str) -> Member {
  if not anyone_may_join { return invited(name) }
  since = checkpoint()
  _ = post_join(name, none)
  client = as_user(name).with_login(post_join(name, mailed_code(name, since)))
  Member { client, id: id_of(session_for("admin"), name) }
}

// The settings in `with_server` add an admin, who is `signed_in("admin")`.
pub fn signed_in(name: Str) -> Member {
  client = session_for(name)
  Member { client, id: id_of(if name == "admin" { client } else { session_for("admin") }, name) }
}

pub fn session_for(name: Str) -> TestClient {
  signing_in = Server.account.sign_in(email_of(name), "a-password")
  as_user(name).with_login(anonymous().post_call(signing_in))
}

pub fn post_join(name: Str, code: Text?) -> Reply {
  anonymous().post_call(Server.account.join(name, email_of(name), "a-password", code))
}

// Returns the code in the newest mail to them, which starts with that or with a link that ends in
// it.
pub fn mailed_code(name: Str, since: Checkpoint) -> Text {
  to_them: Text = "MAIL {email_of(name)}"
  expect becomes_true(20s, () => not since.outgoing_calls(to_them).is_empty())
  line = copy last_as_reply(since.outgoing_calls(to_them)).body.lines()[0]
  Text(line.cut('#').1 else line)
}

fn email_of(name: Str) -> Text { "{name.lower_ascii()}@example.com" }

fn id_of(admin: TestClient, name: Str) -> Text {
  everyone = admin.send(Server.people.list())
  everyone.first_where(it => it.email == email_of(name))?.id else panic("not listed")
}

// ## Trips

pub fn Member.set_trip(self, entered: Trip) {
  _ = @send(Server.trips.save(Edit.of(@send(Server.trips.mine()), some(entered))))
}

pub fn Member.change_trip(self, make_edit: fn(edit Trip)) {
  var entered = @send(Server.trips.mine()) else never
  make_edit(edit entered)
  @set_trip(entered)
}

pub fn Member.room_to(self, airport: Airport) -> Kilos? {
  (try @send(Server.trips.my_bag())).stops.first_where(stop => stop.airport == airport)?.room
}

// ## Parcels

// Returns the new parcel's id.
pub fn Member.post(self, title: Title, goods: Goods, pickup: Pickup = Pickup {}) -> Text {
  @send(Server.parcels.post(Details { title, goods, pickup }))
}

pub fn Member.post_gifts(self, title: Title, weight: ParcelKilos, to: Airport) -> Text {
  @post(title, gifts(weight, to), Pickup { name: "Ibu Ani", phone: "0812 555 0101" })
}

pub fn Member.posting(self, id: Str) -> Posting { @send(Server.parcels.one(id)).posting }

// What a screen that's opened now would send with a decision.
pub fn Member.seen(self, id: Str) -> Seen<Version> {
  Seen.of(Version { id, revision: @posting(id).revision })
}

pub fn Member.edit_parcel(self, id: Str, make_edit: fn(edit Details)) {
  was = @send(Server.parcels.details(id))
  var edited = copy was
  make_edit(edit edited)
  _ = @send(Server.parcels.update(id, Edit.of(was, edited)))
}

// The call from a form that's opened now.
pub fn Member.splitting_off(
  self,
  id: Str,
  title: Title,
  weight: Kilos,
  counts: [Count],
) -> ExportCall<Text> {
  seen = Seen.of(@posting(id).goods)
  Server.splitting.split(id, seen, Split { title, portion: Portion { weight, counts } })
}

pub fn Member.withdraw(self, id: Str) { @send(Server.parcels.withdraw(@seen(id))) }

// ## Asking and carrying

pub fn Member.ask(self, id: Str, companion: Member) { @send(Server.asking.ask(id, companion.id)) }

pub fn Member.stop_asking(self, id: Str, companion: Member) {
  @send(Server.asking.stop_asking(id, companion.id))
}

pub fn Member.offer(self, id: Str) { @send(Server.asking.offer(id)) }

pub fn Member.decline(self, id: Str) { @send(Server.asking.decline(id)) }

// The call from a checklist that's opened now, and ticked all through.
pub fn Member.accepting(self, id: Str) -> ExportCall<()> {
  shown = @posting(id)
  inspection = Inspection { found: shown.goods.contents.map(item => item.id), is_in_person: true }
  Server.carrying.accept(Seen.of(Version { id, revision: shown.revision }), inspection)
}

pub fn Member.accept(self, id: Str) { @send(@accepting(id)) }

// The sender asks, and the carrier accepts.
pub fn Member.place(self, id: Str, carrier: Member) {
  @ask(id, carrier)
  carrier.accept(id)
}

// Cancels an acceptance.
pub fn Member.cancel(self, id: Str) { @send(Server.carrying.release(@seen(id))) }

pub fn Member.hand_over(self, id: Str) { @send(Server.carrying.hand_over(@seen(id))) }

// ## Alerts

pub fn Member.cancellation_reasons(self) -> List<Reason> {
  @send(Server.alerts.mine()).map(it => it.reason)
}

// The paragraphs of each alert, of either kind, on that screen.
pub fn Member.alerts_at(self, address: Str) -> List<Text> {
  tab = @open_tab(address)
  shown = tab.texts(css(".news p"))
  tab.close()
  shown
}
