// How to set a scene. This file has no tests of its own, and samples.tests has the trips and dates.
//
//     play(() => {
//       Group { siti, budi, .. } = group_with_books()
//       books = siti.parcel("Books")
//       siti.ask(books, budi)
//       expect budi.open_tab("/parcels/{books}").is_visible("Siti asks you to carry this")
//     })
//
// Start from whichever group is closest, and use `invited` or `traveler` for anyone else.
import calls { CallError, Edit, ExportCall, Seen }
import test_tabs { BrowserTab, css }
import server/scenarios {
  Checkpoint, Reply, TestClient, anonymous, as_user, becomes_true, checkpoint, last_as_reply,
}
import ../share/airports { Airport }
import ../share/contact { Contact }
import ../share/division { Count, Portion }
import ../share/goods { Goods, Item }
import ../share/joining { anyone_may_join }
import ../share/kilos { Kilos, ParcelKilos }
import ../share/trip { Trip }
import ./account
import ./asking
import ./cancellations { Reason }
import ./carrying { Inspection }
import ./overview
import ./parcel { Pickup, Title }
import ./parcels { Details, Posting, Version }
import ./people
import ./planning
import ./reset
import ./roles { Role }
import ./samples { flight, gifts, to_jakarta, to_makassar, trip_by }
import ./splitting { Split }
import ./trips

// ## The group

// Hasan is the leader, and the rest are pilgrims.
pub data Group {
  hasan: Member,
  siti: Member,
  nur: Member,
  budi: Member,
  agus: Member,
  dewi: Member,
}

// Nobody has a trip or a parcel yet.
pub fn new_group() -> Group {
  admin = session_for("admin")
  Group {
    hasan: invited_by(admin, "Hasan", :leader),
    siti: invited_by(admin, "Siti", :pilgrim),
    nur: invited_by(admin, "Nur", :pilgrim),
    budi: invited_by(admin, "Budi", :pilgrim),
    agus: invited_by(admin, "Agus", :pilgrim),
    dewi: invited_by(admin, "Dewi", :pilgrim),
  }
}

// Siti has posted Books, which is 4 kg for Jakarta. Budi has room for 5 kg.
pub fn group_with_books() -> Group {
  group = new_group()
  group.budi.set_trip(to_jakarta(15, 20))
  contents = [Item { id: 1, quantity: 8, name: "books" }]
  _ = group.siti.post("Books", Goods { weight: 4, destination: :cgk, contents })
  group
}

// Budi had room for 5 kg to Makassar, and has accepted Siti's Dates, which is 3 kg for there.
pub fn group_with_one_accepted() -> Group {
  group = new_group()
  Group { siti, budi, .. } = group
  budi.set_trip(to_makassar(15))
  siti.place(siti.post_gifts("Dates", 3, :upg), budi)
  group
}

// Budi had room for 7 kg, and has accepted Siti's Dates, which is 5 kg for Jakarta, and Dewi's
// Mats, which is 1 kg for Makassar.
pub fn group_with_two_accepted(budis_trip: Trip = to_makassar(13, 20)) -> Group {
  group = new_group()
  Group { siti, budi, dewi, .. } = group
  budi.set_trip(budis_trip)
  siti.place(siti.post_gifts("Dates", 5, :cgk), budi)
  dewi.place(dewi.post_gifts("Mats", 1, :upg), budi)
  group
}

// Budi has room for 9 kg to Jakarta and 6 kg to Makassar. Agus has 5 kg to Jakarta, and Dewi has
// 8.5 kg. That's too little for all five parcels.
pub fn group_to_plan() -> Group {
  group = new_group()
  Group { siti, nur, budi, agus, dewi, .. } = group
  budi.set_trip(to_makassar(14, 23))
  agus.set_trip(to_jakarta(25))
  dewi.set_trip(to_jakarta(21.5))
  _ = siti.post_gifts("Carpet", 6, :upg)
  _ = siti.post_gifts("Dates", 5, :cgk)
  _ = nur.post_gifts("Mats", 4, :cgk)
  _ = nur.post_gifts("Toys", 3, :cgk)
  _ = nur.post_gifts("Abayas", 2, :upg)
  group
}

pub const first_plan = "Carpet Budi, Dates Agus, Mats Dewi, Toys Budi"

// The same, once Hasan has made `first_plan`.
pub fn group_with_plan() -> Group {
  group = group_to_plan()
  group.hasan.fill_plan()
  group
}

pub const umar: Pickup = Pickup { name: "Umar", phone: "0812 555 0199" }

// Siti has posted Gifts, which is 12 kg for Umar in Jakarta. Agus has room for 5 kg, and Dewi for
// 8.5 kg.
pub fn group_with_heavy_gifts() -> Group {
  group = new_group()
  group.agus.set_trip(to_jakarta(25))
  group.dewi.set_trip(to_jakarta(21.5))

  // The ids aren't in the list's order, as on a real form.
  contents = [
    Item { id: 7, quantity: 6, name: "Box of dates" },
    Item { id: 9, quantity: 2, name: "Prayer mat" },
    Item { id: 3, name: "Kettle" },
  ]

  _ = group.siti.post("Gifts", Goods { weight: 12, destination: :cgk, contents }, umar)
  group
}

// It has something for every screen, so it suits screenshots. After Budi's two parcels, this is the
// room that's left:
//
//     Hasan  Jakarta 9
//     Budi   Jakarta 6.5, Makassar 2.5
//     Siti   Jakarta 6, and she's 4 over to Makassar
//     Dewi   Surabaya 4, checked through Jakarta
//     Agus   2 over
//     Nur    no trip
pub fn busy_group() -> Group {
  group = new_group()
  Group { hasan, siti, nur, budi, agus, dewi } = group
  hasan.set_trip(to_jakarta(21))
  siti.set_trip(to_makassar(24))
  budi.set_trip(to_makassar(14))
  dewi.set_trip(trip_by(16, [flight(:cgk, 30, false), flight(:sub, 20)]))
  agus.set_trip(trip_by(27, [flight(:doh, 25, false), flight(:cgk, 30)]))
  for i, member in [siti, budi, hasan] {
    contact = Contact { room: "Hotel Al Safwah, room 41{i}", phone: "0812 555 010{i}" }
    _ = member.send(Server.account.set_contact(Edit.of(Contact {}, contact)))
  }

  siti.place(siti.post_gifts("Dates for the neighbors", 3.5, :upg), budi)
  agus.place(agus.post_gifts("Prayer mats", 6, :cgk), budi)
  siti.ask(siti.post_gifts("Gifts for Mother", 2, :upg), budi)
  _ = siti.post_gifts("Carpet", 8, :upg)
  _ = agus.post_gifts("Chocolates", 2.5, :cgk)
  _ = nur.post_gifts("Abayas", 1.5, :pdg)
  group
}

// ## People

// Someone who is signed in, and their account's id.
pub data Member { id: Text, client: TestClient }

// `Server.FILE.NAME(…)` makes the call that the page would. This sends it and returns the result,
// or fails as it would on the page.
pub fn Member.send<T: Owned>(self, call: ExportCall<T>) -> T fails CallError { @client.send(call) }

// Returns the whole reply, even a refusal.
pub fn Member.post_call<T: Owned>(self, call: ExportCall<T>) -> Reply { @client.post_call(call) }

pub fn Member.open_tab(self, address: Str, browser: Str = "") -> BrowserTab {
  @client.open_tab(address, browser: browser)
}

// Someone whom the admin has invited, so they're in the group.
pub fn invited(name: Str, role: Role = :pilgrim) -> Member {
  invited_by(session_for("admin"), name, role)
}

fn invited_by(admin: TestClient, name: Str, role: Role) -> Member {
  since = checkpoint()
  admin.send(Server.people.invite(name, email_of(name), role))
  anonymous().send(Server.reset.set_password(mailed_code(name, since), "a-password"))
  Member { client: session_for(name), id: id_of(admin, name) }
}

// A pilgrim who has entered this trip.
pub fn traveler(name: Str, entered: Trip) -> Member {
  member = invited(name)
  member.set_trip(entered)
  member
}

// Someone who has joined by themselves, and is waiting to be let in.
pub fn joined(name: Str) -> Member {
  if not anyone_may_join { return invited(name) }
  since = checkpoint()
  _ = post_join(name, none)
  client = as_user(name).with_login(post_join(name, mailed_code(name, since)))
  Member { client, id: id_of(session_for("admin"), name) }
}

// The settings in `with_server` add an admin, who is `signed_in("admin")`.
pub fn signed_in(name: Str) -> Member {
  client = session_for(name)
  Member { client, id: id_of(if name == "admin" { client } else { session_for("admin") }, name) }
}

pub fn session_for(name: Str) -> TestClient {
  signing_in = Server.account.sign_in(email_of(name), "a-password")
  as_user(name).with_login(anonymous().post_call(signing_in))
}

pub fn post_join(name: Str, code: Text?) -> Reply {
  anonymous().post_call(Server.account.join(name, email_of(name), "a-password", code))
}

// Returns the code in the newest mail to them, which starts with that or with a link that ends in
// it.
pub fn mailed_code(name: Str, since: Checkpoint) -> Text {
  to_them: Text = "MAIL {email_of(name)}"
  expect becomes_true(20s, () => not since.outgoing_calls(to_them).is_empty())
  line = copy last_as_reply(since.outgoing_calls(to_them)).body.lines()[0]
  Text(line.cut('#').1 else line)
}

fn email_of(name: Str) -> Text { "{name.lower_ascii()}@example.com" }

fn id_of(admin: TestClient, name: Str) -> Text {
  everyone = admin.send(Server.people.list())
  everyone.first_where(it => it.email == email_of(name))?.id else panic("not listed")
}

// ## Trips

pub fn Member.set_trip(self, entered: Trip) {
  _ = @send(Server.trips.save(Edit.of(@send(Server.trips.mine()), some(entered))))
}

pub fn Member.change_trip(self, make_edit: fn(edit Trip)) {
  var entered = @send(Server.trips.mine()) else never
  make_edit(edit entered)
  @set_trip(entered)
}

pub fn Member.room_to(self, airport: Airport) -> Kilos? {
  (try @send(Server.trips.my_bag())).stops.first_where(stop => stop.airport == airport)?.room
}

// ## Parcels

// Returns the new parcel's id.
pub fn Member.post(self, title: Title, goods: Goods, pickup: Pickup = Pickup {}) -> Text {
  @send(Server.parcels.post(Details { title, goods, pickup }))
}

pub fn Member.post_gifts(self, title: Title, weight: ParcelKilos, to: Airport) -> Text {
  @post(title, gifts(weight, to), Pickup { name: "Ibu Ani", phone: "0812 555 0101" })
}

// The id of one of their own parcels.
pub fn Member.parcel(self, title: Str) -> Text {
  @send(Server.parcels.mine()).first_where(it => it.title == title)?.id else panic("no such parcel")
}

pub fn Member.posting(self, id: Str) -> Posting { @send(Server.parcels.one(id)).posting }

// What a screen that's opened now would send with a decision.
pub fn Member.seen(self, id: Str) -> Seen<Version> {
  Seen.of(Version { id, revision: @posting(id).revision })
}

pub fn Member.edit_parcel(self, id: Str, make_edit: fn(edit Details)) {
  was = @send(Server.parcels.details(id))
  var edited = copy was
  make_edit(edit edited)
  _ = @send(Server.parcels.update(id, Edit.of(was, edited)))
}

// The call from a form that's opened now.
pub fn Member.splitting_off(
  self,
  id: Str,
  title: Title,
  weight: Kilos,
  counts: [Count],
) -> ExportCall<Text> {
  seen = Seen.of(@posting(id).goods)
  Server.splitting.split(id, seen, Split { title, portion: Portion { weight, counts } })
}

pub fn Member.withdraw(self, id: Str) { @send(Server.parcels.withdraw(@seen(id))) }

// ## Asking and carrying

pub fn Member.ask(self, id: Str, companion: Member) { @send(Server.asking.ask(id, companion.id)) }

pub fn Member.stop_asking(self, id: Str, companion: Member) {
  @send(Server.asking.stop_asking(id, companion.id))
}

pub fn Member.offer(self, id: Str) { @send(Server.asking.offer(id)) }

pub fn Member.decline(self, id: Str) { @send(Server.asking.decline(id)) }

// The call from a checklist that's opened now, and ticked all through.
pub fn Member.accepting(self, id: Str) -> ExportCall<()> {
  shown = @posting(id)
  inspection = Inspection { found: shown.goods.contents.map(item => item.id), is_in_person: true }
  Server.carrying.accept(Seen.of(Version { id, revision: shown.revision }), inspection)
}

pub fn Member.accept(self, id: Str) { @send(@accepting(id)) }

// The sender asks, and the carrier accepts.
pub fn Member.place(self, id: Str, carrier: Member) {
  @ask(id, carrier)
  carrier.accept(id)
}

// Cancels an acceptance.
pub fn Member.cancel(self, id: Str) { @send(Server.carrying.release(@seen(id))) }

pub fn Member.hand_over(self, id: Str) { @send(Server.carrying.hand_over(@seen(id))) }

// ## A leader's plan and overview

pub fn Member.fill_plan(self) { @send(Server.planning.fill()) }

pub fn Member.choose(self, id: Str, carrier: Member) {
  @send(Server.planning.choose(@seen(id), carrier.id))
}

// Each parcel that has a planned carrier on the overview, oldest first.
pub fn Member.plan(self) -> Text {
  unplaced = @send(Server.overview.placement()).unplaced
  unplaced.filter_map(it => it.planned.map(name => "{it.posting.title} {name}")).join(", ")
}

// Why an unplaced parcel is waiting, in the overview's words.
pub fn Member.reason_for(self, title: Str) -> Text {
  tab = @open_tab("/overview")
  row = tab.texts(css("td .row-link")).find(title) else panic("it isn't unplaced")
  shown = tab.texts(css("td .badge"))[row]
  tab.close()
  shown
}

// ## Alerts

pub fn Member.cancellation_reasons(self) -> List<Reason> {
  @send(Server.cancellations.mine()).map(it => it.reason)
}

// The paragraphs of each alert, of either kind, on that screen.
pub fn Member.alerts_at(self, address: Str) -> List<Text> {
  tab = @open_tab(address)
  shown = tab.texts(css(".dismissible p"))
  tab.close()
  shown
}
