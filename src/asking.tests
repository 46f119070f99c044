import tasks
import test_tabs { css }
import server/scenarios { stored_rows, wait }
import ../share/trip { Trip }
import ./main { play, wait_until }
import ./overview
import ./people
import ./my_plan
import ./planning
import ./samples { flight, june, to_jakarta, to_makassar, trip_by }
import ./scene_helpers {
  Group, Member, group_with_books, group_with_plan, invited, signed_in, traveler,
}

with scenarios

fn names_for(sender: Member, id: Str) -> List<Text> {
  sender.send(Server.asking.candidates(id)).map(it => it.companion.name)
}

test "only companions with room, who will have their bag at that airport, are found or can be asked" {
  play(() => {
    siti = traveler("Siti", to_makassar(5))
    id = siti.post_gifts("Dates", 3, :upg)
    _ = traveler("Roomy", to_makassar(10))
    _ = traveler("Exact", to_makassar(17))
    unfit = [
      traveler("Heavy", to_makassar(17.1)),
      traveler("Early", trip_by(18, [flight(:kul, 20), flight(:upg, 40)])),
      traveler("Through", trip_by(10, [flight(:upg, 30, false), flight(:amq, 30)])),
      traveler("Elsewhere", trip_by(10, [flight(:sub, 30)])),
      traveler("Unwilling", Trip { ..to_makassar(10), is_offering: false }),
      invited("Tripless"),
      siti,
    ]

    expect names_for(siti, id) == ["Exact", "Roomy"]
    for companion in unfit {
      expect siti.ask(id, companion) fails e and e.kind is :invalid
      expect companion.offer(id) fails e and e.kind is :invalid | :forbidden
    }
  })
}

test "a companion isn't found once they've left, or while they're disabled" {
  play(() => {
    (siti, admin) = (invited("Siti"), signed_in("admin"))
    id = siti.post_gifts("Dates", 3, :upg)
    _ = traveler("Today", Trip { ..to_makassar(11), leaves_on: june(9) })
    budi = traveler("Budi", to_makassar(10))
    admin.send(Server.people.set_disabled(budi.id, true))
    expect names_for(siti, id) == ["Today"]
    expect siti.ask(id, budi) fails e and e.kind is :invalid

    admin.send(Server.people.set_disabled(budi.id, false))
    wait_until(9, "14:00")
    expect names_for(siti, id) == ["Budi"]
  })
}

test "nobody can ask for another sender, and a late offer doesn't undo a request" {
  play(() => {
    (siti, budi) = (invited("Siti"), traveler("Budi", to_makassar(10)))
    id = siti.post_gifts("Dates", 3, :upg)
    expect budi.ask(id, budi) fails e and e.kind is :forbidden
    siti.ask(id, budi)
    expect budi.stop_asking(id, budi) fails e and e.kind is :forbidden
    budi.offer(id)
    expect budi.send(Server.asking.myself(id)).standing.is_asked
    expect names_for(budi, id).is_empty()
  })
}

test "canceling a request that was never made saves nothing" {
  play(() => {
    siti = invited("Siti")
    siti.send(Server.asking.stop_asking(siti.post_gifts("Dates", 3, :upg), "nobody"))
    expect stored_rows("standings").is_empty()
  })
}

test "a sender sees each companion's room, and their answer" with test_tabs {
  play(() => {
    siti = invited("Siti")
    address = "/parcels/{siti.post_gifts("Dates", 3, :upg)}"
    budi = traveler("Budi", to_makassar(10)).open_tab(address)
    dewi = traveler("Dewi", to_makassar(16.5))
    expect budi.is_visible("It fits on every flight that it would ride, with 7 kg to spare.")
    budi.click("Offer to carry it")

    tab = siti.open_tab(address)
    expect tab.texts(css(".candidates strong")) == ["Budi", "Dewi"]
    expect tab.texts(css(".room"))
      == ["Room for 10 kg · lands Jun 12", "Room for 3.5 kg · lands Jun 12"]
    tab.click("Ask Dewi")
    expect tab.texts(css(".candidates .badge")) == ["Asked to inspect it", "Has offered"]

    budi.click("I can't take it")
    dewi.set_trip(to_makassar(18))
    wait(5s)
    expect tab.texts(css(".candidates .badge")) == ["Can't take it now", "Said no"]
    expect dewi.open_tab(address).is_visible("You only have room for 2 kg as far as there.")
    tab.click("Stop asking Dewi")
    expect tab.texts(css(".candidates strong")) == ["Budi"]
  })
}

test "a long list of matches shows six, and then the rest" with test_tabs {
  play(() => {
    for number in 1..=8 { _ = traveler("Pilgrim{number}", to_makassar(10)) }
    siti = invited("Siti")
    tab = siti.open_tab("/parcels/{siti.post_gifts("Dates", 3, :upg)}")
    expect tab.count(css(".candidates li")) == 6
    tab.click("Show 2 more")
    expect tab.count(css(".candidates li")) == 8
  })
}

test "a parcel names its sender apart from its city, and a no looks like a button" with test_tabs {
  play(() => {
    (siti, budi) = (invited("Siti"), traveler("Budi", to_makassar(10)))
    siti.ask(siti.post_gifts("Dates", 3, :upg), budi)
    tab = budi.open_tab("/")
    expect tab.texts(css(".tag small")) == ["Sent by Siti · going to Makassar"]
    tab.click("Dates")
    expect tab.count(css("button:not(.ghost)", text: "I can't take it")) == 1
    tab.click("Indonesia")
    expect tab.screen().contains("Titipan dari Siti · tujuan Makassar")
  })
}

test "a companion is told why they can't take a parcel, in either language" with test_tabs {
  play(() => {
    Group { siti, nur, .. } = group_with_books()
    usual = to_jakarta(15, 20)
    (entered, english, indonesian) = each<(Trip?, Text, Text)>(
      (
        none,
        "Enter your trip first, to see whether this fits.",
        "Isi perjalanan Anda dulu, untuk melihat apakah ini muat.",
      ),
      (
        Trip { ..usual, leaves_on: june(9) },
        "You've already set off, so you can't take more parcels.",
        "Anda sudah berangkat, jadi tidak bisa menambah titipan.",
      ),
      (
        Trip { ..usual, is_offering: false },
        "You aren't offering your spare kilos.",
        "Anda tidak menawarkan sisa bagasi.",
      ),
      (
        trip_by(15, [flight(:sub, 20)]),
        "You don't collect your bag at this parcel's airport.",
        "Anda tidak mengambil koper di bandara tujuan titipan ini.",
      ),
      (
        to_jakarta(17.5, 20),
        "You only have room for 2.5 kg as far as there.",
        "Sisa bagasi Anda sampai ke sana hanya 2,5 kg.",
      ),
    )
    if entered is some(route) { nur.set_trip(route) }
    wait_until(9, "14:00")
    books = siti.parcel("Books")
    expect nur.offer(books) fails e and e.message == english
    expect nur.open_tab("/parcels/{books}").is_visible(english)
    expect nur.open_tab("/parcels/{books}?lang=id").is_visible(indonesian)
  })
}

const crowded_out = "Room is planned for other parcels"

test "the planned carrier comes first, and a bag that the plan fills is marked" with test_tabs {
  play(() => {
    Group { nur, .. } = group_with_plan()
    (toys, abayas) = (nur.parcel("Toys"), nur.parcel("Abayas"))
    tab = nur.open_tab("/parcels/{toys}")
    expect tab.texts(css(".candidates strong")) == ["Budi", "Dewi", "Agus"]
    expect tab.texts(css(".candidates .badge")) == ["Planned carrier", crowded_out]
    expect tab.texts(css(".candidates li:last-child .badge")) == [crowded_out]
    expect tab.texts(css(".candidates button")) == ["Ask", "Ask", "Ask"]

    tab.visit("/parcels/{abayas}")
    expect tab.texts(css(".room")) == ["Room for 6 kg · lands Jun 12"]
    tab.click("Ask Budi")
    expect tab.texts(css(".candidates .badge")) == ["Asked to inspect it", crowded_out]
  })
}

test "a bag that the plan fills comes just above the noes, unless its owner has been asked" {
  play(() => {
    Group { nur, agus, .. } = group_with_plan()
    toys = nur.parcel("Toys")
    traveler("Umar", to_jakarta(20)).decline(toys)
    agus.offer(toys)
    expect names_for(nur, toys) == ["Budi", "Dewi", "Agus", "Umar"]
    nur.ask(toys, agus)
    expect names_for(nur, toys) == ["Budi", "Agus", "Dewi", "Umar"]
  })
}

test "a leader changes a parcel's planned carrier among its matches" with test_tabs {
  play(() => {
    Group { hasan, siti, nur, .. } = group_with_plan()
    (dates, toys) = (siti.parcel("Dates"), nur.parcel("Toys"))
    tab = hasan.open_tab("/parcels/{toys}")
    tab.click("Plan it for Dewi")
    expect tab.texts(css(".candidates strong")) == ["Dewi", "Budi", "Agus"]

    tab.visit("/parcels/{dates}")
    tab.click("Plan it for Dewi")
    expect tab.screen().contains("Dewi has 1.5 kg left as far as there")
    expect hasan.plan() == "Carpet Budi, Dates Agus, Mats Dewi, Toys Dewi"
    tab.click("Take out of the plan")
    expect hasan.plan() == "Carpet Budi, Mats Dewi, Toys Dewi"

    tab.click("Indonesia")
    tab.click("Rencanakan untuk Dewi")
    expect tab.screen().contains("Sisa bagasi Dewi sampai ke sana tinggal 1.5 kg")
  })
}

test "only its planned carrier is told on a parcel's screen, where they can say no" with test_tabs {
  play(() => {
    Group { hasan, nur, budi, dewi, .. } = group_with_plan()
    toys = nur.parcel("Toys")
    (address, note) = ("/parcels/{toys}", "A leader has planned this parcel for you.")
    other = dewi.open_tab(address)
    expect not other.is_visible(note) and not other.screen().contains("Budi")
    tab = budi.open_tab(address)
    expect tab.is_visible(note)
    tab.click("I can't take it")
    expect not tab.is_visible(note) and hasan.plan() == "Carpet Budi, Dates Agus, Mats Dewi"
  })
}

// ## A request and an answer

// What the overview says of Books once Hasan has planned, and the name of its planned carrier.
fn after_planning(hasan: Member) -> (Text, Text?) {
  hasan.fill_plan()
  (hasan.reason_for("Books"), hasan.send(Server.overview.placement()).unplaced[0].planned)
}

test "a no outlasts a request and its cancellation, until the parcel changes" with test_tabs {
  play(() => {
    Group { hasan, siti, budi, .. } = group_with_books()
    books = siti.parcel("Books")
    budi.decline(books)
    tab = siti.open_tab("/parcels/{books}")
    tab.click("Ask Budi")
    expect tab.texts(css(".candidates .badge")) == ["Asked to inspect it"]
    expect after_planning(hasan) == ("Waiting for inspection", none)
    expect hasan.choose(books, budi) fails e and e.message == "Budi has said no to this parcel."

    tab.click("Stop asking Budi")
    expect tab.texts(css(".candidates .badge")) == ["Said no"]
    expect after_planning(hasan) == ("Everyone with room said no", none)

    siti.edit_parcel(books, it => it.goods.weight = 3)
    expect after_planning(hasan) == ("Sender needs to ask", some("Budi"))
  })
}

test "an offer outlasts a request too, and someone who said no can be asked and accept"
    with test_tabs {
  play(() => {
    Group { siti, budi, .. } = group_with_books()
    books = siti.parcel("Books")
    (sender, carrier) = (siti.open_tab("/parcels/{books}"), budi.open_tab("/parcels/{books}"))
    carrier.click("Offer to carry it")
    sender.click("Ask Budi")
    sender.click("Stop asking Budi")
    expect sender.texts(css(".candidates .badge")) == ["Has offered"]

    wait(5s)
    carrier.click("I can't take it")
    sender.click("Ask Budi")
    wait(5s)
    carrier.click("8 × books")
    carrier.click(css(".pledge input"))
    carrier.click("Accept this parcel")
    expect siti.posting(books).carrier == "Budi"
  })
}

// Each match's name and badges, in order.
fn matches_shown(sender: Member, id: Str) -> List<Text> {
  tab = sender.open_tab("/parcels/{id}")
  shown = tab.texts(css(".candidates :is(strong, .badge)"))
  tab.close()
  shown
}

test "a request puts someone who said no first among the matches, until it's canceled"
    with test_tabs {
  play(() => {
    Group { siti, budi, agus, dewi, .. } = group_with_books()
    books = siti.parcel("Books")
    dewi.set_trip(to_jakarta(14, 20))
    agus.set_trip(to_jakarta(16, 20))
    budi.decline(books)
    dewi.offer(books)
    siti.ask(books, budi)
    expect matches_shown(siti, books)
      == ["Budi", "Asked to inspect it", "Dewi", "Has offered", "Agus"]
    siti.stop_asking(books, budi)
    expect matches_shown(siti, books) == ["Dewi", "Has offered", "Agus", "Budi", "Said no"]
  })
}

fn badges_at_home(sender: Member) -> List<Text> {
  tab = sender.open_tab("/")
  shown = tab.texts(css(".sending .badge"))
  tab.close()
  shown
}

test "a sender isn't shown an offer while they're asking its companion, or while it doesn't fit"
    with test_tabs {
  play(() => {
    Group { siti, budi, .. } = group_with_books()
    books = siti.parcel("Books")
    budi.offer(books)
    expect badges_at_home(siti) == ["Someone has offered"]
    siti.ask(books, budi)
    expect badges_at_home(siti) == ["Needs a carrier"]
    siti.stop_asking(books, budi)
    expect badges_at_home(siti) == ["Someone has offered"]
    budi.set_trip(to_jakarta(16.1, 20))
    expect badges_at_home(siti) == ["Needs a carrier"]
    budi.set_trip(to_jakarta(16, 20))
    expect badges_at_home(siti) == ["Someone has offered"]
  })
}

test "a no doesn't come back when a parcel is taken back, but giving it back is one"
    with test_tabs {
  play(() => {
    Group { hasan, siti, budi, .. } = group_with_books()
    books = siti.parcel("Books")
    budi.decline(books)
    siti.place(books, budi)
    siti.cancel(books)
    expect matches_shown(siti, books) == ["Budi"]
      and hasan.reason_for("Books") == "Sender needs to ask"

    siti.place(books, budi)
    budi.cancel(books)
    expect matches_shown(siti, books) == ["Budi", "Said no"]
    expect hasan.reason_for("Books") == "Everyone with room said no"
  })
}

test "an offer or an acceptance ends a no, even while its companion is being asked" {
  play(() => {
    Group { hasan, siti, budi, .. } = group_with_books()
    books = siti.parcel("Books")
    budi.decline(books)
    siti.ask(books, budi)
    if each(true, false) {
      budi.offer(books)
    } else {
      budi.accept(books)
      siti.cancel(books)
    }

    hasan.choose(books, budi)
  })
}

test "a no stands when it races with a request, its cancellation and the plan" {
  play(() => {
    Group { hasan, siti, budi, .. } = group_with_books()
    books = siti.parcel("Books")
    sent = [
      (budi, Server.asking.decline(books)),
      (siti, Server.asking.ask(books, budi.id)),
      (siti, Server.asking.stop_asking(books, budi.id)),
      (hasan, Server.planning.fill()),
    ]

    first = each(0, 1)
    simulate(only: [], () => {
      _ = tasks.map_index(sent.size, i => {
        (member, call) = sent[(first + i) % sent.size]
        member.send(call)
      })

      expect budi.send(Server.asking.myself(books)).standing.answer is some(:declined)
      expect budi.send(Server.my_plan.to_carry()).is_empty()
    })
  })
}
